import test_tabs { css, open_tab, wait }
import ./audio/speaker { Speaker }
import ./player { SilentSpeaker, heard }

with test_tabs, Speaker = SilentSpeaker {}

test "the keys run from low to high, and each sounds the note that it shows" {
  tab = open_tab("/")
  expect tab.texts(css(".key strong")) == ["C3", "G3", "B3", "C4", "E4", "G4"]
  tab.click("Pluck C3")
  tab.press_in("Pluck E4", "enter")
  expect heard() == [131, 330]
}

test "a plucked span quivers, and then comes to rest" {
  tab = open_tab("/")
  at_rest = tab.attribute(css(".rubber"), "d")
  tab.click("Pluck G3")
  expect tab.count(css(".blur")) == 1 and tab.attribute(css(".rubber"), "d") != at_rest
  wait(2s)
  expect tab.count(css(".blur")) == 0 and tab.attribute(css(".rubber"), "d") == at_rest
}
