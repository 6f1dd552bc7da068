// The spans' keys, Strum and Play.
import test_tabs { css, open_tab, wait }
import ./audio/speaker { Speaker }
import ./helpers/hearing { SilentSpeaker, heard }
import ./helpers/reading { keys }

with test_tabs, Speaker = SilentSpeaker {}

test "the keys run from low to high, and each sounds the note that it shows" {
  tab = open_tab("/")
  expect tab.texts(css(".key strong")) == ["C3", "G3", "B3", "C4", "E4", "G4"]
  tab.click("Pluck C3")
  tab.press_in("Pluck E4", "enter")
  expect heard() == [131, 330]
}

test "a plucked span quivers, and then comes to rest" {
  tab = open_tab("/")
  at_rest = tab.attribute(css(".rubber"), "d")
  tab.click("Pluck G3")
  expect tab.count(css(".blur")) == 1 and tab.attribute(css(".rubber"), "d") != at_rest
  wait(2s)
  expect tab.count(css(".blur")) == 0 and tab.attribute(css(".rubber"), "d") == at_rest
}

test "Strum plucks every span once, from low to high" {
  tab = open_tab("/")
  tab.click("Strum")
  wait(1s)
  expect heard() == [131, 196, 247, 262, 330, 391]
}

test "Play picks the chosen pattern at two notes a beat, until it's stopped" {
  tab = open_tab("/")
  tab.type("Pattern", "Around the band")
  tab.type("Tempo", "60")
  tab.click("Play")
  wait(1700ms)
  tab.click("Stop")
  wait(2s)
  expect heard() == [262, 247, 391, 330]
}

test "the picking rests while the tab is hidden" {
  tab = open_tab("/")
  tab.click("Play")
  tab.hide()
  wait(5s)
  expect heard().size == 1
  tab.show()
  wait(1s)
  expect heard().size > 1
}

test "on a band that goes twice around, only Around the band follows every turn" {
  (f3, a3, d4) = (172, 215, 287)
  (pattern, notes) = each(
    ("Up and down", [f3, a3, d4, a3, f3, a3, d4, a3]),
    ("Fingerpicking", [f3, d4, a3, d4, f3, d4, a3, d4]),
    ("Around the band", [a3, d4, f3, a3, d4, f3, a3, d4]),
  )

  tab = open_tab("/#200x200_600x200_600x500-1c143_2c90_3c127_1c143_2c90_3c127")
  expect keys(tab) == "F3 A3 D4"
  expect tab.texts(css(".key .hertz")) == ["{f3} Hz", "{a3} Hz", "{d4} Hz"]
  tab.type("Pattern", pattern)
  tab.type("Tempo", "60")
  tab.click("Play")
  wait(3700ms)
  expect heard() == notes
}
