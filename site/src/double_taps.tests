// Double clicks, and quick taps. A page test's taps never make a double click, so test/taps.py has
// the rest of this.
import test_tabs { css, open_blank_tab, open_tab, wait }
import ./audio/speaker { Speaker }
import ./helpers/acting { double_click_at }
import ./helpers/hearing { SilentSpeaker, heard }
import ./helpers/reading { first_route, route }

with test_tabs, Speaker = SilentSpeaker {}

test "a double click adds a peg or takes a loose one out, but not one that holds the band" {
  tab = open_tab("/")
  double_click_at(tab, 300.0, 250.0)
  expect tab.count(css(".peg")) == 12
  double_click_at(tab, 300.0, 250.0)
  expect tab.count(css(".peg")) == 11
  double_click_at(tab, 560.0, 220.0)
  expect tab.has_text(css(".toast"), "Peg 4 is holding the band.") and route(tab) == first_route
  tab.double_click(css(".label", text: "B3"))
  expect tab.count(css(".peg")) == 11 and heard() == [247, 247]
}

test "a double click that's too near a peg says that there's no room, and leaves nothing to undo" {
  tab = open_tab("/")
  double_click_at(tab, 300.0, 330.0)
  expect tab.is_visible("There's no room for a peg there.")
  expect tab.count(css(".peg")) == 11 and tab.is_disabled("Undo")
}

test "on a phone, each tap that's about 10 pixels from a span plucks it, and none further off" {
  set_time_limit(120s)
  tab = open_blank_tab()
  tab.add_touch_screen()
  tab.resize(390, 844)
  tab.visit("/#195x165_675x165_675x405_195x405-1c90_2c90_3c90_4c90")
  box = tab.bounding_box(css("#board"))
  scale = 600.0 / box.width
  for x in [117.0, 117.0, 95.0, 95.0, 150.0, 150.0] {
    tab.finger_down(css("#board"), (x - box.x) * scale, (373.0 - box.y) * scale)
    tab.finger_up()
    wait(100ms)
  }

  expect heard() == [135, 135, 135, 135]
}
