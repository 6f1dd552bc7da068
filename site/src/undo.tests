// Undo and Redo on the board. What they do to a song is in composing.tests, and what they reach
// after a reload is in saving.tests.
import test_tabs { css, open_tab, wait }
import ./audio/speaker { Speaker }
import ./helpers/acting { drag_along, hold_along }
import ./helpers/hearing { SilentSpeaker }
import ./helpers/reading { first_labels, labels, place_of, route }

with test_tabs, Speaker = SilentSpeaker {}

test "a pluck leaves nothing to undo, and a whole drag is one step" {
  tab = open_tab("/")
  drag_along(tab, [(600.0, 518.0), (600.0, 590.0), (40.0, 590.0)])
  expect tab.is_disabled("Undo")
  drag_along(tab, [(560.0, 220.0), (560.0, 150.0), (560.0, 40.0)])
  tab.click("Undo")
  expect labels(tab) == first_labels and tab.is_disabled("Undo")
}

test "Undo in the middle of a slide stops it" {
  tab = open_tab("/")
  tab.click("Tune to G")
  wait(100ms)
  tab.click("Undo")
  wait(1s)
  expect labels(tab) == first_labels
}

test "Undo does nothing while the band is being held" {
  tab = open_tab("/")
  tab.press("a")
  hold_along(tab, [(600.0, 518.0), (600.0, 470.0)])
  tab.press("ctrl+z")
  expect tab.count(css(".peg")) == 12 and route(tab) == "1 2 3 4 5 6 you"
}

test "Undo goes back 200 steps, and no further" {
  set_time_limit(120s)
  tab = open_tab("/#300x300_500x300_100x100-1c180_2c180")
  tab.focus("Peg 3, loose")
  for _ in 0..205 { tab.press("shift+right") }
  expect place_of(tab, 3) == "305x100"
  for _ in 0..200 { tab.click("Undo") }
  expect place_of(tab, 3) == "105x100"
  expect tab.is_disabled("Undo")
}
