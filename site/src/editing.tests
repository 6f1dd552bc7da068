import test_tabs { css, open_tab, wait }
import ./audio/speaker { Speaker }
import ./helpers/acting { choose_shape, double_click_at, drag_along }
import ./helpers/hearing { SilentSpeaker, heard }
import ./helpers/reading { first_labels, first_route, labels, place_of, route, text_of }

with test_tabs, Speaker = SilentSpeaker {}

test "a shape replaces the board and is strummed, and Undo and Redo go back and forth" {
  tab = open_tab("/")
  expect tab.is_disabled("Undo")
  choose_shape(tab, "Triangle")
  wait(1s)
  expect labels(tab) == "E3 C3 A2" and heard() == [110, 131, 165]
  tab.click("Undo")
  expect labels(tab) == first_labels
  tab.click("Redo")
  expect text_of(tab, ".symbol") == "Am" and tab.is_disabled("Redo")
}

test "Undo in the middle of a slide stops it" {
  tab = open_tab("/")
  tab.click("Tune to G")
  wait(100ms)
  tab.click("Undo")
  wait(1s)
  expect labels(tab) == first_labels
}

test "a chord with more notes than there are spans says what it needs" {
  tab = open_tab("/")
  choose_shape(tab, "Triangle")
  tab.click("Sevenths")
  tab.click("Tune to G7")
  expect tab.is_visible("G7 needs 4 spans. Hook the band on another peg.")
}

test "Add peg finds room until all twenty are in" {
  tab = open_tab("/")
  for _ in 0..10 { tab.click("Add peg") }
  expect tab.count(css(".peg")) == 20 and labels(tab) == first_labels
  expect tab.is_visible("All 20 pegs are on the board.")
}

test "a double click adds a peg or takes a loose one out, but not one that holds the band" {
  tab = open_tab("/")
  double_click_at(tab, 300.0, 250.0)
  expect tab.count(css(".peg")) == 12
  double_click_at(tab, 300.0, 250.0)
  expect tab.count(css(".peg")) == 11
  double_click_at(tab, 560.0, 220.0)
  expect tab.has_text(css(".toast"), "Peg 4 is holding the band.") and route(tab) == first_route
  tab.double_click(css(".label", text: "B3"))
  expect tab.count(css(".peg")) == 11 and heard() == [247, 247]
}

test "a pluck leaves nothing to undo, and a whole drag is one step" {
  tab = open_tab("/")
  drag_along(tab, [(600.0, 518.0), (600.0, 590.0), (40.0, 590.0)])
  expect tab.is_disabled("Undo")
  drag_along(tab, [(560.0, 220.0), (560.0, 150.0), (560.0, 40.0)])
  tab.click("Undo")
  expect labels(tab) == first_labels and tab.is_disabled("Undo")
}

test "a double click that's too near a peg says that there's no room, and leaves nothing to undo" {
  tab = open_tab("/")
  double_click_at(tab, 300.0, 330.0)
  expect tab.is_visible("There's no room for a peg there.")
  expect tab.count(css(".peg")) == 11 and tab.is_disabled("Undo")
}

test "Undo goes back 200 steps, and no further" {
  set_time_limit(120s)
  tab = open_tab("/#300x300_500x300_100x100-1c180_2c180")
  tab.focus("Peg 3, loose")
  for _ in 0..205 { tab.press("shift+right") }
  expect place_of(tab, 3) == "305x100"
  for _ in 0..200 { tab.click("Undo") }
  expect place_of(tab, 3) == "105x100"
  expect tab.is_disabled("Undo")
}
