// The Shapes menu and Add peg.
import test_tabs { css, open_tab, wait }
import ./audio/speaker { Speaker }
import ./helpers/acting { choose_shape }
import ./helpers/hearing { SilentSpeaker, heard }
import ./helpers/reading { first_labels, labels, text_of }

with test_tabs, Speaker = SilentSpeaker {}

test "a shape replaces the board and is strummed, and Undo and Redo go back and forth" {
  tab = open_tab("/")
  expect tab.is_disabled("Undo")
  choose_shape(tab, "Triangle")
  wait(1s)
  expect labels(tab) == "E3 C3 A2" and heard() == [110, 131, 165]
  tab.click("Undo")
  expect labels(tab) == first_labels
  tab.click("Redo")
  expect text_of(tab, ".symbol") == "Am" and tab.is_disabled("Redo")
}

test "Add peg finds room until all twenty are in" {
  tab = open_tab("/")
  for _ in 0..10 { tab.click("Add peg") }
  expect tab.count(css(".peg")) == 20 and labels(tab) == first_labels
  expect tab.is_visible("All 20 pegs are on the board.")
}
