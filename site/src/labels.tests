// Gestures that start on a span's label.
//
// On Harp, the label A3 is at (85, 312), to the left of its span. The label C4 is at (219, 273),
// between its own span on the left and D4's on the right.
import test_tabs { BrowserTab, css, open_tab, wait }
import ./audio/speaker { Speaker }
import ./helpers/acting { double_click_at, drag_along, hold_along }
import ./helpers/hearing { SilentSpeaker, heard }
import ./helpers/reading { route }
import ./rules/shapes { Shape }

with test_tabs, Speaker = SilentSpeaker {}

const upright_spans = [220, 262, 294, 330, 392, 439, 440, 523, 587, 659]

fn open_harp() -> BrowserTab { open_tab("/#{Shape.harp.layout_text}") }

test "a tap on a label sounds its span once, as it's pressed" {
  tab = open_harp()
  hold_along(tab, [(85.0, 312.0)])
  expect heard() == [220]
  tab.pointer_up()
  tab.point_at(css("#board"), 850.0, 312.0)
  expect heard() == [220]
}

test "a swipe from a label sounds each span once, whether it's quick or slow" {
  set_time_limit(120s)
  tab = open_harp()
  moves = each(1, 45)
  drag_along(tab, List.filled_by(moves + 1, i => (85.0 + F64(765 * i / moves), 312.0)))
  expect heard().sorted() == upright_spans and route(tab) == "1 2 3 4 5 6 7 8 9 10 11"
}

test "a finger strums from a label, and doesn't grab the span that's within its reach" {
  tab = open_harp()
  tab.finger_down(css("#board"), 104.0, 312.0)
  expect heard() == [220] and tab.count(css("#board.held")) == 0
  tab.finger_move(css("#board"), 850.0, 312.0)
  tab.finger_up()
  wait(500ms)
  expect heard().sorted() == upright_spans and route(tab) == "1 2 3 4 5 6 7 8 9 10 11"
}

test "a swipe from a label strums on a phone too" {
  tab = open_harp()
  tab.resize(390, 800)
  tab.finger_down(css("#board"), 312.0, 85.0)
  tab.finger_move(css("#board"), 312.0, 850.0)
  expect heard().sorted() == upright_spans
}

test "a label's span sounds again unless it's the first crossed" {
  tab = open_harp()
  (out, back, notes) = each((160.0, 219.0, "262 262"), (310.0, 160.0, "262 294 262 294"))
  drag_along(tab, [219.0, out, back].map(x => (x, 273.0)))
  expect heard().map(hertz => "{hertz}").join(" ") == notes
}

test "the first span crossed is the first on the way, even if one move crosses lower ones too" {
  tab = open_harp()
  drag_along(tab, [(219.0, 273.0), (40.0, 273.0)])
  expect heard() == [262, 220]
}

test "a swipe from a label ends when it's let go, even off the board" {
  tab = open_harp()
  hold_along(tab, [(85.0, 312.0)])
  tab.point_at(css("h1"), 5.0, 5.0)
  tab.pointer_up()
  for x in [850.0, 40.0] { tab.point_at(css("#board"), x, 312.0) }
  expect heard() == [220]
}

test "a double click adds no peg on a label, but still does beside one" {
  tab = open_harp()
  for (y, pegs) in [(312.0, 13), (200.0, 14)] {
    double_click_at(tab, 70.0, y)
    expect tab.count(css(".peg")) == pegs and heard() == [220, 220]
  }
}
