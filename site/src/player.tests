// What page tests use to act as a player, and to hear what the page plays.
import test_tabs { BrowserTab, css, wait }
import ./audio/speaker { Speaker }
import ./audio/synth { Command }

pub data SilentSpeaker {}

pub SilentSpeaker is Speaker {
  fn send(self, _command: Command) {}
}

// The frequency of each pluck so far, to the nearest hertz.
pub fn heard() -> List<Int> {
  Speaker.send.calls.filter_map(call => {
    :pluck(pluck) = call.args.command else return none
    pluck.hertz.round().to_int()
  })
}

// Presses at the first point of the board, and moves through the others without letting go.
pub fn hold_along(tab: BrowserTab, path: [(F64, F64)]) {
  for i, (x, y) in path {
    tab.point_at(css("#board"), x, y)
    if i == 0 { tab.pointer_down() }
  }
}

// Unlike the mouse, a finger that drags leaves the focus where it was.
pub fn hold_by_finger(tab: BrowserTab, from: (F64, F64), to: (F64, F64)) {
  tab.finger_down(css("#board"), from.0, from.1)
  tab.finger_move(css("#board"), to.0, to.1)
}

pub fn drag_along(tab: BrowserTab, path: [(F64, F64)]) {
  hold_along(tab, path)
  tab.pointer_up()
  wait(500ms)
}

pub fn text_of(tab: BrowserTab, selector: Str) -> Text { tab.texts(css(selector)).join(" ") }
pub fn route(tab: BrowserTab) -> Text { text_of(tab, ".route").replace(" › ", " ") }
pub fn labels(tab: BrowserTab) -> Text { text_of(tab, ".label") }
pub fn keys(tab: BrowserTab) -> Text { text_of(tab, ".key strong") }

pub const first_route = "1 2 3 4 5 6"
pub const first_labels = "C4 B3 G4 E4 G3 C3"
