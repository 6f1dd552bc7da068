// What page tests use to act as a player.
import test_tabs { BrowserTab, css, wait }

// Presses at the first point of the board, and moves through the others without letting go.
pub fn hold_along(tab: BrowserTab, path: [(F64, F64)]) {
  for i, (x, y) in path {
    tab.point_at(css("#board"), x, y)
    if i == 0 { tab.pointer_down() }
  }
}

// Unlike the mouse, a finger that drags leaves the focus where it was.
pub fn hold_by_finger(tab: BrowserTab, from: (F64, F64), to: (F64, F64)) {
  tab.finger_down(css("#board"), from.0, from.1)
  tab.finger_move(css("#board"), to.0, to.1)
}

pub fn drag_along(tab: BrowserTab, path: [(F64, F64)]) {
  hold_along(tab, path)
  tab.pointer_up()
  wait(500ms)
}

pub fn double_click_at(tab: BrowserTab, x: F64, y: F64) {
  tab.point_at(css("#board"), x, y)
  tab.double_click(css("#board"))
}

// The keys have spaces between them. With no pause, no time passes at all.
pub fn press_all(tab: BrowserTab, keys: Str, pause: Duration = 0s) {
  for key in keys.words() {
    tab.press(key)
    if pause > 0s { wait(pause) }
  }
}

pub fn choose_shape(tab: BrowserTab, title: Str) {
  tab.click("Shapes")
  tab.click(title)
}

// Returns the link's address, for a tab to visit.
pub fn copy_link(tab: BrowserTab) -> Text {
  tab.click("Copy a link")
  (_, some(fragment)) = (tab.copied() else "").cut('#') else panic("no link was copied")
  "/#{fragment}"
}
