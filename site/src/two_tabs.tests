import test_tabs { BrowserTab, css, open_tab }
import ./audio/speaker { Speaker }
import ./composer { change_step, choose_shape, strip }
import ./player { SilentSpeaker, drag_along }

with test_tabs, Speaker = SilentSpeaker {}

test "a song outlasts another tab's taking it apart and making a new one" {
  set_time_limit(120s)
  first = open_tab("/")
  first.press("k")
  for title in ["Triangle", "Star"] {
    choose_shape(first, title)
    first.press("k")
  }

  was = strip(first)
  expect was == "Cmaj7 Am Dm add 9 11"
  second = open_tab("/")

  // It doesn't matter which of the two made the song.
  (busy, idle) = each((second, first), (first, second))
  for _ in 0..3 { change_step(busy, 1, "Remove") }
  choose_shape(busy, "Harp")
  busy.press("k")

  idle.reload()
  expect strip(idle) == "C6add9/E"
  idle.click("Undo")
  expect strip(idle) == was
}

fn first_peg(tab: BrowserTab) -> Text? { tab.attribute(css("#peg-1"), "transform") }

test "a board outlasts another tab's changing it" {
  set_time_limit(120s)
  first = open_tab("/")
  choose_shape(first, "Star")
  drag_along(first, [(450.5, 97.0), (450.0, 40.0)])
  was = first_peg(first)
  second = open_tab("/")

  (busy, idle) = each((second, first), (first, second))
  drag_along(busy, [(450.0, 40.0), (450.0, 200.0)])
  idle.reload()
  expect first_peg(idle) == first_peg(busy) and first_peg(idle) != was
  idle.click("Undo")
  expect first_peg(idle) == was
}
