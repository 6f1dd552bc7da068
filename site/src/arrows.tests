// The arrows, Delete and Enter, on the peg or the span that has the focus.
import test_tabs { css, open_tab, wait }
import ./audio/speaker { Speaker }
import ./helpers/acting { hold_along }
import ./helpers/hearing { SilentSpeaker, heard }
import ./helpers/reading { first_labels, labels, place_of, route, text_of }

with test_tabs, Speaker = SilentSpeaker {}

test "the arrows push a peg into the band, and it can't be deleted until it's free again" {
  tab = open_tab("/")
  tab.focus("Peg 11, loose")
  for _ in 0..4 { tab.press("up") }
  tab.press("shift+right")
  tab.press("delete")
  expect place_of(tab, 11) == "341x515"
  expect route(tab) == "1 2 3 4 5 6 11"
  tab.press("down")
  tab.press("delete")
  expect tab.count(css(".peg")) == 10 and labels(tab) == first_labels
}

test "Alt and Left, which is the browser's Back, doesn't move the peg that has the focus" {
  tab = open_tab("/")
  tab.press_in("Peg 11, loose", "alt+left")
  expect place_of(tab, 11) == "340x555"
}

test "the arrows pull a span from its key, and Enter drops it on a peg" {
  tab = open_tab("/")
  tab.focus("Pluck G3")
  for _ in 0..6 { tab.press("up") }
  for _ in 0..6 { tab.press("right") }
  expect route(tab) == "1 2 3 4 5 you 6"
  expect text_of(tab, ".hint") == "Press Enter to hook the band on peg 10."
  tab.press("enter")
  wait(500ms)
  expect route(tab) == "1 2 3 4 5 10 6" and heard().size == 2
}

test "the arrows lace the band just as a pointer does along the same path" {
  set_time_limit(120s)
  (by_keys, by_pointer) = (open_tab("/"), open_tab("/", browser: "other"))
  (note, middle) = each(("C3", (465.5, 512.7)), ("G3", (784.7, 308.9)))
  legs = each([("up", 13), ("left", 26), ("down", 17)], [("up", 6), ("right", 10), ("down", 10)])

  by_keys.focus("Pluck {note}")
  var path: List<(F64, F64)> = [middle], (x, y) = middle
  for (arrow, presses) in legs {
    for _ in 0..presses {
      by_keys.press(arrow)
      match arrow {
        "left" => x -= 10.0
        "right" => x += 10.0
        "up" => y -= 10.0
        else => y += 10.0
      }

      path.push((x, y))
    }
  }

  hold_along(by_pointer, path)
  expect route(by_keys) == route(by_pointer)
  by_keys.press("enter")
  by_pointer.pointer_up()
  wait(500ms)
  expect route(by_keys) == route(by_pointer)
}

test "a pull by the arrows ends when the player goes on to something else" {
  tab = open_tab("/")
  tab.press_in("Pluck C3", "up")
  expect route(tab) == "1 2 3 4 5 6 you"
  match each("escape", "tab", "touch") {
    "touch" => tab.finger_down(css("#board"), 50.0, 50.0)
    key => tab.press(key)
  }

  wait(500ms)
  expect labels(tab) == first_labels and tab.count(css("#board.held")) == 0
}

// The highest span runs from peg 1 to peg 2, and pulling it up frees pegs 2 and 3.
test "the arrows go on pulling after their span's key has gone" {
  tab = open_tab("/#200x300_300x290_500x288_800x300_500x550-1c134_2c5_3c3_4c138_5c80")
  tab.focus(css(".key:last-child"))
  for _ in 0..10 { tab.press("up") }
  expect route(tab) == "1 you 4 5"
  tab.press("enter")
  wait(500ms)
  expect route(tab) == "1 2 3 4 5"
}

test "the arrows can't take the band while a pointer holds a peg" {
  tab = open_tab("/")
  hold_along(tab, [(560.0, 220.0), (560.0, 40.0)])
  tab.press_in(css(".key:first-child"), "up")
  tab.pointer_up()
  expect route(tab) == "1 2 3 5 6" and not tab.is_disabled("Undo")
}
