// What the player can do while the song plays.
import test_tabs { BrowserTab, css, open_tab, wait }
import ./audio/speaker { Speaker }
import ./helpers/acting { choose_shape, drag_along, hold_along, press_all }
import ./helpers/hearing { SilentSpeaker, heard, notes_since }
import ./helpers/reading { lit, places, route, text_of }
import ./helpers/songs { four_chords, play_song, whole_round }

with test_tabs, Speaker = SilentSpeaker {}

test "a key plays along, and dragging a peg stops the song on its lit step and changes no step" {
  set_time_limit(120s)
  tab = four_chords()
  _ = play_song(tab)
  wait(4100ms)
  (earlier, before) = (heard().size, places(tab).cut('_'))
  tab.press("2")
  wait(500ms)
  expect notes_since(earlier) == "A3 A3 C4" and lit(tab) == "Am/C"

  tab.hover(css("#peg-1"))
  tab.pointer_down()
  tab.point_at(css("#board"), 60.0, 500.0)
  tab.pointer_up()
  (dragged, others) = places(tab).cut('_')
  expect lit(tab) == "" and dragged != before.0 and others == before.1

  start = play_song(tab)
  wait(7900ms)
  expect notes_since(start) == whole_round
}

// Shoebox has just begun, and gives way to Triangle after 1.8 seconds. The player had Star.
fn on_shoebox() -> BrowserTab {
  tab = open_tab("/")
  tab.set_frame_rate(20)
  for title in ["Triangle", "Star"] {
    tab.press("k")
    choose_shape(tab, title)
  }

  tab.press("l")
  tab
}

test "keys, labels, taps, swipes and Strum play along, and a touch on a peg does nothing" {
  set_time_limit(120s)
  tab = on_shoebox()
  start = heard().size
  tab.click("Pluck E4")
  tab.click(css(".label", text: "B3"))
  for (x, y) in [(600.0, 518.0), (560.0, 220.0)] {
    tab.finger_down(css("#board"), x, y)
    tab.finger_move(css("#board"), x, y + 8.0)
    tab.finger_up()
  }

  hold_along(tab, [(50.0, 420.0), (450.0, 420.0), (860.0, 420.0)])
  tab.pointer_up()
  tab.click("Strum")
  wait(200ms)
  expect notes_since(start) == "E4 B3 C3 C4 G3 C3 G3 B3 C4 E4" and lit(tab) == "Cmaj7"
}

test "a tap that outlasts its span sounds once, and the song goes on" {
  tab = on_shoebox()
  wait(1700ms)
  start = heard().size
  hold_along(tab, [(600.0, 518.0)])
  wait(200ms)
  tab.pointer_up()
  expect notes_since(start) == "C3 A2" and lit(tab) == "Am"
}

test "a press that becomes a drag on the next step takes hold of that one" {
  tab = on_shoebox()
  (x, y, held) = each((600.0, 518.0, "1 2 3 you"), (164.0, 487.0, "1 2 3"), (340.0, 555.0, "1 2 3"))
  hold_along(tab, [(x, y)])
  wait(1900ms)
  tab.point_at(css("#board"), x, y + 20.0)
  expect lit(tab) == "" and route(tab) == held
  tab.press("escape")
  expect text_of(tab, ".symbol") == "Am"
}

test "pulling the band by a pointer or the arrows works on the lit step's board" {
  tab = on_shoebox()
  if each(false, true) {
    drag_along(tab, [(785.0, 300.0), (846.0, 256.0)])
  } else {
    tab.focus("Pluck G3")
    press_all(tab, "{"up ".repeat(6)}{"right ".repeat(6)}enter")
    wait(500ms)
  }

  expect lit(tab) == "" and route(tab) == "1 2 3 4 5 10 6"
  for _ in 0..2 { tab.click("Undo") }
  expect route(tab) == "1 2 3 4 5"
}

test "a pad still remembers its chord after the song has played" {
  tab = open_tab("/")
  tab.press("k")
  tab.visit("/#847x284_375x122.5_774.5x437_150x210_660x140_500x540_810x260-2c163_7a27_1c122_3c103")

  // G leaves three spans, so only the way that's remembered leads back to Cmaj7.
  for label in ["Sevenths", "Tune to Cmaj7", "Sevenths", "Tune to G", "Play song"] {
    tab.click(label)
  }

  wait(500ms)
  for label in ["Stop song", "Sevenths", "Tune to Cmaj7"] { tab.click(label) }
  wait(500ms)
  expect text_of(tab, ".sounding strong") == "Cmaj7"
}
