// Playing a song, and stopping it.
import test_tabs { BrowserTab, css, open_tab, wait }
import ./audio/speaker { Speaker }
import ./helpers/acting { choose_shape, copy_link, drag_along, hold_along, press_all }
import ./helpers/hearing { SilentSpeaker, heard, notes_since }
import ./helpers/reading { keys, lit, place_of, places, strip, text_of }
import ./helpers/songs { change_step, four_chords, play_song, set_beats, three_shapes, whole_round }

with test_tabs, Speaker = SilentSpeaker {}

test "four chords take two seconds each at tempo 120, and the light, labels and keys follow" {
  set_time_limit(120s)
  tab = four_chords()
  start = play_song(tab)
  for (symbol, notes) in [
    ("C", "C3 G3 C4 C4 E4 G4"),
    ("G/B", "B2 G3 B3 B3 D4 G4"),
    ("Am/C", "C3 A3 C4 C4 E4 A4"),
    ("F/C", "C3 F3 A3 C4 F4 F4"),
  ] {
    wait(10ms)
    expect lit(tab) == symbol and text_of(tab, ".symbol") == symbol and keys(tab) == notes
    expect tab.texts(css(".label")).sorted() == tab.texts(css(".key strong")).sorted()
    wait(1980ms)
    expect lit(tab) == symbol
    wait(10ms)
  }

  wait(10ms)
  expect lit(tab) == "C" and notes_since(start) == "{whole_round} C3"
}

test "at one beat each and tempo 200, a note comes every 150 ms, and fifty rounds don't drift" {
  set_time_limit(8m)
  tab = four_chords()
  for number in 1..=4 { set_beats(tab, number, 1) }
  tab.type("Tempo", "200")
  tab.set_frame_rate(4)
  start = play_song(tab)
  wait(59_990ms)
  round = "C3 G3 B2 G3 C3 A3 C3 F3 "
  expect notes_since(start) == round.repeat(50).trim()
  wait(20ms)
  expect notes_since(start) == "{round.repeat(50)}C3"
}

test "a song of three shapes plays nothing else, and thirty rounds of it leave no trace" {
  set_time_limit(8m)
  tab = three_shapes()
  tab.set_frame_rate(4)
  (harp, saved) = (places(tab), ["boards", "songs"].map(key => tab.stored(:local, key)))
  start = play_song(tab)
  wait(30 * 6m / 132 - 50ms)
  tab.click("Stop song")
  wait(1s)
  expect notes_since(start) == "C3 G3 B3 C4 A2 C3 E3 C3 A2 C3 D3 E3 ".repeat(30).trim()
  expect places(tab) == harp and lit(tab) == ""
  expect ["boards", "songs"].map(key => tab.stored(:local, key)) == saved
  tab.click("Undo")
  expect place_of(tab, 1) == "450.5x97"
}

test "a sour step stays just as sour after Tune up, a reload or a link" {
  set_time_limit(120s)
  var tab = open_tab("/")
  tab.press("k")
  drag_along(tab, [(164.0, 487.0), (40.0, 500.0)])
  for label in ["Add to song", "Tune up"] { tab.click(label) }
  wait(1s)
  match each("stay", "reload", "link") {
    "reload" => tab.reload()
    "link" => tab = open_tab(copy_link(tab), browser: "friend")
    else => {}
  }

  start = play_song(tab)
  wait(2600ms)
  expect heard()[start + 8..] == [112, 203, 255, 257]
}

test "the song needs a step, doesn't start during a drag, and stops when its only step is removed" {
  tab = open_tab("/")
  tab.press("l")
  expect tab.is_disabled("Play song")
  tab.press("k")
  hold_along(tab, [(190.0, 70.0)])
  tab.press("l")
  tab.pointer_up()
  expect heard().is_empty()
  tab.click("Play song")
  change_step(tab, 1, "Remove")
  wait(1s)
  expect heard() == [131] and tab.is_disabled("Play song")
}

test "Play song stops Play, which doesn't start again after it" {
  tab = open_tab("/")
  press_all(tab, "k p")
  wait(100ms)
  start = play_song(tab)
  wait(500ms)
  tab.press("l")
  wait(1s)
  expect notes_since(start) == "C3 G3 B3" and tab.is_visible("Play")
}

test "changes to the tempo, the pattern and the steps are heard by the next step" {
  set_time_limit(120s)
  tab = four_chords()
  start = play_song(tab)
  wait(1950ms)
  tab.type("Tempo", "60")
  tab.type("Pattern", "Around the band")
  change_step(tab, 2, "Remove")
  set_beats(tab, 2, 2)
  wait(2s)
  expect notes_since(start + 8) == "C4 C4 A4 E4" and lit(tab) == "Am/C"
  wait(100ms)
  expect lit(tab) == "F/C"
}

test "a hidden tab keeps the beat in silence" {
  tab = four_chords()
  start = play_song(tab)
  tab.hide()
  wait(3900ms)
  tab.show()
  wait(400ms)
  expect notes_since(start) == "C3 C3 A3"
}

// Triangle is lit, and stands in for Harp. Undo would give Triangle, and Redo would give Crown.
fn on_triangle() -> BrowserTab {
  tab = open_tab("/")
  choose_shape(tab, "Triangle")
  tab.press("k")
  for title in ["Harp", "Crown"] { choose_shape(tab, title) }
  press_all(tab, "ctrl+z l")
  expect lit(tab) == "Am"
  tab
}

test "Play, Undo, Redo and opening a board first bring back the board that the player had" {
  set_time_limit(120s)
  tab = on_triangle()
  match each("play", "undo", "redo", "shape", "step", "link") {
    "play" => tab.click("Play")
    "undo" => for label in ["Undo", "Redo"] { tab.click(label) }
    other => {
      match other {
        "redo" => tab.click("Redo")
        "shape" => choose_shape(tab, "Star")
        "step" => tab.click("Open step 1, Am")
        else => tab.visit("/#300x300_500x300-1c180_2c180")
      }

      expect lit(tab) == ""
      tab.click("Undo")
    }
  }

  expect lit(tab) == "" and text_of(tab, ".symbol") == "C6add9/E"
}

test "a change to the board stops the song and is made to the lit step's, and loses neither" {
  set_time_limit(120s)
  tab = on_triangle()
  (key, peg_count, notes) = each(
    ("a", 8, "A2 C3 E3"),
    ("delete", 6, "A2 C3 E3"),
    ("up", 7, "A2 C3 E3"),
    ("u", 7, "A2 C3 E3"),
    ("r", 7, "A2 C3 F3"),
  )

  tab.press_in("Peg 7, loose", key)
  wait(500ms)
  expect lit(tab) == "" and tab.count(css(".peg")) == peg_count and keys(tab) == notes
  tab.reload()
  tab.click("Undo")
  expect strip(tab) == "Am" and text_of(tab, ".symbol") == "C6add9/E"
}

test "during the song, K adds the lit step's board, and a change that's refused doesn't stop it" {
  tab = on_triangle()
  tab.press("k")
  tab.press_in("Peg 1, holding the band", "delete")
  expect strip(tab) == "Am Am" and lit(tab) == "Am"
}

test "with 16 steps, the board, Stop song and the lit step are in view throughout" {
  set_time_limit(120s)
  tab = open_tab("/")
  width = each(1280, 390)
  tab.resize(width, 800)
  tab.set_frame_rate(10)
  choose_shape(tab, "Harp")
  for _ in 0..16 { tab.press("k") }

  // On a phone, this scrolls the board out of sight.
  tab.type("Tempo", "200")
  tab.press_in("Strum", "l")
  wait(100ms)
  wanted = [css("#board"), css(".song .primary"), css(".step[aria-current]"), css(".pads")]
  for _ in 0..=16 {
    for target in wanted[..if width == 390 { 3 } else { 4 }] {
      box = tab.bounding_box(target)
      expect 0.0 <= box.y and box.y + box.height <= 800.0
      expect 0.0 <= box.x and box.x + box.width <= F64(width)
    }

    (row, step) = (tab.bounding_box(css("#strip")), tab.bounding_box(wanted[2]))
    expect row.x <= step.x and step.x + step.width <= row.x + row.width
    expect not tab.overflows_horizontally(css("html"))
    wait(1200ms)
  }
}

test "a step's menu stays on the screen as the song moves on, and then the strip catches up" {
  set_time_limit(120s)
  tab = open_tab("/")
  tab.resize(390, 800)
  tab.set_frame_rate(10)
  press_all(tab, "k k k k k k k k l")
  tab.focus("Change step 1")
  wait(8s)
  tab.press("enter")
  wait(2s)
  expect tab.bounding_box("Remove").x >= 0.0
  tab.press("escape")
  wait(300ms)
  step = tab.bounding_box(css(".step[aria-current]"))
  expect step.x + step.width <= 390.0
}
