// How a song gets from one step's board to the next.
import test_tabs { open_tab, wait }
import ./audio/speaker { Speaker }
import ./helpers/acting { choose_shape, press_all }
import ./helpers/hearing { SilentSpeaker, heard, notes_since, plucks }
import ./helpers/reading { keys, lit, places, route }
import ./helpers/songs { change_step, four_chords, play_song, whole_round }
import ./rules/link
import ./rules/pattern { Pattern }
import ./rules/samples { dragged_shape, triangle }
import ./rules/song { Settings, Song }
import ./rules/strings { strings_of }

with test_tabs, Speaker = SilentSpeaker {}

// How many spans each retuning has left ringing.
fn retunings() -> List<Int> {
  Speaker.send.calls.filter_map(call => {
    :retune(frequencies) = call.args.command else return none
    some(Int(frequencies.size))
  })
}

test "the pegs slide at each change, after the last note, which doesn't bend" {
  set_time_limit(120s)
  tab = four_chords()
  start = play_song(tab)
  wait(10ms)
  for _ in 0..4 {
    (before, earlier) = (places(tab), retunings())
    wait(1800ms)
    expect places(tab) == before
    wait(160ms)
    between = places(tab)
    expect retunings() == earlier
    wait(40ms)
    expect between != before and between != places(tab) and retunings() == earlier + [6]
  }

  expect notes_since(start) == "{whole_round} C3"
}

test "a slide that splits or joins a span sounds no extra note" {
  tab = open_tab("/")
  tab.set_frame_rate(20)
  tab.type("Tempo", "120")
  tab.focus("Peg 11, loose")
  press_all(tab, "k up up up up up up up up k")
  start = play_song(tab)
  wait(3800ms)
  expect route(tab) == "1 2 3 4 5 6 11"
  wait(210ms)
  expect route(tab) == "1 2 3 4 5 6" and heard().size == start + 17 and retunings().last() == 6
}

test "a board that can't be slid to is replaced as its step begins, and the old notes are damped" {
  tab = open_tab("/")
  tab.set_frame_rate(20)
  tab.type("Tempo", "120")
  for title in ["Bow tie", "Crown"] {
    choose_shape(tab, title)
    tab.press("k")
  }

  crown = places(tab)
  tab.press("l")
  (bow_tie, earlier) = (places(tab), retunings())
  wait(1990ms)
  expect places(tab) == bow_tie
  wait(20ms)
  expect places(tab) == crown and retunings() == earlier + [0, 7]
}

test "a note that's played along during a slide is in tune, and the beat goes on" {
  tab = four_chords()
  start = play_song(tab)
  wait(1950ms)
  tab.press("1")
  expect notes_since(start + 8) == "B2" and keys(tab) == "B2 G3 B3 B3 D4 G4"
  wait(310ms)
  expect notes_since(start + 8) == "B2 B2 G3"
}

test "whatever interrupts a slide leaves a whole board" {
  set_time_limit(120s)
  tab = four_chords()
  tab.click("Play song")
  wait(1950ms)
  (deed, step, notes) = each(
    ("Stop song", "", "C3 F3 A3 C4 F4 F4"),
    ("Add peg", "", "C3 G3 C4 C4 E4 G4"),
    ("Remove", "Am/C", "C3 A3 C4 C4 E4 A4"),
  )

  if deed == "Remove" { change_step(tab, 2, deed) } else { tab.click(deed) }
  wait(100ms)
  expect lit(tab) == step and keys(tab) == notes
}

test "the pegs slide on from a step that has been removed" {
  tab = four_chords()
  tab.click("Play song")
  wait(2100ms)
  change_step(tab, 2, "Remove")
  before = places(tab)
  wait(1870ms)
  expect places(tab) != before and lit(tab) == ""
  wait(40ms)
  expect lit(tab) == "Am/C"
}

test "in a song of tangles, each note has just the frequency of its span on the step's own board" {
  set_time_limit(120s)
  (seed, tempo) = each((1, 200), (2, 137), (3, 90))
  pattern = Pattern.all[seed % 3]
  var song = Song(settings: Settings { pattern, tempo }), round = List<F64>()
  for drags in [1, 2, 5, 3] {
    board = dragged_shape(u16(seed), drags)
    expect song.add(board, beats: 2)
    for note in 0..4 {
      round.push(pattern.string_at(note, strings_of(board.band)).hertz)
    }
  }

  tab = open_tab("/#{link.write(triangle(), song) else ""}")
  tab.set_frame_rate(20)
  tab.press("l")
  wait(16m / tempo - 10ms)
  expect plucks() == round + round
}
