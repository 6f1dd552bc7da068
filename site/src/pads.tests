// The chord pads.
import json
import random
import test_tabs { css, open_blank_tab, open_tab, wait }
import ./audio/speaker { Speaker }
import ./helpers/acting { choose_shape, drag_along, hold_along, press_all }
import ./helpers/hearing { SilentSpeaker }
import ./helpers/reading {
  a_minor, falls_short, first_route, keys, labels, out_of_reach, place_of, route, text_of,
}
import ./rules/layout
import ./rules/samples { dragged_shape }
import ./rules/scale { Degree }
import ./rules/shapes { Shape }
import ./rules/tour { Tour }
import ./rules/tuner { Goal, tune_to_chord }

with test_tabs, Speaker = SilentSpeaker {}

test "a pad slides the pegs to its chord, and lights up" {
  tab = open_tab("/")
  tab.click("Tune to Am")
  wait(1s)
  expect labels(tab) == a_minor and route(tab) == first_route
  expect text_of(tab, ".symbol") == "Am/C" and text_of(tab, ".sounding strong") == "Am"
}

test "the pads follow the key and the sevenths" {
  tab = open_tab("/")
  expect text_of(tab, ".pad strong") == "C Dm Em F G Am"
  tab.type("Key", "Key of G")
  tab.click("Sevenths")
  expect text_of(tab, ".pad strong") == "Gmaj7 Am7 Bm7 Cmaj7 D7 Em7"
  expect text_of(tab, ".sounding strong") == "Cmaj7"
}

test "the last of several quick presses wins" {
  tab = open_tab("/")
  for name in ["G", "Dm", "Am"] {
    tab.click("Tune to {name}")
    wait(100ms)
  }

  wait(1s)
  expect labels(tab) == a_minor
}

test "grabbing a peg in the middle of a slide finishes it, and a pad can't move pegs under the hand" {
  tab = open_tab("/")
  tab.click("Tune to Am")
  hold_along(tab, [(190.0, 70.0)])
  expect labels(tab) == a_minor
  tab.press_in("Tune to G", "enter")
  wait(1s)
  expect labels(tab) == a_minor
}

test "undoing a chord doesn't change the shape that the next is worked out from" {
  tab = open_tab("/")
  for label in ["Tune to G", "Tune to F", "Undo", "Tune to Dm"] { tab.click(label) }
  wait(1s)
  expect labels(tab) == "D4 A3 F4 F4 F3 D3"
}

// A adds a peg, U tunes up, and the letters from Q to Y are chords.
test "a pad gives the same notes after any detour that leaves the player's shape alone" {
  tab = open_tab("/")
  press_all(tab, "w t")

  detour = each(
    "u e y",
    "r ctrl+z",
    "a ctrl+z",
    "ctrl+z ctrl+shift+z",
    "reload",
    "link ctrl+z",
    "link reload ctrl+z",
  )
  for deed in detour.words() {
    match deed {
      "reload" => tab.reload()
      "link" => tab.visit("/#300x300_500x300-1c180_2c180")
      else => tab.press(deed)
    }
  }

  tab.press("w")
  wait(1s)
  expect labels(tab) == "D4 A3 F4 F4 F3 D3"
}

// This is Star, after peg 4 has been dragged once.
const bent_star = "450.5x97_620x508_165x239.5_400x100_326.5x473_130x450_790x440_230x90_690x80"
  + "-1c214_4a152_2c152_3c119_4c132_5c180_4c75"

test "F, C, F, C on a bent star gives the same two chords twice" {
  tab = open_tab("/#{bent_star}")
  var played = List<Text>()
  for name in ["F", "C", "F", "C"] {
    tab.click("Tune to {name}")
    wait(1s)
    expect text_of(tab, ".sounding strong") == name and not tab.screen().contains("can't get there")
    played.push(keys(tab))
  }

  expect played[2..] == played[..2] and played[0].words().list().size == 7
}

test "in a tangle, a pad gives the notes that it first gave, whatever tuning comes between" {
  set_time_limit(120s)
  seed = u16(each(0..12))
  tab = open_blank_tab()
  tab.store(:local, "board", json.encode(layout.write(dragged_shape(seed, 2))))
  tab.visit("/")
  tab.set_frame_rate(10)

  // Some songs start on a board that the tuner left in an earlier visit.
  if seed % 3 == 0 {
    tab.press("r")
    tab.reload()
  }

  var rng = random.new(seed), given = Map<Text, Text>()
  for _ in 0..40 {
    deed = rng.below(10)
    match deed {
      6 => tab.click("Sevenths")
      7 => tab.press("u")
      8 => tab.press("ctrl+z")
      9 => tab.press("ctrl+shift+z")
      else => {
        name = tab.texts(css(".pad strong"))[deed]
        tab.click("Tune to {name}")
        wait(500ms)
        if text_of(tab, ".sounding strong") == name or given.has(name) {
          expect given.get_or_insert(name, keys(tab)) == keys(tab)
        }
      }
    }
  }
}

test "a chord that can only be reached from another is still known once both are undone" {
  tab = open_tab(
    "/#170.5x470.5_375x122.5_774.5x437_150x210_234x159_500x540_810x260-1c105_5c64_2c191_5a152_3c152"
  )
  for label in ["Sevenths", "Tune to Fmaj7"] { tab.click(label) }
  tab.type("Key", "Key of E")
  tab.click("Tune to C♯m7")
  wait(1s)
  first = keys(tab)
  for label in ["Undo", "Undo", "Tune to C♯m7"] { tab.click(label) }
  wait(1s)
  expect keys(tab) == first and text_of(tab, ".sounding strong") == "C♯m7"
}

test "a seventh comes back after another chord has left the band with three spans" {
  tab = open_tab(
    "/#847x284_375x122.5_774.5x437_150x210_660x140_500x540_810x260-2c163_7a27_1c122_3c103"
  )
  var played = List<Text>()
  for name in ["Cmaj7", "G", "Cmaj7"] {
    for label in ["Sevenths", "Tune to {name}"] { tab.click(label) }
    wait(1s)
    played.push(keys(tab))
  }

  expect played.map(it => it.words().list().size) == [4, 3, 4] and played[2] == played[0]
}

test "a seventh that's in reach isn't refused because another pad has left three spans" {
  set_time_limit(120s)
  tab = open_tab("/#{Shape.triangle.layout_text}")
  tab.set_frame_rate(10)
  drag_along(tab, [(170.5, 470.5), (70.0, 70.0)])
  tab.click("Tune to Em")
  wait(1s)
  expect tab.count(css(".key")) == 3
  if each(false, true) { tab.reload() }
  for label in ["Sevenths", "Tune to Cmaj7"] { tab.click(label) }
  wait(1s)
  expect keys(tab) == "G2 C3 E4 B4 B4"

  tab.visit("/#{Shape.triangle.layout_text}")
  tab.click("Tune to Cmaj7")
  expect tab.is_visible("Cmaj7 needs 4 spans. Hook the band on another peg.")
}

test "whichever pad has left three spans, the page plays each seventh that the board can reach" {
  set_time_limit(120s)
  home = dragged_shape(u16(each(0..130)), 1)
  if not (4 <= home.band.contacts.size <= 5) { return }
  joining = Degree.all.first_where(degree => {
    var tour = Tour(home, home)
    tour.tune_to_chord(Goal(degree.step, degree.triad)) is not none
      and tour.board().band.contacts.size == 3
  }) else return

  tab = open_tab("/#{layout.write(home) else ""}")
  tab.set_frame_rate(10)
  tab.click("Tune to {tab.texts(css(".pad strong"))[Int(joining)]}")
  tab.click("Sevenths")
  for degree in Degree.all {
    if tune_to_chord(home, Goal(degree.step, degree.seventh)) is none { continue }
    name = tab.texts(css(".pad strong"))[Int(degree)]
    tab.click("Tune to {name}")
    wait(500ms)
    expect text_of(tab, ".sounding strong") == name
    tab.click("Undo")
  }
}

test "a pad doesn't put back a peg that the player has moved since it was last pressed" {
  tab = open_tab("/")
  tab.click("Tune to G")
  tab.press_in("Peg 8, loose", "up")
  for name in ["Am", "G"] { tab.click("Tune to {name}") }
  wait(1s)
  expect place_of(tab, 8) == "270x320"
}

// On this board, C leaves the top span flat.
const cramped =
  "170.5x470.5_375x122.5_774.5x437_150x210_660x140_300x100_810x260" + "-1c184_6c87_2c22_3c180_6a113"

test "a pad says when it leaves a span out of tune, and says nothing otherwise" {
  tab = open_tab("/")
  tab.click("Tune to G")
  expect tab.count(css(".toast")) == 0
  tab.visit("/#{cramped}")
  tab.click("Tune to C")
  wait(1s)
  expect tab.texts(css(".key .cents")).last() == "22¢ flat" and tab.is_visible(falls_short)

  tab.click("Dismiss")
  expect not tab.is_visible(falls_short)
  tab.click("Tune to C")
  expect tab.is_visible(falls_short)
}

test "pressing a pad in time keeps one copy of its message in view, until a while after the last" {
  (board, message) = each(
    (cramped, falls_short),
    ("300x300_500x300-1c180_2c180_1c180_2c180", out_of_reach),
    ("300x300_500x300-1c180_2c180", "C needs 3 spans. Hook the band on another peg."),
  )

  tab = open_tab("/#{board}")
  tab.set_frame_rate(10)
  always(
    () => tab.count(css(".toast")) <= 1,
    () => {
      for pause in [0s, 0s, 100ms, 100ms, 2s, 4s] {
        tab.press("q")
        wait(pause)
        expect tab.is_visible(message)
      }
    },
  )

  wait(2s)
  expect tab.count(css(".toast")) == 0
}

test "a chord with more notes than there are spans says what it needs" {
  tab = open_tab("/")
  choose_shape(tab, "Triangle")
  tab.click("Sevenths")
  tab.click("Tune to G7")
  expect tab.is_visible("G7 needs 4 spans. Hook the band on another peg.")
}
