// What one tab saves of its boards and songs, and gets back after a reload.
import test_tabs { css, open_blank_tab, open_tab, wait }
import ./audio/speaker { Speaker }
import ./helpers/acting { choose_shape }
import ./helpers/hearing { SilentSpeaker, heard }
import ./helpers/reading {
  a_minor, beats, first_labels, keys, labels, place_of, saved_layouts, settings, strip, text_of,
}
import ./helpers/songs { change_step, three_shapes }

with test_tabs, Speaker = SilentSpeaker {}

test "the board outlasts a reload, even in the middle of a slide" {
  tab = open_tab("/")
  tab.click("Tune to Am")
  tab.reload()
  expect labels(tab) == a_minor
}

test "a saved board that can't be read gives way to the first one" {
  tab = open_blank_tab()
  tab.store(:local, "board", each("\{", `"300x300-1c360"`))
  tab.visit("/")
  expect labels(tab) == first_labels
}

test "a board on the shelf that can't be read is passed over" {
  tab = open_blank_tab()
  tab.store(:local, "boards", `[{"layout":"300x300_500x300-1c180_2c180"},{"layout":"300x"}]`)
  tab.visit("/")
  expect labels(tab) == "E♭3 E♭3" and tab.is_disabled("Undo")
}

test "the one board that an earlier release saved is opened, and outlasts a shape" {
  tab = open_blank_tab()
  tab.store(:local, "board", `"300x300_500x300-1c180_2c180"`)
  tab.visit("/")
  expect labels(tab) == "E♭3 E♭3"
  choose_shape(tab, "Triangle")
  tab.reload()
  tab.press("ctrl+z")
  expect labels(tab) == "E♭3 E♭3"
}

test "the last fifty boards outlast a reload, and Undo goes back through them" {
  set_time_limit(120s)
  tab = open_tab("/")
  for x in 400..=451 { tab.visit("/#300x300_{x}x300-1c180_2c180") }
  tab.reload()
  expect place_of(tab, 2) == "451x300"
  for _ in 0..49 { tab.click("Undo") }
  expect place_of(tab, 2) == "402x300"
  expect tab.is_disabled("Undo")
}

test "a saved board whose home is damaged opens without a word, and the pads work from it" {
  tab = open_blank_tab()
  triangle = "170.5x470.5_375x122.5_774.5x437-1c124_2c98_3c139"
  tab.store(:local, "boards", `[{"layout":"` + triangle + `","home":"300x","order":1,"tab":7}]`)
  tab.visit("/")
  expect keys(tab) == "A2 C3 E3" and tab.count(css(".toast")) == 0
  tab.click("Tune to F")
  wait(1s)
  expect keys(tab) == "A2 C3 F3"
  expect saved_layouts(tab).size == 2
  tab.click("Undo")
  expect keys(tab) == "A2 C3 E3"
}

// Taking out a peg makes the step's board another one, since its pegs are numbered afresh.
test "changing a step's board replaces the saved board that it came from" {
  tab = open_tab("/")
  tab.press_in("Peg 7, loose", "delete")
  tab.press("k")
  tab.click("Open step 1, Cmaj7")
  tab.press_in("Peg 7, loose", "up")
  expect saved_layouts(tab).size == 2
}

test "a song outlasts a reload with its key, pattern and tempo, and doesn't start by itself" {
  tab = three_shapes()
  tab.type("Key", "Key of G")
  tab.type("Pattern", "Fingerpicking")
  tab.type("Tempo", "77")
  was = strip(tab)
  tab.reload()
  earlier = heard().size
  wait(3s)
  expect strip(tab) == was and beats(tab) == "2 3 1" and settings(tab) == "7 folk 77"
  expect heard().size == earlier

  // The last thing done was to choose Harp in place of Star.
  tab.click("Undo")
  expect strip(tab) == was and text_of(tab, ".route") == "1 › 2 › 3 › 4 › 5"
}

test "the key, the pattern and the tempo aren't undone with a step" {
  tab = open_tab("/")
  for _ in 0..2 { tab.press("k") }
  tab.type("Tempo", "77")
  tab.click("Undo")
  expect strip(tab) == "Cmaj7" and settings(tab) == "0 rippling 77"
  tab.reload()
  expect strip(tab) == "Cmaj7" and settings(tab) == "0 rippling 77"
}

test "a song whose steps have all been removed doesn't come back with a reload" {
  tab = open_tab("/")
  tab.press("k")
  change_step(tab, 1, "Remove")
  tab.reload()
  expect strip(tab) == ""
}

test "a saved song that can't be read is passed over" {
  tab = open_blank_tab()
  good = `{"score":"0_folk_60/3~300x300_500x300-1c180_2c180","order":1}`
  tab.store(:local, "songs", "[{good},{`{"score":"0_folk_60/3~300x","order":2}`}]")
  tab.visit("/")
  expect beats(tab) == "3" and tab.is_disabled("Undo")
}
