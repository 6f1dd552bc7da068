import random
import test_tabs { BrowserTab, open_blank_tab, open_tab, wait }
import ./audio/speaker { Speaker }
import ./composer { beats, change_step, choose_shape, set_beats, settings, strip, three_shapes }
import ./player { SilentSpeaker, heard, text_of }

with test_tabs, Speaker = SilentSpeaker {}

test "a song outlasts a reload with its key, pattern and tempo, and doesn't start by itself" {
  tab = three_shapes()
  tab.type("Key", "Key of G")
  tab.type("Pattern", "Fingerpicking")
  tab.type("Tempo", "77")
  was = strip(tab)
  tab.reload()
  earlier = heard().size
  wait(3s)
  expect strip(tab) == was and beats(tab) == "2 3 1" and settings(tab) == "7 folk 77"
  expect heard().size == earlier

  // The last thing done was to choose Harp in place of Star.
  tab.click("Undo")
  expect strip(tab) == was and text_of(tab, ".route") == "1 › 2 › 3 › 4 › 5"
}

test "the key, the pattern and the tempo aren't undone with a step" {
  tab = open_tab("/")
  for _ in 0..2 { tab.press("k") }
  tab.type("Tempo", "77")
  tab.click("Undo")
  expect strip(tab) == "Cmaj7" and settings(tab) == "0 rippling 77"
  tab.reload()
  expect strip(tab) == "Cmaj7" and settings(tab) == "0 rippling 77"
}

test "a song whose steps have all been removed doesn't come back with a reload" {
  tab = open_tab("/")
  tab.press("k")
  change_step(tab, 1, "Remove")
  tab.reload()
  expect strip(tab) == ""
}

test "a tab that was left open with no song doesn't hide another's by changing its board" {
  (forgotten, tab) = (open_tab("/"), open_tab("/"))
  tab.press("k")
  choose_shape(forgotten, "Star")
  forgotten.type("Tempo", "77")
  later = open_tab("/")
  expect strip(later) == "Cmaj7" and settings(later) == "0 rippling 132"
}

test "a song isn't lost to another tab's, even if that one began just the same" {
  (one, other) = (open_tab("/"), open_tab("/"))
  for tab in [one, other, other] { tab.press("k") }
  later = open_tab("/")
  expect strip(later) == "Cmaj7 Cmaj7"
  later.click("Undo")
  expect strip(later) == "Cmaj7"
}

test "a saved song that can't be read is passed over" {
  tab = open_blank_tab()
  good = `{"score":"0_folk_60/3~300x300_500x300-1c180_2c180","order":1}`
  tab.store(:local, "songs", "[{good},{`{"score":"0_folk_60/3~300x","order":2}`}]")
  tab.visit("/")
  expect beats(tab) == "3" and tab.is_disabled("Undo")
}
