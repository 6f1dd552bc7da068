import random
import test_tabs { BrowserTab, open_blank_tab, open_tab, wait }
import ./audio/speaker { Speaker }
import ./helpers/acting { choose_shape, copy_link }
import ./helpers/hearing { SilentSpeaker, heard }
import ./helpers/reading { beats, settings, strip, text_of }
import ./helpers/songs { change_step, four_chords, three_shapes }
import ./rules/link
import ./rules/shapes { Shape }
import ./rules/song { Settings, Song, Tempo }

with test_tabs, Speaker = SilentSpeaker {}

test "a song outlasts a reload with its key, pattern and tempo, and doesn't start by itself" {
  tab = three_shapes()
  tab.type("Key", "Key of G")
  tab.type("Pattern", "Fingerpicking")
  tab.type("Tempo", "77")
  was = strip(tab)
  tab.reload()
  earlier = heard().size
  wait(3s)
  expect strip(tab) == was and beats(tab) == "2 3 1" and settings(tab) == "7 folk 77"
  expect heard().size == earlier

  // The last thing done was to choose Harp in place of Star.
  tab.click("Undo")
  expect strip(tab) == was and text_of(tab, ".route") == "1 › 2 › 3 › 4 › 5"
}

test "the key, the pattern and the tempo aren't undone with a step" {
  tab = open_tab("/")
  for _ in 0..2 { tab.press("k") }
  tab.type("Tempo", "77")
  tab.click("Undo")
  expect strip(tab) == "Cmaj7" and settings(tab) == "0 rippling 77"
  tab.reload()
  expect strip(tab) == "Cmaj7" and settings(tab) == "0 rippling 77"
}

test "a song whose steps have all been removed doesn't come back with a reload" {
  tab = open_tab("/")
  tab.press("k")
  change_step(tab, 1, "Remove")
  tab.reload()
  expect strip(tab) == ""
}

test "a tab that was left open with no song doesn't hide another's by changing its board" {
  (forgotten, tab) = (open_tab("/"), open_tab("/"))
  tab.press("k")
  choose_shape(forgotten, "Star")
  forgotten.type("Tempo", "77")
  later = open_tab("/")
  expect strip(later) == "Cmaj7" and settings(later) == "0 rippling 132"
}

test "a song isn't lost to another tab's, even if that one began just the same" {
  (one, other) = (open_tab("/"), open_tab("/"))
  for tab in [one, other, other] { tab.press("k") }
  later = open_tab("/")
  expect strip(later) == "Cmaj7 Cmaj7"
  later.click("Undo")
  expect strip(later) == "Cmaj7"
}

test "a saved song that can't be read is passed over" {
  tab = open_blank_tab()
  good = `{"score":"0_folk_60/3~300x300_500x300-1c180_2c180","order":1}`
  tab.store(:local, "songs", "[{good},{`{"score":"0_folk_60/3~300x","order":2}`}]")
  tab.visit("/")
  expect beats(tab) == "3" and tab.is_disabled("Undo")
}

test "a friend's song opens in silence, and one Undo brings back my own, even after a reload" {
  set_time_limit(120s)
  address = copy_link(four_chords(browser: "friend"))
  tab = three_shapes()
  tab.type("Pattern", "Fingerpicking")
  wait(1s)
  earlier = heard().size
  tab.visit(address)
  wait(1s)
  expect strip(tab) == "C G/B Am/C F/C" and settings(tab) == "0 rippling 120"
  expect text_of(tab, ".symbol") == "F/C" and heard().size == earlier

  if each(false, true) { tab.reload() }
  tab.click("Undo")
  expect beats(tab) == "2 3 1" and settings(tab) == "0 folk 132"
  expect text_of(tab, ".symbol") == "C6add9/E"
}

test "a song's link without its last ten characters is called damaged, and changes nothing" {
  set_time_limit(120s)
  address = copy_link(four_chords(browser: "friend"))
  tab = three_shapes()
  saved = ["boards", "songs"].map(key => tab.stored(:local, key))
  tab.visit(address[..address.size - 10])
  expect tab.is_visible("That link's song is damaged, so it wasn't opened.")
  expect beats(tab) == "2 3 1" and settings(tab) == "0 rippling 132"
  expect text_of(tab, ".symbol") == "C6add9/E"
  expect ["boards", "songs"].map(key => tab.stored(:local, key)) == saved
}

test "a link with only a board leaves the song alone" {
  tab = open_tab("/")
  tab.press("k")
  tab.type("Tempo", "77")
  tab.visit("/#{Shape.triangle.layout_text}")
  expect text_of(tab, ".symbol") == "Am"
  expect strip(tab) == "Cmaj7" and settings(tab) == "0 rippling 77"
}

fn link_at(tempo: Tempo) -> Text {
  var song = Song(settings: Settings { tempo })
  expect song.add(Shape.shoebox.board())
  "/#{link.write(Shape.shoebox.board(), song) else ""}"
}

test "links that are opened again and again don't fill the shelf" {
  tab = open_tab("/")
  for tempo in [60, 70, 60, 70, 60] { tab.visit(link_at(tempo)) }
  tab.reload()
  tab.click("Undo")
  expect tab.value("Tempo") == "70" and tab.is_disabled("Undo")
}

type Deed = add_step | open_link | undo | redo | reload

// Each link has its own tempo. So that tells which song was opened, and its size how it has
// changed.
fn song_in(tab: BrowserTab) -> (Text, Text) { (tab.value("Tempo"), strip(tab)) }

test "whatever two tabs do, a later one can get back each song as it was left" {
  set_time_limit(120s)
  tabs = [open_tab(link_at(50)), open_tab("/")]
  var rng = random.new(each(0..4)), left = Set.of([song_in(tabs[0])])
  for turn in 1..=20 {
    (tab, deed) = (tabs[rng.below(2)], Deed.all[rng.below(Deed.all.size)])
    was = song_in(tab)
    match deed {
      :add_step => tab.press("k")
      :open_link => tab.visit(link_at(50 + turn))
      :undo => tab.press("ctrl+z")
      :redo => tab.press("ctrl+shift+z")
      :reload => tab.reload()
    }

    now = song_in(tab)
    if now == was { continue }
    if now.0 == was.0 and deed != :reload { _ = left.swap_remove(was) }
    left.add(now)
  }

  later = open_tab("/")
  var found: List<(Text, Text)> = [song_in(later)]
  while not later.is_disabled("Undo") {
    later.click("Undo")
    found.push(song_in(later))
  }

  for song in left { expect found.has(song) }
}
