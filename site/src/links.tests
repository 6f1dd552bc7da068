// Copying a link to a board or a song, and opening one.
import test_tabs { open_tab, wait }
import ./audio/speaker { Speaker }
import ./helpers/acting { copy_link }
import ./helpers/hearing { SilentSpeaker, heard }
import ./helpers/reading { a_minor, beats, first_labels, labels, settings, strip, text_of }
import ./helpers/songs { four_chords, link_at, three_shapes }
import ./rules/shapes { Shape }

with test_tabs, Speaker = SilentSpeaker {}

test "a link opens the same board for a friend, who can undo it to get their own back" {
  tab = open_tab("/")
  tab.click("Tune to Am")
  friend = open_tab(copy_link(tab), browser: "friend")
  expect labels(friend) == a_minor
  friend.click("Undo")
  friend.reload()
  expect labels(friend) == first_labels
}

test "a link whose band runs through a peg isn't opened" {
  tab = open_tab("/#300x300_500x300_400x290-1c180_2c180")
  expect tab.is_visible("That link's board is damaged, so it wasn't opened.")
  expect labels(tab) == first_labels
}

test "looking at a friend's link and closing the tab doesn't lose the player's own board" {
  tab = open_tab("/")
  tab.click("Tune to Am")
  tab.close()
  open_tab("/#300x300_500x300-1c180_2c180").close()

  later = open_tab("/")
  later.click("Undo")
  expect labels(later) == a_minor
}

test "a friend's song opens in silence, and one Undo brings back my own, even after a reload" {
  set_time_limit(120s)
  address = copy_link(four_chords(browser: "friend"))
  tab = three_shapes()
  tab.type("Pattern", "Fingerpicking")
  wait(1s)
  earlier = heard().size
  tab.visit(address)
  wait(1s)
  expect strip(tab) == "C G/B Am/C F/C" and settings(tab) == "0 rippling 120"
  expect text_of(tab, ".symbol") == "F/C" and heard().size == earlier

  if each(false, true) { tab.reload() }
  tab.click("Undo")
  expect beats(tab) == "2 3 1" and settings(tab) == "0 folk 132"
  expect text_of(tab, ".symbol") == "C6add9/E"
}

test "a song's link without its last ten characters is called damaged, and changes nothing" {
  set_time_limit(120s)
  address = copy_link(four_chords(browser: "friend"))
  tab = three_shapes()
  saved = ["boards", "songs"].map(key => tab.stored(:local, key))
  tab.visit(address[..address.size - 10])
  expect tab.is_visible("That link's song is damaged, so it wasn't opened.")
  expect beats(tab) == "2 3 1" and settings(tab) == "0 rippling 132"
  expect text_of(tab, ".symbol") == "C6add9/E"
  expect ["boards", "songs"].map(key => tab.stored(:local, key)) == saved
}

test "a link with only a board leaves the song alone" {
  tab = open_tab("/")
  tab.press("k")
  tab.type("Tempo", "77")
  tab.visit("/#{Shape.triangle.layout_text}")
  expect text_of(tab, ".symbol") == "Am"
  expect strip(tab) == "Cmaj7" and settings(tab) == "0 rippling 77"
}

test "links that are opened again and again don't fill the shelf" {
  tab = open_tab("/")
  for tempo in [60, 70, 60, 70, 60] { tab.visit(link_at(tempo)) }
  tab.reload()
  tab.click("Undo")
  expect tab.value("Tempo") == "70" and tab.is_disabled("Undo")
}
