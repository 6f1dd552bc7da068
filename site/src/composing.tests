// Making a song in the strip.
import test_tabs { css, open_tab, wait }
import ./audio/speaker { Speaker }
import ./helpers/acting { choose_shape, hold_along, press_all }
import ./helpers/hearing { SilentSpeaker, heard }
import ./helpers/reading { beats, labels, places, strip, text_of }
import ./helpers/songs { change_step, four_chords, set_beats, three_shapes }

with test_tabs, Speaker = SilentSpeaker {}

test "an empty strip says how to begin, and K adds the board for four beats" {
  tab = open_tab("/")
  expect tab.has_text(css(".song"), "press Add to song")
  tab.press("k")
  expect strip(tab) == "Cmaj7" and beats(tab) == "4" and tab.count(css(".invitation")) == 0
  expect tab.attribute(css(".picture path"), "d") == tab.attribute(css(".rubber"), "d")
  expect tab.count(css(".picture circle")) == 11
}

test "steps are moved, removed and copied, and undoing that moves no peg" {
  tab = four_chords()
  were = places(tab)
  expect strip(tab) == "C G/B Am/C F/C"
  change_step(tab, 3, "Move earlier")
  change_step(tab, 4, "Remove")
  expect strip(tab) == "C Am/C G/B"
  for _ in 0..2 { tab.click("Undo") }
  expect strip(tab) == "C G/B Am/C F/C" and places(tab) == were
  change_step(tab, 2, "Copy")
  expect strip(tab) == "C G/B G/B Am/C F/C"
}

test "each change to the song is one Undo, in order with changes to the board" {
  tab = open_tab("/")
  tab.press("k")
  choose_shape(tab, "Triangle")
  tab.press("k")
  set_beats(tab, 1, 8)
  change_step(tab, 1, "Move later")
  change_step(tab, 2, "Replace with the present board")

  versions = [
    ("", "", "Cmaj7"),
    ("Cmaj7", "4", "Cmaj7"),
    ("Cmaj7", "4", "Am"),
    ("Cmaj7 Am", "4 4", "Am"),
    ("Cmaj7 Am", "8 4", "Am"),
    ("Am Cmaj7", "4 8", "Am"),
    ("Am Am", "4 8", "Am"),
  ]
  for version in reverse versions[..6] {
    tab.click("Undo")
    expect (strip(tab), beats(tab), text_of(tab, ".symbol")) == version
  }

  expect tab.is_disabled("Undo")
  for version in versions[1..] {
    tab.click("Redo")
    expect (strip(tab), beats(tab), text_of(tab, ".symbol")) == version
  }
}

test "a seventeenth step is refused with one message, and leaves nothing to undo" {
  tab = open_tab("/")
  for _ in 0..16 { tab.press("k") }
  expect tab.count(css(".toast")) == 0
  is_copied = each(false, true)
  for _ in 0..2 {
    if is_copied { change_step(tab, 2, "Copy") } else { tab.press("k") }
  }

  expect tab.is_visible("A song has 16 steps at most. Remove one to make room.")
  expect tab.count(css(".toast")) == 1 and tab.count(css(".step")) == 16
  tab.click("Undo")
  expect tab.count(css(".step")) == 15
}

test "giving a step the board that it has leaves nothing to undo" {
  tab = open_tab("/")
  tab.press("k")
  change_step(tab, 1, "Replace with the present board")
  tab.click("Undo")
  expect strip(tab) == ""
}

test "pressing a step opens its board and strums it, and changing that leaves the step alone" {
  set_time_limit(120s)
  tab = three_shapes()
  wait(1s)
  earlier = heard().size
  tab.click("Open step 2, Am")
  wait(1s)
  expect labels(tab) == "E3 C3 A2" and heard()[earlier..] == [110, 131, 165]
  for label in ["Tune to G", "Open step 2, Am"] { tab.click(label) }
  expect labels(tab) == "E3 C3 A2"
}

test "K does nothing during a drag, and keeps a band that's springing back as it will rest" {
  set_time_limit(120s)
  tab = open_tab("/")
  hold_along(tab, [(600.0, 518.0), (600.0, 590.0), (40.0, 590.0)])
  tab.press("k")
  expect strip(tab) == "" and tab.is_disabled("Undo")
  tab.pointer_up()
  tab.press("k")
  wait(3s)
  expect tab.attribute(css(".picture path"), "d") == tab.attribute(css(".rubber"), "d")
}

test "a step is spelled as the labels would spell it, in the key that's chosen" {
  tab = open_tab("/")
  choose_shape(tab, "Triangle")
  tab.type("Key", "Key of F♯")
  for label in ["Tune to C♯", "Add to song"] { tab.click(label) }
  expect strip(tab) == "C♯/G♯"
  tab.type("Key", "Key of C")
  expect strip(tab) == "D♭/A♭"
}

test "the keyboard moves a step from its menu, and the focus goes with it" {
  tab = four_chords()
  tab.press_in("Change step 2", "enter")
  press_all(tab, "down enter")
  expect strip(tab) == "C Am/C G/B F/C" and tab.is_focused("Change step 3")
}

test "dragging a step to another place is one Undo" {
  tab = four_chords()
  tab.drag("Open step 1, C", "Open step 3, Am/C")
  expect strip(tab) == "G/B Am/C C F/C" and text_of(tab, ".symbol") == "F/C"
  tab.click("Undo")
  expect strip(tab) == "C G/B Am/C F/C"
}

test "on a phone, a finger makes a song, and the strip scrolls to each new step" {
  tab = open_tab("/")
  tab.resize(390, 800)
  for _ in 0..6 { tab.tap("Add to song") }
  for label in ["Change step 6", "Copy"] { tab.tap(label) }
  wait(500ms)
  (row, steps) = (tab.bounding_box(css("#strip")), tab.bounding_boxes(css(".step")))
  expect row.x <= steps[6].x and steps[6].x + steps[6].width <= row.x + row.width
  expect not tab.overflows_horizontally(css("html"))
}
