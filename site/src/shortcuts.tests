// The keys that work anywhere on the page, whichever control has the focus. Those that act on the
// peg or the span that has it are in arrows.tests.
import test_tabs { BrowserTab, css, open_tab, role, wait }
import ./audio/speaker { Speaker }
import ./helpers/acting { drag_along, hold_along, hold_by_finger, press_all }
import ./helpers/hearing { SilentSpeaker, heard, notes_since }
import ./helpers/reading { beats, first_labels, keys, labels, lit, settings, strip, text_of }
import ./helpers/songs { set_beats }
import ./state/keyboard

with test_tabs, Speaker = SilentSpeaker {}

// A key in a select takes a test to Chromium, where each frame is slow.
fn fresh_page() -> BrowserTab {
  tab = open_tab("/")
  tab.set_frame_rate(10)
  tab
}

test "the number keys pluck from low to high, once for each press" {
  tab = open_tab("/")
  tab.press("1")
  tab.press("7")
  tab.key_down("6")
  tab.key_repeat("6")
  expect heard() == [131, 391]
}

test "a letter chooses a chord, and the usual keys undo and redo it" {
  tab = open_tab("/")
  tab.press("y")
  wait(1s)
  tab.press("ctrl+z")
  expect labels(tab) == first_labels
  tab.press("ctrl+shift+z")
  expect text_of(tab, ".symbol") == "Am/C"
}

test "the page's plain keys do nothing with Alt, Ctrl or Meta" {
  tab = open_tab("/")
  (target, modifier) = (each("Peg 11, loose", "Pluck C3"), each("alt", "ctrl", "meta"))
  for key in "left right up down delete backspace 1 q s p u a k l".words() {
    tab.press_in(target, "{modifier}+{key}")
    expect tab.is_disabled("Undo") and labels(tab) == first_labels and heard().is_empty()
  }
}

test "after a key is chosen, the letters tune to its chords and add them to the song" {
  set_time_limit(120s)
  tab = fresh_page()
  tab.type("Key", "Key of G")
  press_all(tab, "q k t k")
  wait(1s)
  expect strip(tab) == "G/B D" and keys(tab) == "D3 F♯3 A3 D4 F♯4 F♯4"
  expect settings(tab) == "7 rippling 132" and tab.is_focused("Key")
}

test "after a pattern is chosen, L and P start and stop it" {
  set_time_limit(120s)
  tab = fresh_page()
  tab.press("k")
  tab.type("Pattern", "Fingerpicking")
  tab.press("l")
  wait(1700ms)
  tab.press("l")
  wait(1s)
  expect notes_since(0) == "C3 G4 G3 E4 C3 C4 G3 B3"
  tab.press("p")
  wait(300ms)
  tab.press("p")
  wait(1s)
  expect notes_since(8) == "C3 G4" and tab.is_focused("Pattern")
}

test "U and A tune up and add a peg, though two patterns begin with those letters" {
  set_time_limit(120s)
  tab = fresh_page()
  drag_along(tab, [(164.0, 487.0), (40.0, 500.0)])
  tab.type("Pattern", "Fingerpicking")
  expect tab.is_visible("Tune up")
  tab.press("u")
  wait(2s)
  expect tab.is_visible("In tune") and settings(tab) == "0 folk 132"
  tab.press("a")
  expect tab.is_visible("Peg 12, loose") and settings(tab) == "0 folk 132"
}

test "the shortcuts work after the Key list is closed with nothing chosen" {
  set_time_limit(120s)
  tab = fresh_page()
  tab.click("Key")
  press_all(tab, "escape 2 k ?")
  expect notes_since(0) == "G3" and tab.is_visible(role(:dialog))
  tab.press("escape")
  expect strip(tab) == "Cmaj7" and settings(tab) == "0 rippling 132"
}

test "the keyboard alone chooses a key and plays in it, and keeps its place" {
  set_time_limit(120s)
  tab = fresh_page()
  tab.press_in("Tune to Am", "tab")
  for _ in 0..7 { tab.press("down") }
  tab.press("q")
  wait(1s)
  expect notes_since(0) == "B2 G3 B3 B3 D4 G4" and settings(tab) == "7 rippling 132"
  tab.press("tab")
  expect tab.is_focused("Sevenths")
}

test "the player plays along after choosing a pattern in the middle of the song" {
  set_time_limit(120s)
  tab = fresh_page()
  press_all(tab, "k l")
  wait(300ms)
  tab.type("Pattern", "Around the band")
  earlier = heard().size
  tab.press("1")
  expect notes_since(earlier) == "C3"
  wait(200ms)
  expect notes_since(earlier) == "C3 G4" and lit(tab) == "Cmaj7"
  tab.press("l")
  expect lit(tab) == ""
  tab.reload()
  expect settings(tab) == "0 circling 132"
}

test "the arrows set the tempo, and a letter leaves it alone" {
  set_time_limit(120s)
  tab = fresh_page()
  tab.press_in("Pattern", "tab")
  press_all(tab, "right q")
  wait(1s)
  expect notes_since(0) == "C3 G3 C4 C4 E4 G4" and settings(tab) == "0 rippling 133"
}

test "the shortcuts still work just after a step's beats have been chosen" {
  tab = open_tab("/")
  tab.press("k")
  set_beats(tab, 1, 3)
  press_all(tab, "l 2")
  expect notes_since(0) == "C3 G3" and beats(tab) == "3"
}

test "Escape calls off a drag, and the rest of that drag does nothing" {
  tab = open_tab("/")
  hold_along(tab, [(560.0, 220.0), (560.0, 400.0)])
  expect labels(tab) != first_labels
  tab.press("escape")
  tab.point_at(css("#board"), 500.0, 400.0)
  tab.pointer_up()
  expect labels(tab) == first_labels and tab.is_disabled("Undo")
}

test "Escape calls off a finger's drag, though a step that was lifted earlier has the focus" {
  set_time_limit(120s)
  tab = fresh_page()
  press_all(tab, "k k")
  tab.click(css(".steps > :first-child .sortable-handle"))
  hold_by_finger(tab, (560.0, 220.0), (560.0, 400.0))
  expect labels(tab) != first_labels
  tab.press("escape")
  expect labels(tab) == first_labels
}

test "Escape calls off a pull by the arrows, though a tooltip is showing" {
  set_time_limit(120s)
  tab = fresh_page()
  tab.press_in("Pluck C3", "up")
  tab.hover("Help")
  wait(500ms)
  expect tab.is_visible(role(:tooltip)) and labels(tab) != first_labels
  tab.press("escape")
  expect labels(tab) == first_labels
}

test "if the help is opened during a drag, one Escape closes it and the next calls off the drag" {
  set_time_limit(120s)
  tab = fresh_page()
  hold_by_finger(tab, (560.0, 220.0), (560.0, 400.0))
  tab.press("?")
  expect tab.is_visible(role(:dialog))
  tab.press("escape")
  expect not tab.is_visible(role(:dialog)) and labels(tab) != first_labels
  tab.press("escape")
  expect labels(tab) == first_labels
}

// The tests below try the shortcuts at every control that Tab reaches.
const control_count = 33

// This shows every kind of control, and none is disabled. The first has the focus.
fn busy_page() -> BrowserTab {
  tab = open_tab("/#200x200_600x200_600x500-1c143_2c90_3c127")
  tab.set_frame_rate(4)
  press_all(tab, "k a ctrl+z")
  tab.type("Key", "Key of G")
  tab.type("Pattern", "Fingerpicking")
  tab.click("Copy a link")
  tab.focus("Shapes")
  tab
}

// No time passes between these, so Strum, Play and the song each sound only their first note.
const playing = "1 2 3 4 5 6 7 8 9 0 s p u"
const composing = "q k w k e k r k t k y k a a ctrl+z ctrl+z ctrl+shift+z"
const seating = "h"
const finishing = "l ?"

test "every shortcut does its own job once, and changes no setting, whichever control has the focus" {
  set_time_limit(120s)
  tab = busy_page()
  for _ in 0..each(0..control_count) { tab.press("tab") }

  press_all(tab, playing)
  expect notes_since(0) == "B♭2? D3 G3 B♭2? B♭2?" and tab.is_visible("In tune")
  press_all(tab, composing)
  expect strip(tab) == "Gm/B♭ G/B Am/C Bm C D/A Em/B" and tab.count(css(".peg")) == 4
  press_all(tab, seating)
  expect tab.is_visible("Tune up")
  press_all(tab, finishing)
  expect notes_since(5) == "B♭2?" and tab.is_visible(role(:dialog))
  tab.press("escape")
  expect lit(tab) == "Gm/B♭" and settings(tab) == "7 folk 132"
}

// This starts at the toast, before that goes. Each control has time to show its tooltip.
test "Escape calls off a drag, whichever control has the focus" {
  set_time_limit(8m)
  tab = busy_page()
  at_rest = labels(tab)
  for i in 0..control_count {
    hold_by_finger(tab, (600.0, 200.0), (700.0, 100.0))
    match i {
      0 => tab.focus("Dismiss")
      1 => tab.focus("Shapes")
      else => tab.press("tab")
    }

    wait(400ms)
    expect labels(tab) != at_rest
    tab.press("escape")
    expect labels(tab) == at_rest
    tab.finger_up()
  }

  expect tab.is_focused("Change step 1")
}

test "no shortcut and no control is left out here" {
  set_time_limit(120s)
  tried = "{playing} {composing} {seating} {finishing} escape".replace("ctrl", "mod").words().list()
  listed = keyboard.listed_commands.map(command => command.keys)
  for key in keyboard.pluck_keys + keyboard.chord_keys + listed { expect tried.has(key) }

  tab = busy_page()
  for _ in 1..control_count { tab.press("tab") }
  expect tab.is_focused("Dismiss")
}
