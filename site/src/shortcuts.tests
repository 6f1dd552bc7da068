// The shortcuts, whichever control the player used last.
import test_tabs { BrowserTab, css, open_tab, role, wait }
import ./audio/speaker { Speaker }
import ./helpers/acting { drag_along, hold_by_finger, press_all }
import ./helpers/hearing { SilentSpeaker, heard, notes_since }
import ./helpers/reading { first_labels, keys, labels, lit, settings, strip }

with test_tabs, Speaker = SilentSpeaker {}

// A key in a select takes a test to Chromium, where each frame is slow.
fn fresh_page() -> BrowserTab {
  tab = open_tab("/")
  tab.set_frame_rate(10)
  tab
}

test "after a key is chosen, the letters tune to its chords and add them to the song" {
  set_time_limit(120s)
  tab = fresh_page()
  tab.type("Key", "Key of G")
  press_all(tab, "q k t k")
  wait(1s)
  expect strip(tab) == "G/B D" and keys(tab) == "D3 F♯3 A3 D4 F♯4 F♯4"
  expect settings(tab) == "7 rippling 132" and tab.is_focused("Key")
}

test "after a pattern is chosen, L and P start and stop it" {
  set_time_limit(120s)
  tab = fresh_page()
  tab.press("k")
  tab.type("Pattern", "Fingerpicking")
  tab.press("l")
  wait(1700ms)
  tab.press("l")
  wait(1s)
  expect notes_since(0) == "C3 G4 G3 E4 C3 C4 G3 B3"
  tab.press("p")
  wait(300ms)
  tab.press("p")
  wait(1s)
  expect notes_since(8) == "C3 G4" and tab.is_focused("Pattern")
}

test "U and A tune up and add a peg, though two patterns begin with those letters" {
  set_time_limit(120s)
  tab = fresh_page()
  drag_along(tab, [(164.0, 487.0), (40.0, 500.0)])
  tab.type("Pattern", "Fingerpicking")
  expect tab.is_visible("Tune up")
  tab.press("u")
  wait(2s)
  expect tab.is_visible("In tune") and settings(tab) == "0 folk 132"
  tab.press("a")
  expect tab.is_visible("Peg 12, loose") and settings(tab) == "0 folk 132"
}

test "the shortcuts work after the Key list is closed with nothing chosen" {
  set_time_limit(120s)
  tab = fresh_page()
  tab.click("Key")
  press_all(tab, "escape 2 k ?")
  expect notes_since(0) == "G3" and tab.is_visible(role(:dialog))
  tab.press("escape")
  expect strip(tab) == "Cmaj7" and settings(tab) == "0 rippling 132"
}

test "the keyboard alone chooses a key and plays in it, and keeps its place" {
  set_time_limit(120s)
  tab = fresh_page()
  tab.press_in("Tune to Am", "tab")
  for _ in 0..7 { tab.press("down") }
  tab.press("q")
  wait(1s)
  expect notes_since(0) == "B2 G3 B3 B3 D4 G4" and settings(tab) == "7 rippling 132"
  tab.press("tab")
  expect tab.is_focused("Sevenths")
}

test "the player plays along after choosing a pattern in the middle of the song" {
  set_time_limit(120s)
  tab = fresh_page()
  press_all(tab, "k l")
  wait(300ms)
  tab.type("Pattern", "Around the band")
  earlier = heard().size
  tab.press("1")
  expect notes_since(earlier) == "C3"
  wait(200ms)
  expect notes_since(earlier) == "C3 G4" and lit(tab) == "Cmaj7"
  tab.press("l")
  expect lit(tab) == ""
  tab.reload()
  expect settings(tab) == "0 circling 132"
}

test "the arrows set the tempo, and a letter leaves it alone" {
  set_time_limit(120s)
  tab = fresh_page()
  tab.press_in("Pattern", "tab")
  press_all(tab, "right q")
  wait(1s)
  expect notes_since(0) == "C3 G3 C4 C4 E4 G4" and settings(tab) == "0 rippling 133"
}

test "Escape calls off a finger's drag, though a step that was lifted earlier has the focus" {
  set_time_limit(120s)
  tab = fresh_page()
  press_all(tab, "k k")
  tab.click(css(".steps > :first-child .sortable-handle"))
  hold_by_finger(tab, (560.0, 220.0), (560.0, 400.0))
  expect labels(tab) != first_labels
  tab.press("escape")
  expect labels(tab) == first_labels
}

test "Escape calls off a pull by the arrows, though a tooltip is showing" {
  set_time_limit(120s)
  tab = fresh_page()
  tab.press_in("Pluck C3", "up")
  tab.hover("Help")
  wait(500ms)
  expect tab.is_visible(role(:tooltip)) and labels(tab) != first_labels
  tab.press("escape")
  expect labels(tab) == first_labels
}

test "if the help is opened during a drag, one Escape closes it and the next calls off the drag" {
  set_time_limit(120s)
  tab = fresh_page()
  hold_by_finger(tab, (560.0, 220.0), (560.0, 400.0))
  tab.press("?")
  expect tab.is_visible(role(:dialog))
  tab.press("escape")
  expect not tab.is_visible(role(:dialog)) and labels(tab) != first_labels
  tab.press("escape")
  expect labels(tab) == first_labels
}
