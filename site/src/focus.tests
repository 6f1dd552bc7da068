// Tries the shortcuts at every control that Tab reaches.
import test_tabs { BrowserTab, css, open_tab, role, wait }
import ./audio/speaker { Speaker }
import ./helpers/acting { hold_by_finger, press_all }
import ./helpers/hearing { SilentSpeaker, notes_since }
import ./helpers/reading { labels, lit, settings, strip }
import ./state/keyboard

with test_tabs, Speaker = SilentSpeaker {}

const control_count = 33

// This shows every kind of control, and none is disabled. The first has the focus.
fn busy_page() -> BrowserTab {
  tab = open_tab("/#200x200_600x200_600x500-1c143_2c90_3c127")
  tab.set_frame_rate(4)
  press_all(tab, "k a ctrl+z")
  tab.type("Key", "Key of G")
  tab.type("Pattern", "Fingerpicking")
  tab.click("Copy a link")
  tab.focus("Shapes")
  tab
}

// No time passes between these, so Strum, Play and the song each sound only their first note.
const playing = "1 2 3 4 5 6 7 8 9 0 s p u"
const composing = "q k w k e k r k t k y k a a ctrl+z ctrl+z ctrl+shift+z"
const seating = "h"
const finishing = "l ?"

test "every shortcut does its own job once, and changes no setting, whichever control has the focus" {
  set_time_limit(120s)
  tab = busy_page()
  for _ in 0..each(0..control_count) { tab.press("tab") }

  press_all(tab, playing)
  expect notes_since(0) == "B♭2? D3 G3 B♭2? B♭2?" and tab.is_visible("In tune")
  press_all(tab, composing)
  expect strip(tab) == "Gm/B♭ G/B Am/C Bm C D/A Em/B" and tab.count(css(".peg")) == 4
  press_all(tab, seating)
  expect tab.is_visible("Tune up")
  press_all(tab, finishing)
  expect notes_since(5) == "B♭2?" and tab.is_visible(role(:dialog))
  tab.press("escape")
  expect lit(tab) == "Gm/B♭" and settings(tab) == "7 folk 132"
}

// This starts at the toast, before that goes. Each control has time to show its tooltip.
test "Escape calls off a drag, whichever control has the focus" {
  set_time_limit(8m)
  tab = busy_page()
  at_rest = labels(tab)
  for i in 0..control_count {
    hold_by_finger(tab, (600.0, 200.0), (700.0, 100.0))
    match i {
      0 => tab.focus("Dismiss")
      1 => tab.focus("Shapes")
      else => tab.press("tab")
    }

    wait(400ms)
    expect labels(tab) != at_rest
    tab.press("escape")
    expect labels(tab) == at_rest
    tab.finger_up()
  }

  expect tab.is_focused("Change step 1")
}

test "no shortcut and no control is left out here" {
  set_time_limit(120s)
  tried = "{playing} {composing} {seating} {finishing} escape".replace("ctrl", "mod").words().list()
  listed = keyboard.listed_commands.map(command => command.keys)
  for keys in keyboard.pluck_keys + keyboard.chord_keys + listed { expect tried.has(keys) }

  tab = busy_page()
  for _ in 1..control_count { tab.press("tab") }
  expect tab.is_focused("Dismiss")
}
