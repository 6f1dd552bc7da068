// The Tune up button, and its key.
import test_tabs { BrowserTab, css, open_tab, wait }
import ./audio/speaker { Speaker }
import ./helpers/acting { drag_along }
import ./helpers/hearing { SilentSpeaker, heard }
import ./helpers/reading { falls_short, keys, labels, out_of_reach, route, text_of }
import ./rules/layout
import ./rules/samples { dragged_shape }
import ./rules/shapes { Shape }

with test_tabs, Speaker = SilentSpeaker {}

const changed =
  "The notes have changed, since the old ones were out of reach. Undo brings them back."

fn after_drag(shape: Shape, peg_id: Int, x: F64, y: F64) -> BrowserTab {
  tab = open_tab("/#{shape.layout_text}")
  tab.set_frame_rate(10)
  from = shape.board().pegs[peg_id - 1].center
  drag_along(tab, [(from.x, from.y), (x, y)])
  tab
}

fn tune_up(tab: BrowserTab) {
  tab.press("u")
  wait(500ms)
}

// How far out the worst key says that it is. This is 0 if they all say "in tune".
fn worst_key(tab: BrowserTab) -> Int {
  tab.texts(css(".sour")).filter_map(text => text.cut_text("¢").0.to_int()).max() else 0
}

fn message(tab: BrowserTab) -> Text {
  expect tab.count(css(".toast")) <= 1
  text_of(tab, ".toast").cut_text(" OK").0
}

const e_suspended = "E3 B3 B3 B3 C♯4 E♭4 E4 F♯4"

test "Tune up brings a sour band to the notes on its labels, and strums them" {
  tab = open_tab("/")
  expect tab.is_disabled("In tune")
  drag_along(tab, [(164.0, 487.0), (40.0, 500.0)])
  expect tab.count(css(".sour")) == 6
  tab.click("Tune up")
  wait(1s)
  expect tab.count(css(".sour")) == 0 and labels(tab) == "C4 C4 A♭4 F4 A♭3 A2"
  expect heard()[heard().size - 6] == 110
}

test "Tune up keeps the keys' notes, though others would be better in tune" {
  (shape, peg_id, x, y, notes) = each(
    (Shape.shoebox, 5, 170.0, 190.0, e_suspended),
    (Shape.triangle, 4, 460.0, 470.0, "D3 G♯3 B♭3 B3 B3"),
  )

  tab = after_drag(shape, peg_id, x, y)
  expect keys(tab) == notes
  tab.click("Tune up")
  wait(500ms)
  expect keys(tab) == notes and worst_key(tab) == 0 and message(tab) == ""
}

test "U changes no note of a band that's in tune" {
  tab = open_tab(
    "/#171x483_116.8x192.9_409x81.3_561.5x220.9_168.5x190.2_760.5x509.9"
      + "-1c77_2c80_3c183_5a157_4a184_5c184_4c51_6c127"
  )
  tune_up(tab)
  expect keys(tab) == e_suspended and worst_key(tab) == 0 and message(tab) == ""
}

test "notes that can't be quite in tune are kept however often U is pressed" {
  tab = after_drag(:star, 4, 330.0, 280.0)
  for _ in 0..3 {
    tune_up(tab)
    expect keys(tab) == "D3 A♭3 F4 F4 G4 G4 B♭4" and worst_key(tab) <= 30
    expect message(tab) == if worst_key(tab) > 5 { falls_short } else { "" }
  }
}

test "when the notes are out of reach, Tune up says that it has changed them, and Undo undoes it" {
  tab = after_drag(:star, 4, 270.0, 190.0)
  tune_up(tab)
  others = keys(tab)
  expect message(tab).starts_with(changed)
  tune_up(tab)
  expect keys(tab) == others
  tab.click("Undo")
  expect keys(tab) == "E♭3 F3 D♭4 D♭4 G4 A♭4 F5"
}

fn notes_and_route(tab: BrowserTab) -> (Text, Text) { (keys(tab), route(tab)) }

test "on any board, Tune up says just what it has done, and a second press does no more" {
  set_time_limit(120s)
  seed = u16(each(0..30))
  tab = open_tab("/#{layout.write(dragged_shape(seed, 6 - Int(seed) % 6)) else ""}")
  tab.set_frame_rate(10)
  (was, was_out) = (notes_and_route(tab), worst_key(tab))
  tune_up(tab)
  (now, out) = (notes_and_route(tab), worst_key(tab))
  if was_out <= 30 { expect now == was and out <= was_out }
  if out > 30 {
    expect now == was and message(tab) == out_of_reach
    return
  }

  expect message(tab)
    == "{if now != was { changed } else { "" }} {if out > 5 { falls_short } else { "" }}".trim()
  tune_up(tab)
  expect notes_and_route(tab) == now and worst_key(tab) == out
  if now != was {
    tab.click("Undo")
    expect notes_and_route(tab) == was
  }
}

test "when it changes the notes and still falls short, one message says both" {
  tab = open_tab(
    "/#450.5x97_620x508_165x239.5_442x507_326.5x473_130x450_790x440_230x90_690x80"
      + "-1c167_4a104_2c189_4c44_3c180_4c152_5c92"
  )
  tune_up(tab)
  expect keys(tab) == "F♯3 F♯3 G3 G3 A♭4 A♭4 E♭5" and worst_key(tab) == 8
  expect message(tab) == "{changed} {falls_short}"
  tab.click("Undo")
  expect keys(tab) == "G3 A♭3 A♭3 A♭3 A4 B♭4 E5"
}
