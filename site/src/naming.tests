// How notes, chords and keys are spelled on the page.
import test_tabs { BrowserTab, css, open_tab, wait }
import ./audio/speaker { Speaker }
import ./helpers/acting { choose_shape }
import ./helpers/hearing { SilentSpeaker }
import ./helpers/reading { hertz, keys, text_of }

with test_tabs, Speaker = SilentSpeaker {}

fn triangle_in(key: Str) -> BrowserTab {
  tab = open_tab("/")
  tab.resize(390, 800)
  choose_shape(tab, "Triangle")
  tab.type("Key", "Key of {key}")
  tab
}

test "the keys have the names that musicians give them" {
  expect open_tab("/").texts(css("[aria-label=Key] option"))
    == "C D♭ D E♭ E F F♯ G A♭ A B♭ B".words().map(key => "Key of {key}")
}

test "the pads are spelled by the key's scale" {
  (key, pads) =
    each(("E", "E F♯m G♯m A B C♯m"), ("D♭", "D♭ E♭m Fm G♭ A♭ B♭m"), ("F♯", "F♯ G♯m A♯m B C♯ D♯m"))

  expect text_of(triangle_in(key), ".pad strong") == pads
}

test "a message spells a chord as its pad does" {
  tab = triangle_in("E")
  for label in ["Sevenths", "Tune to G♯m7"] { tab.click(label) }
  expect tab.is_visible("G♯m7 needs 4 spans. Hook the band on another peg.")
}

// Checks everywhere that the band's notes and its chord are named.
fn expect_named(tab: BrowserTab, symbol: Str, words: Str, notes: Str) {
  expect text_of(tab, ".symbol") == symbol and text_of(tab, ".in-hole").trim() == symbol
  expect text_of(tab, ".nameplate") == symbol
  expect text_of(tab, ".words") == words and keys(tab) == notes
  expect tab.texts(css(".label")).sorted() == tab.texts(css(".key strong")).sorted()
  for note in notes.words() { expect tab.is_visible("Pluck {note}") }
}

fn press_pad(tab: BrowserTab, name: Str) {
  tab.click("Tune to {name}")
  wait(1s)
}

test "E major has a G♯, in its own key or another" {
  tab = triangle_in("E")
  press_pad(tab, "E")
  expect_named(tab, "E/G♯", "E major over G♯", "G♯2 B2 E3")
  tab.type("Key", "Key of C")
  expect_named(tab, "E/G♯", "E major over G♯", "G♯2 B2 E3")
}

test "choosing a key respells the band at once, and moves no peg" {
  tab = triangle_in("F♯")
  press_pad(tab, "C♯")
  expect_named(tab, "C♯/G♯", "C♯ major over G♯", "G♯2 C♯3 E♯3")
  wait(3s)
  was = (hertz(tab), tab.attribute(css(".rubber"), "d"))
  tab.type("Key", "Key of C")
  expect_named(tab, "D♭/A♭", "D♭ major over A♭", "A♭2 D♭3 F3")
  wait(1s)
  expect (hertz(tab), tab.attribute(css(".rubber"), "d")) == was
}

test "G♯m keeps its name outside its key, since A♭m would need three flats" {
  tab = triangle_in("E")
  press_pad(tab, "G♯m")
  tab.type("Key", "Key of C")
  expect_named(tab, "G♯m", "G♯ minor", "G♯2 B2 D♯3")
}
