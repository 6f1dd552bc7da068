import test_tabs { BrowserTab, css, open_tab }
import ./audio/speaker { Speaker }
import ./player { SilentSpeaker, text_of }

with test_tabs, Speaker = SilentSpeaker {}

fn triangle_in(key: Str) -> BrowserTab {
  tab = open_tab("/")
  for label in ["Shapes", "Triangle"] { tab.click(label) }
  tab.type("Key", "Key of {key}")
  tab
}

test "the keys have the names that musicians give them" {
  expect open_tab("/").texts(css("[aria-label=Key] option"))
    == "C D♭ D E♭ E F F♯ G A♭ A B♭ B".words().map(key => "Key of {key}")
}

test "the pads are spelled by the key's scale" {
  (key, pads) =
    each(("E", "E F♯m G♯m A B C♯m"), ("D♭", "D♭ E♭m Fm G♭ A♭ B♭m"), ("F♯", "F♯ G♯m A♯m B C♯ D♯m"))

  expect text_of(triangle_in(key), ".pad strong") == pads
}

test "a message spells a chord as its pad does" {
  tab = triangle_in("E")
  for label in ["Sevenths", "Tune to G♯m7"] { tab.click(label) }
  expect tab.is_visible("G♯m7 needs 4 spans. Hook the band on another peg.")
}
