// What page tests use to make songs and play them.
import test_tabs { BrowserTab, css, open_tab, role, wait }
import ../rules/link
import ../rules/shapes { Shape }
import ../rules/song { Settings, Song, Tempo }
import ./acting { choose_shape }
import ./hearing { heard }

// Returns how many notes had been heard before.
pub fn play_song(tab: BrowserTab) -> Int {
  earlier = heard().size
  tab.click("Play song")
  earlier
}

pub fn set_beats(tab: BrowserTab, number: Int, count: Int) {
  tab.click(css(".steps > :nth-child({number}) .beats"))
  tab.click(role(:menuitemradio, count.with_noun("beat", "beats")))
}

pub fn change_step(tab: BrowserTab, number: Int, item: Str) {
  tab.click("Change step {number}")
  tab.click(item)
}

pub const whole_round = "C3 G3 C4 C4 E4 G4 E4 C4 B2 G3 B3 B3 D4 G4 D4 B3"
  + " C3 A3 C4 C4 E4 A4 E4 C4 C3 F3 A3 C4 F4 F4 F4 C4"

// This is the song that plays `whole_round`. G is added while the pegs are still sliding.
pub fn four_chords(browser: Str = "tab") -> BrowserTab {
  tab = open_tab("/", browser: browser)
  tab.set_frame_rate(20)
  for name in ["C", "G", "Am", "F"] {
    tab.click("Tune to {name}")
    wait(if name == "G" { 150ms } else { 400ms })
    tab.click("Add to song")
  }

  tab.type("Tempo", "120")
  tab
}

// This leaves Harp on the bench.
pub fn three_shapes(browser: Str = "tab") -> BrowserTab {
  tab = open_tab("/", browser: browser)
  for i, (title, count) in [("Shoebox", 2), ("Triangle", 3), ("Star", 1)] {
    choose_shape(tab, title)
    tab.click("Add to song")
    set_beats(tab, i + 1, count)
  }

  choose_shape(tab, "Harp")
  tab
}

// A link to a song of one step, which can be told from others by its tempo.
pub fn link_at(tempo: Tempo) -> Text {
  var song = Song(settings: Settings { tempo })
  expect song.add(Shape.shoebox.board())
  "/#{link.write(Shape.shoebox.board(), song) else ""}"
}
