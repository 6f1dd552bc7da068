// What page tests use to read what the page shows and saves.
import json
import test_tabs { BrowserTab, css }
import ../rules/shapes { Shape }
import ../rules/shelf { SavedBoard, SavedSong }

pub fn text_of(tab: BrowserTab, selector: Str) -> Text { tab.texts(css(selector)).join(" ") }
pub fn route(tab: BrowserTab) -> Text { text_of(tab, ".route").replace(" › ", " ") }
pub fn labels(tab: BrowserTab) -> Text { text_of(tab, ".label") }
pub fn keys(tab: BrowserTab) -> Text { text_of(tab, ".key strong") }
pub fn hertz(tab: BrowserTab) -> Text { text_of(tab, ".hertz").replace(" Hz", "") }

// Where a peg is drawn, written as it is in a link.
pub fn place_of(tab: BrowserTab, id: Int) -> Text {
  transform = tab.attribute(css("#peg-{id}"), "transform") else panic("the peg has no place")
  transform.replace("translate(", "").replace(" ", "x").replace(")", "")
}

// The same for every peg, in the order of their numbers.
pub fn places(tab: BrowserTab) -> Text {
  List.filled_by(tab.count(css(".peg")), i => place_of(tab, i + 1)).join("_")
}

pub fn strip(tab: BrowserTab) -> Text { text_of(tab, ".step strong") }
pub fn lit(tab: BrowserTab) -> Text { text_of(tab, ".step[aria-current] strong") }

pub fn beats(tab: BrowserTab) -> Text {
  text_of(tab, ".beats").replace(" beats", "").replace(" beat", "")
}

pub fn settings(tab: BrowserTab) -> Text {
  ["Key", "Pattern", "Tempo"].map(label => tab.value(label)).join(" ")
}

pub fn saved_layouts(tab: BrowserTab) -> List<Text> {
  // Until there's a save, every tab opens on the Shoebox.
  text = tab.stored(:local, "boards") else return [Shape.shoebox.layout_text]
  json.decode<List<SavedBoard>>(text).map(board => board.layout)
}

pub fn saved_scores(tab: BrowserTab) -> List<Text> {
  json.decode<List<SavedSong>>(tab.stored(:local, "songs") else "[]").map(song => song.score)
}

// The Shoebox, which the page first opens on.
pub const first_route = "1 2 3 4 5 6"
pub const first_labels = "C4 B3 G4 E4 G3 C3"

// Its labels after the pad Am.
pub const a_minor = "C4 C4 A4 E4 A3 C3"

// The pads and Tune up share these messages.
pub const falls_short = "That's as close as this shape can get."

pub const out_of_reach =
  "The pegs can't get there. Untangle the band a little, or give it more room."
