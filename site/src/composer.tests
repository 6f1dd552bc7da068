// What page tests use to make songs, and to read the strip.
import test_tabs { BrowserTab, css, open_tab, wait }
import ./player { text_of }

pub fn strip(tab: BrowserTab) -> Text { text_of(tab, ".step strong") }

pub fn beats(tab: BrowserTab) -> Text {
  List.filled_by(tab.count(css(".step")), i => tab.value("Beats of step {i + 1}")).join(" ")
}

pub fn settings(tab: BrowserTab) -> Text {
  ["Key", "Pattern", "Tempo"].map(label => tab.value(label)).join(" ")
}

pub fn set_beats(tab: BrowserTab, number: Int, count: Int) {
  tab.type("Beats of step {number}", count.with_noun("beat", "beats"))
}

pub fn change_step(tab: BrowserTab, number: Int, item: Str) {
  tab.click("Change step {number}")
  tab.click(item)
}

pub fn choose_shape(tab: BrowserTab, title: Str) {
  tab.click("Shapes")
  tab.click(title)
}

pub fn copy_link(tab: BrowserTab) -> Text {
  tab.click("Copy a link")
  (_, some(fragment)) = (tab.copied() else "").cut('#') else panic("no link was copied")
  "/#{fragment}"
}

// Where each of the first six pegs stands.
pub fn pegs(tab: BrowserTab) -> List<Text?> {
  List.filled_by(6, i => tab.attribute(css("#peg-{i + 1}"), "transform"))
}

// G is added while the pegs are still sliding.
pub fn four_chords(browser: Str = "tab") -> BrowserTab {
  tab = open_tab("/", browser: browser)
  for name in ["C", "G", "Am", "F"] {
    tab.click("Tune to {name}")
    wait(if name == "G" { 100ms } else { 400ms })
    tab.click("Add to song")
  }

  tab.type("Tempo", "120")
  tab
}

// This leaves Harp on the bench.
pub fn three_shapes(browser: Str = "tab") -> BrowserTab {
  tab = open_tab("/", browser: browser)
  for i, (title, count) in [("Shoebox", 2), ("Triangle", 3), ("Star", 1)] {
    choose_shape(tab, title)
    tab.click("Add to song")
    set_beats(tab, i + 1, count)
  }

  choose_shape(tab, "Harp")
  tab
}
