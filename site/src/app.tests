import test_tabs { css, open_tab }

with test_tabs

test "the page opens on a shoebox that's tuned to C major seventh" {
  tab = open_tab("/")
  expect tab.texts(css(".label")) == ["C4", "B3", "G4", "E4", "G3", "C3"]
  expect tab.texts(css(".symbol, .words")) == ["Cmaj7", "C major seventh"]
  expect tab.texts(css(".route")) == ["1 › 2 › 3 › 4 › 5 › 6"]
  expect tab.count(css(".peg")) == 11 and tab.count(css(".peg.holding")) == 6
}
