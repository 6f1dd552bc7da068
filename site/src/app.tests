// The page as a whole: its first screen, its layout and its help.
import test_tabs { css, open_tab, role }
import ./helpers/acting { choose_shape, press_all }
import ./helpers/reading { hertz, keys }

with test_tabs

test "the page opens on a shoebox that's tuned to C major seventh" {
  tab = open_tab("/")
  expect tab.texts(css(".label")) == ["C4", "B3", "G4", "E4", "G3", "C3"]
  expect tab.texts(css(".symbol, .words")) == ["Cmaj7", "C major seventh"]
  expect tab.texts(css(".route")) == ["1 › 2 › 3 › 4 › 5 › 6"]
  expect tab.count(css(".peg")) == 11 and tab.count(css(".peg.holding")) == 6
}

// The band is 2202 long, of the 8000 that it can take, and its spans are 604, 404, 320, 302, 240
// and 202.
test "the gauge and the keys' bars are drawn from the band's real lengths" {
  tab = open_tab("/")
  expect tab.texts(css(".stretch")) == ["13.8× stretch"]
  gauge = tab.bounding_box(css(".gauge span")).width / tab.bounding_box(css(".gauge")).width
  expect gauge.is_near(0.275, 0.002)
  bars = tab.bounding_boxes(css(".bar"))
  expect bars.map(bar => (100.0 * bar.width / bars[0].width).round())
    == [100.0, 67.0, 53.0, 50.0, 40.0, 33.0]
}

test "on a phone, the chord is named clear of the board, and both are in view" {
  tab = open_tab("/")
  tab.resize(390, 800)
  choose_shape(tab, "Harp")
  expect tab.texts(css(".nameplate")) == ["C6add9/E"]
  (name, box) = (tab.bounding_box(css(".nameplate")), tab.bounding_box(css(".box")))
  expect 0.0 <= name.y and name.y + name.height < box.y and box.y + box.height <= 800.0
}

test "on any screen, the whole board fits together with a name that it can't cover" {
  tab = open_tab("/")
  (width, height) = each((320, 480), (600, 800), (667, 375), (860, 390), (861, 430), (768, 1024))
  tab.resize(width, height)
  name = tab.bounding_box(css(if width <= 860 { ".nameplate" } else { ".symbol" }))
  box = tab.bounding_box(css(".box"))
  expect not name.overlaps(box) and box.y + box.height - min(name.y, box.y) <= F64(height)
  expect not tab.overflows_horizontally(css("html"))
}

test "nothing that's pressed at random breaks the page" {
  set_time_limit(120s)
  tab = open_tab("/")
  tab.run_random_steps(60)
  expect tab.count(css(".key")) >= 2
}

test "the help opens and closes" {
  tab = open_tab("/")
  tab.click("Help")
  expect tab.has_text(role(:dialog), "Call off a drag")
  expect tab.has_text(role(:dialog), "Play or stop the song")
  tab.click("Close")
  expect not tab.is_visible(role(:dialog))
}

test "the example in README.md gives the notes that it says" {
  tab = open_tab("/#200x160_680x170_670x400_190x410-1c90_2c90_3c90_4c90")
  expect keys(tab) == "C♯3 C♯3 C4 C♯4"
  press_all(tab, "h", pause: 1s)
  expect keys(tab) == "C♯3 C♯3 C♯4 C♯4" and hertz(tab) == "135 135 270 270"
  expect tab.texts(css(".cents")) == List.filled(4, "47¢ flat")
  press_all(tab, "u", pause: 1s)
  expect keys(tab) == "C♯3 C♯3 C♯4 C♯4" and tab.is_visible("In tune")
  press_all(tab, "y", pause: 1s)
  expect keys(tab) == "A2 C3 C4 E4"
}
