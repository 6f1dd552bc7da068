// Pegs that are exactly in line with a span.
import test_tabs { BrowserTab, css, open_blank_tab, open_tab, wait }
import ./audio/speaker { Speaker }
import ./helpers/acting { choose_shape, drag_along }
import ./helpers/hearing { SilentSpeaker }
import ./helpers/reading { hertz, keys, route }

with test_tabs, Speaker = SilentSpeaker {}

// Peg 4 is exactly in line between pegs 1 and 2.
const in_line = "105x105_285x195_105x555_165x135"

fn expect_three_spans(tab: BrowserTab) {
  expect route(tab) == "1 2 3" and hertz(tab) == "122 136 272"
}

test "a peg that's exactly in line holds the band neither after a pluck nor after a nudge" {
  tab = open_blank_tab()
  tab.store(:local, "board", "\"{in_line}-1c117_2c90_3c153\"")
  tab.visit("/")
  drag_along(tab, [(230.0, 152.0), (230.0, 187.0)])
  expect_three_spans(tab)
  expect tab.is_disabled("Undo")

  tab.press_in(css("#peg-4"), "up")
  expect route(tab) == "1 4 2 3"
  tab.press("down")
  expect_three_spans(tab)
}

test "a pluck doesn't split a span that Seat pegs has left in line with a loose peg" {
  tab = open_tab("/")
  tab.set_frame_rate(10)
  choose_shape(tab, "Bow tie")
  drag_along(tab, [(232.0, 434.5), (45.0, 525.0)])
  tab.press("h")
  wait(1s)
  expect keys(tab) == "A2 B2 G♯3 C5 D5"
  drag_along(tab, [(65.0, 420.0), (95.0, 430.0)])
  expect keys(tab) == "A2 B2 G♯3 C5 D5"
}

test "a board, a song or a link that was saved with such a peg holding the band opens without it" {
  held = "{in_line}-1c117_4c0_2c90_3c153"
  tab = open_blank_tab()
  match each("board", "song", "link") {
    "board" => {
      tab.store(:local, "boards", `[{"layout":"` + held + `","home":"` + held + `"}]`)
      tab.visit("/")
    }
    "song" => {
      tab.store(:local, "songs", `[{"order":1,"score":"0_folk_60/3~` + held + `"}]`)
      tab.visit("/")
      tab.click(css(".step strong"))
    }
    else => tab.visit("/#{held}")
  }

  expect_three_spans(tab)
}
