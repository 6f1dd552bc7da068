// The Seat pegs button, and its key.
import test_tabs { css, open_blank_tab, open_tab, role, wait }
import ./audio/speaker { Speaker }
import ./helpers/acting { choose_shape, copy_link, hold_along, press_all }
import ./helpers/hearing { SilentSpeaker, heard }
import ./helpers/reading {
  first_labels, hertz, keys, labels, lit, places, settings, strip, text_of,
}
import ./rules/seating { cage }

with test_tabs, Speaker = SilentSpeaker {}

const corners = "200x160_680x170_670x400_190x410"
const seated_corners = "195x165_675x165_675x405_195x405"
const around = "1c90_2c90_3c90_4c90"

const seated_shoebox =
  "165x495_105x195_405x75_555x225_765x105_765x525_195x75_255x315_645x375_855x255_345x555"

test "Seat pegs makes an exact octave of a rough rectangle, and strums it though it's flat" {
  tab = open_tab("/#{corners}-{around}")
  earlier = heard().size
  tab.click("Seat pegs")
  wait(1s)
  expect places(tab) == seated_corners and keys(tab) == "C♯3 C♯3 C♯4 C♯4"
  expect hertz(tab) == "135 135 270 270" and heard()[earlier..] == [135, 135, 270, 270]
  expect tab.texts(css(".cents")) == List.filled(4, "47¢ flat") and tab.count(css(".toast")) == 0
}

test "seating is one Undo however often it's pressed, and is saved and shared" {
  tab = open_tab("/#{corners}-{around}")
  tab.click("Seat pegs")
  wait(1s)
  always(() => places(tab) == seated_corners, () => press_all(tab, "h h", pause: 1s))
  tab.click("Undo")
  expect places(tab) == corners and keys(tab) == "C♯3 C♯3 C4 C♯4"
  tab.click("Redo")
  expect places(tab) == seated_corners
  tab.reload()
  expect places(tab) == seated_corners
  expect places(open_tab(copy_link(tab), browser: "friend")) == seated_corners
}

test "H seats the loose pegs too, and Tune up takes pegs out of their holes again" {
  tab = open_tab("/")
  press_all(tab, "h", pause: 1s)
  expect places(tab) == seated_shoebox and hertz(tab) == "133 190 247 260 332 379"
  press_all(tab, "u", pause: 1s)
  expect keys(tab) == "C3 F♯3 B3 C4 E4 F♯4" and tab.count(css(".sour")) == 0
}

test "on a phone the button fits, and a tap gives the same pegs and frequencies" {
  set_time_limit(120s)
  tab = open_blank_tab()
  tab.add_touch_screen()
  tab.resize(390, 800)
  tab.visit("/")
  tab.set_frame_rate(10)
  tab.tap("Seat pegs")
  wait(1s)
  expect places(tab) == seated_shoebox and hertz(tab) == "133 190 247 260 332 379"
  button = tab.bounding_box("Seat pegs")
  expect 0.0 <= button.x and button.x + button.width <= 390.0
  expect not button.overlaps(tab.bounding_box("Tune up"))
  expect not tab.overflows_horizontally(css("html"))
}

test "at 1280 by 800 the page needs no scrolling, and the help has the button and its key" {
  set_time_limit(120s)
  tab = open_tab("/")
  tab.resize(1280, 800)
  tab.set_frame_rate(10)
  for key in ["k", "h"] {
    expect tab.bounding_box(css("html")).height <= 800.0
    press_all(tab, key, pause: 1s)
  }

  expect tab.bounding_box(css("html")).height <= 800.0
  expect not tab.overflows_horizontally(css("html"))
  expect not tab.overflows_horizontally("Seat pegs")
  tab.press("?")
  expect tab.has_text(role(:dialog), "Seat pegs slides each peg")
}

test "a peg takes the nearest hole that has room, and one that's in a hole stays there" {
  (others, seated) = each(
    ("92x520_140x520_870x30_450x300", "105x525_165x525_855x45_435x285"),
    ("91x520_135x525", "75x525_135x525"),
  )

  tab = open_tab("/#{corners}_{others}-{around}")
  press_all(tab, "h", pause: 1s)
  expect places(tab) == "{seated_corners}_{seated}" and tab.count(css(".toast")) == 0
}

test "during a song, it stops the song and seats the lit step's board, and changes no step" {
  set_time_limit(120s)
  tab = open_tab("/")
  tab.set_frame_rate(10)
  tab.press("k")
  choose_shape(tab, "Triangle")
  press_all(tab, "k l", pause: 1s)
  expect lit(tab) == "Cmaj7"
  press_all(tab, "h", pause: 1s)
  expect tab.is_visible("Play song") and places(tab) == seated_shoebox
  expect strip(tab) == "Cmaj7 Am"

  tab.click("Undo")
  expect labels(tab) == first_labels
  tab.click("Undo")
  expect text_of(tab, ".symbol") == "Am"
  tab.click(css(".step strong", text: "Cmaj7"))
  expect keys(tab) == "C3 G3 B3 C4 E4 G4"
}

test "a lit step that's seated already is only opened, and one Undo brings back the player's board" {
  set_time_limit(120s)
  tab = open_tab("/")
  press_all(tab, "h k", pause: 1s)
  choose_shape(tab, "Triangle")
  press_all(tab, "l h", pause: 1s)
  expect tab.is_visible("Play song") and places(tab) == seated_shoebox
  tab.click("Undo")
  expect text_of(tab, ".symbol") == "Am"
}

test "it does nothing during a drag, and leaves the key alone" {
  set_time_limit(120s)
  tab = open_tab("/")
  tab.set_frame_rate(10)
  hold_along(tab, [(270.0, 330.0), (300.0, 340.0)])
  (held, earlier) = (places(tab), heard().size)
  press_all(tab, "h", pause: 1s)
  expect places(tab) == held and heard().size == earlier

  tab.pointer_up()
  tab.type("Key", "Key of G")
  press_all(tab, "h", pause: 1s)
  expect places(tab) == seated_shoebox.replace("255x315", "285x345")
  expect settings(tab) == "7 rippling 132"
}

test "the pads work from the seated board, as they do from one that's made by hand" {
  tab = open_tab("/")
  press_all(tab, "t h", pause: 1s)
  by_hand = open_tab(copy_link(tab), browser: "friend")
  for player in [tab, by_hand] { press_all(player, "w t", pause: 1s) }
  expect places(tab) == places(by_hand)
}

test "in the middle of a slide, it seats the pegs from where they were going" {
  (hasty, patient) = (open_tab("/"), open_tab("/", browser: "friend"))
  press_all(patient, "t h", pause: 1s)
  hasty.press("t")
  wait(100ms)
  press_all(hasty, "h", pause: 1s)
  expect places(hasty) == places(patient) and places(hasty) != seated_shoebox
}

test "the page says so if the band won't stretch to a peg's hole" {
  tab = open_tab("/#105x285_727x285-{List.filled(6, "1c180_2c180").join("_")}")
  press_all(tab, "h", pause: 1s)
  expect places(tab) == "105x285_727x285"
  expect tab.is_visible("Peg 2 can't get to a hole. Give it more room, or slacken the band.")
}

test "the page says which pegs were left, once, and seats the rest" {
  // This is the same cage, 180 to the right.
  second = "585x225_645x255_615x315_555x285_600x270"
  (others, message) = each(
    (cage, "Peg 9 can't get to a hole. Give it more room, or slacken the band."),
    (
      "{cage}_{second}",
      "Pegs 9 and 14 can't get to holes. Give them more room, or slacken the band.",
    ),
  )

  tab = open_tab("/#{corners}_{others}-{around}")
  press_all(tab, "h h", pause: 1s)
  expect places(tab) == "{seated_corners}_{others}"
  expect tab.is_visible(message) and tab.count(css(".toast")) == 1
  tab.click("Undo")
  expect places(tab) == "{corners}_{others}"
}

test "three pegs that were left are all named" {
  others = "{cage}_585x225_645x255_615x315_555x285_600x270_255x225_315x255_285x315_225x285_270x270"
  tab = open_tab("/#{corners}_{others}-{around}")
  press_all(tab, "h", pause: 1s)
  expect places(tab) == "{seated_corners}_{others}" and hertz(tab) == "135 135 270 270"
  expect tab.is_visible(
    "Pegs 9, 14 and 19 can't get to holes. Give them more room, or slacken the band."
  )
}
