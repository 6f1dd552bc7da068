import random
import test_tabs { BrowserTab, css, open_blank_tab, open_tab, wait }
import ./audio/speaker { Speaker }
import ./helpers/acting { choose_shape, copy_link }
import ./helpers/hearing { SilentSpeaker }
import ./helpers/reading { first_labels, keys, labels, place_of, saved_layouts }

with test_tabs, Speaker = SilentSpeaker {}

const a_minor = "C4 C4 A4 E4 A3 C3"

test "the board outlasts a reload, even in the middle of a slide" {
  tab = open_tab("/")
  tab.click("Tune to Am")
  tab.reload()
  expect labels(tab) == a_minor
}

test "a link opens the same board for a friend, who can undo it to get their own back" {
  tab = open_tab("/")
  tab.click("Tune to Am")
  friend = open_tab(copy_link(tab), browser: "friend")
  expect labels(friend) == a_minor
  friend.click("Undo")
  friend.reload()
  expect labels(friend) == first_labels
}

test "a link whose band runs through a peg isn't opened" {
  tab = open_tab("/#300x300_500x300_400x290-1c180_2c180")
  expect tab.is_visible("That link's board is damaged, so it wasn't opened.")
  expect labels(tab) == first_labels
}

test "a saved board that can't be read gives way to the first one" {
  tab = open_blank_tab()
  tab.store(:local, "board", each("\{", `"300x300-1c360"`))
  tab.visit("/")
  expect labels(tab) == first_labels
}

test "a board on the shelf that can't be read is passed over" {
  tab = open_blank_tab()
  tab.store(:local, "boards", `[{"layout":"300x300_500x300-1c180_2c180"},{"layout":"300x"}]`)
  tab.visit("/")
  expect labels(tab) == "E♭3 E♭3" and tab.is_disabled("Undo")
}

test "the one board that an earlier release saved is opened, and outlasts a shape" {
  tab = open_blank_tab()
  tab.store(:local, "board", `"300x300_500x300-1c180_2c180"`)
  tab.visit("/")
  expect labels(tab) == "E♭3 E♭3"
  for deed in [Deed.choose_shape, :reload, :undo] { carry_out(tab, deed) }
  expect labels(tab) == "E♭3 E♭3"
}

test "looking at a friend's link and closing the tab doesn't lose the player's own board" {
  tab = open_tab("/")
  tab.click("Tune to Am")
  tab.close()
  open_tab("/#300x300_500x300-1c180_2c180").close()

  later = open_tab("/")
  later.click("Undo")
  expect labels(later) == a_minor
}

test "a change in a tab that was left open doesn't lose what was made in another" {
  (forgotten, tab) = (open_tab("/"), open_tab("/"))
  tab.click("Tune to Am")
  tab.close()
  forgotten.click("Add peg")

  later = open_tab("/")
  later.click("Undo")
  expect labels(later) == a_minor
}

test "the last fifty boards outlast a reload, and Undo goes back through them" {
  set_time_limit(120s)
  tab = open_tab("/")
  for x in 400..=451 { tab.visit("/#300x300_{x}x300-1c180_2c180") }
  tab.reload()
  expect place_of(tab, 2) == "451x300"
  for _ in 0..49 { tab.click("Undo") }
  expect place_of(tab, 2) == "402x300"
  expect tab.is_disabled("Undo")
}

test "a saved board whose home is damaged opens without a word, and the pads work from it" {
  tab = open_blank_tab()
  triangle = "170.5x470.5_375x122.5_774.5x437-1c124_2c98_3c139"
  tab.store(:local, "boards", `[{"layout":"` + triangle + `","home":"300x","order":1,"tab":7}]`)
  tab.visit("/")
  expect keys(tab) == "A2 C3 E3" and tab.count(css(".toast")) == 0
  tab.click("Tune to F")
  wait(1s)
  expect keys(tab) == "A2 C3 F3"
  expect saved_layouts(tab).size == 2
  tab.click("Undo")
  expect keys(tab) == "A2 C3 E3"
}

// Taking out a peg makes the step's board another one, since its pegs are numbered afresh.
test "changing a step's board replaces the saved board that it came from" {
  tab = open_tab("/")
  tab.press_in("Peg 7, loose", "delete")
  tab.press("k")
  tab.click("Open step 1, Cmaj7")
  tab.press_in("Peg 7, loose", "up")
  expect saved_layouts(tab).size == 2
}

type Deed = nudge | open_link | choose_shape | undo | redo | reload

// Peg 7 is loose on all these boards. So the labels tell which was opened, and its place tells how
// often that has been nudged.
fn board_in(tab: BrowserTab) -> (Text, Text) { (labels(tab), place_of(tab, 7)) }

fn carry_out(tab: BrowserTab, deed: Deed) {
  match deed {
    :nudge => tab.press_in("Peg 7, loose", "shift+up")
    :open_link => tab.visit("/#300x300_500x300_50x90_150x90_250x90_350x90_450x90-1c180_2c180")
    :choose_shape => choose_shape(tab, "Triangle")
    :undo => tab.press("ctrl+z")
    :redo => tab.press("ctrl+shift+z")
    :reload => tab.reload()
  }
}

test "whatever two tabs do, a later one can get back each board as it was left" {
  set_time_limit(120s)
  tabs = [open_tab("/"), open_tab("/")]
  var rng = random.new(each(0..8)), left = Set<(Text, Text)>()
  for _ in 0..25 {
    (tab, deed) = (tabs[rng.below(2)], Deed.all[rng.below(Deed.all.size)])
    was = board_in(tab)
    carry_out(tab, deed)
    now = board_in(tab)
    if now == was { continue }
    if now.0 == was.0 and deed is (:nudge | :undo | :redo) { _ = left.swap_remove(was) }
    left.add(now)
  }

  later = open_tab("/")
  var found: List<(Text, Text)> = [board_in(later)]
  while not later.is_disabled("Undo") {
    later.click("Undo")
    found.push(board_in(later))
  }

  for board in left { expect found.has(board) }
}
