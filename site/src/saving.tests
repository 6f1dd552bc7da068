import test_tabs { open_blank_tab, open_tab }
import ./audio/speaker { Speaker }
import ./player { SilentSpeaker, first_labels, labels }

with test_tabs, Speaker = SilentSpeaker {}

const a_minor = "C4 C4 A4 E4 A3 C3"

test "the board outlasts a reload, even in the middle of a slide" {
  tab = open_tab("/")
  tab.click("Tune to Am")
  tab.reload()
  expect labels(tab) == a_minor
}

test "a link opens the same board for a friend, who can undo it to get their own back" {
  tab = open_tab("/")
  tab.click("Tune to Am")
  tab.click("Copy a link")
  (_, some(fragment)) = (tab.copied() else "").cut('#') else panic("no link was copied")

  friend = open_tab("/#{fragment}", browser: "friend")
  expect labels(friend) == a_minor
  friend.click("Undo")
  friend.reload()
  expect labels(friend) == first_labels
}

test "a link whose band runs through a peg isn't opened" {
  tab = open_tab("/#300x300_500x300_400x290-1c180_2c180")
  expect tab.is_visible("That link's board is damaged, so it wasn't opened.")
  expect labels(tab) == first_labels
}

test "a saved board that can't be read gives way to the first one" {
  tab = open_blank_tab()
  tab.store(:local, "board", each("\{", `"300x300-1c360"`))
  tab.visit("/")
  expect labels(tab) == first_labels
}

test "looking at a friend's link and closing the tab doesn't lose the player's own board" {
  tab = open_tab("/")
  tab.click("Tune to Am")
  tab.close()
  open_tab("/#300x300_500x300-1c180_2c180").close()

  later = open_tab("/")
  later.click("Undo")
  expect labels(later) == a_minor
}

test "a change in a tab that was left open doesn't lose what was made in another" {
  (forgotten, tab) = (open_tab("/"), open_tab("/"))
  tab.click("Tune to Am")
  tab.close()
  forgotten.click("Add peg")

  later = open_tab("/")
  later.click("Undo")
  expect labels(later) == a_minor
}
