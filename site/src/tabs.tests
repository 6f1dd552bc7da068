// Several tabs of one browser share the saves, and mustn't lose each other's work.
import random
import test_tabs { BrowserTab, open_tab }
import ./audio/speaker { Speaker }
import ./helpers/acting { choose_shape, copy_link, drag_along, press_all }
import ./helpers/hearing { SilentSpeaker }
import ./helpers/reading { a_minor, labels, place_of, saved_layouts, saved_scores, settings, strip }
import ./helpers/songs { change_step, link_at }
import ./rules/layout
import ./rules/link
import ./rules/score
import ./rules/shapes { Shape }

with test_tabs, Speaker = SilentSpeaker {}

test "a song outlasts another tab's taking it apart and making a new one" {
  set_time_limit(120s)
  first = open_tab("/")
  first.press("k")
  for title in ["Triangle", "Star"] {
    choose_shape(first, title)
    first.press("k")
  }

  was = strip(first)
  expect was == "Cmaj7 Am Dm add 9 11"
  second = open_tab("/")

  // It doesn't matter which of the two made the song.
  (busy, idle) = each((second, first), (first, second))
  for _ in 0..3 { change_step(busy, 1, "Remove") }
  choose_shape(busy, "Harp")
  busy.press("k")

  idle.reload()
  expect strip(idle) == "C6add9/E"
  idle.click("Undo")
  expect strip(idle) == was
}

test "a board outlasts another tab's changing it" {
  set_time_limit(120s)
  first = open_tab("/")
  choose_shape(first, "Star")
  drag_along(first, [(450.5, 97.0), (450.0, 40.0)])
  was = place_of(first, 1)
  second = open_tab("/")

  (busy, idle) = each((second, first), (first, second))
  drag_along(busy, [(450.0, 40.0), (450.0, 200.0)])
  idle.reload()
  expect place_of(idle, 1) == place_of(busy, 1) and place_of(idle, 1) != was
  idle.click("Undo")
  expect place_of(idle, 1) == was
}

test "two tabs that take turns keep a version each, and not one for every change" {
  set_time_limit(120s)
  first = open_tab("/")
  press_all(first, "a k")
  tabs = [first, open_tab("/")]

  // They may make just the same changes.
  directions = ["shift+up", each("shift+up", "shift+down")]
  for _ in 0..10 {
    for i, tab in tabs {
      tab.press_in("Peg 7, loose", directions[i])
      press_all(tab, "k ctrl+z ctrl+shift+z")
    }
  }

  // The others are the Shoebox, and what both tabs showed when the second was opened.
  expect saved_layouts(first).size <= 4 and saved_scores(first).size <= 3
}

test "a change in a tab that was left open doesn't lose what was made in another" {
  (forgotten, tab) = (open_tab("/"), open_tab("/"))
  tab.click("Tune to Am")
  tab.close()
  forgotten.click("Add peg")

  later = open_tab("/")
  later.click("Undo")
  expect labels(later) == a_minor
}

test "a tab that was left open with no song doesn't hide another's by changing its board" {
  (forgotten, tab) = (open_tab("/"), open_tab("/"))
  tab.press("k")
  choose_shape(forgotten, "Star")
  forgotten.type("Tempo", "77")
  later = open_tab("/")
  expect strip(later) == "Cmaj7" and settings(later) == "0 rippling 132"
}

test "a song isn't lost to another tab's, even if that one began just the same" {
  (one, other) = (open_tab("/"), open_tab("/"))
  for tab in [one, other, other] { tab.press("k") }
  later = open_tab("/")
  expect strip(later) == "Cmaj7 Cmaj7"
  later.click("Undo")
  expect strip(later) == "Cmaj7"
}

// Peg 7 is loose on all of these boards.
type Deed =
  | nudge_up
  | nudge_down
  | add_step
  | set_tempo
  | choose_triangle
  | link_to_triangle
  | link_to_pair
  | link_to_new_song
  | link_from_a_tab
  | undo
  | redo
  | reload

// Tabs that take turns at random to do one of these deeds.
data Walk { tabs: List<BrowserTab>, deeds: List<Deed>, rng: random.Rng, turn: Int = 0 }

// Returns the place of the tab whose turn it is, and what that tab is to do.
fn Walk.next_turn(edit self) -> (Int, Deed) {
  @turn += 1
  (@rng.below(@tabs.size), @deeds[@rng.below(@deeds.size)])
}

fn Walk.carry_out(edit self, place: Int, deed: Deed) {
  tab = @tabs[place]
  match deed {
    :nudge_up => tab.press_in("Peg 7, loose", "shift+up")
    :nudge_down => tab.press_in("Peg 7, loose", "shift+down")
    :add_step => tab.press("k")
    :set_tempo => tab.type("Tempo", "{60 + @rng.below(2)}")
    :choose_triangle => choose_shape(tab, "Triangle")
    :link_to_triangle => tab.visit("/#{Shape.triangle.layout_text}")
    :link_to_pair => tab.visit("/#300x300_500x300_50x90_150x90_250x90_350x90_450x90-1c180_2c180")
    :link_to_new_song => tab.visit(link_at(50 + @turn))
    :link_from_a_tab => tab.visit(copy_link(@tabs[@rng.below(@tabs.size)]))
    :undo => tab.press("ctrl+z")
    :redo => tab.press("ctrl+shift+z")
    :reload => tab.reload()
  }
}

// What a tab shows of a board or a song: which one was `opened`, and how that has `changed`.
data Work { opened: Text, changed: Text }

fn board_in(tab: BrowserTab) -> Work { Work { opened: labels(tab), changed: place_of(tab, 7) } }
fn song_in(tab: BrowserTab) -> Work { Work { opened: tab.value("Tempo"), changed: strip(tab) } }

// Expects Undo in a later tab to reach each work as it was left, and those that were `made` before.
fn expect_none_lost(take walk: Walk, turns: Int, work_in: fn(BrowserTab) -> Work, made: [Work]) {
  var left = Set.of(made)
  for _ in 0..turns {
    (place, deed) = walk.next_turn()
    was = work_in(walk.tabs[place])
    walk.carry_out(place, deed)
    now = work_in(walk.tabs[place])
    if now == was { continue }
    if now.opened == was.opened and deed is (:nudge_up | :add_step | :undo | :redo) {
      _ = left.swap_remove(was)
    }

    left.add(now)
  }

  later = open_tab("/")
  var found: List<Work> = [work_in(later)]
  while not later.is_disabled("Undo") {
    later.click("Undo")
    found.push(work_in(later))
  }

  for work in left { expect found.has(work) }
}

test "whatever two tabs do, a later one can get back each board as it was left" {
  set_time_limit(120s)
  walk = Walk {
    tabs: [open_tab("/"), open_tab("/")],
    deeds: [:nudge_up, :link_to_pair, :choose_triangle, :undo, :redo, :reload],
    rng: random.new(each(0..8)),
  }

  expect_none_lost(walk, 25, board_in, [])
}

test "whatever two tabs do, a later one can get back each song as it was left" {
  set_time_limit(120s)
  walk = Walk {
    tabs: [open_tab(link_at(50)), open_tab("/")],
    deeds: [:add_step, :link_to_new_song, :undo, :redo, :reload],
    rng: random.new(each(0..4)),
  }

  expect_none_lost(walk, 20, song_in, [song_in(walk.tabs[0])])
}

// There are few places to go, so the tabs often come to the same board or song by different ways.
test "whatever any tab does, what each open tab shows stays saved" {
  set_time_limit(120s)
  var walk = Walk {
    tabs: [open_tab("/"), open_tab("/"), open_tab("/")],
    deeds: [
      :nudge_up, :nudge_down, :link_to_triangle, :add_step, :set_tempo, :link_from_a_tab, :undo,
      :redo, :reload,
    ],
    rng: random.new(each(0..10)),
  }

  var links = walk.tabs.map(tab => copy_link(tab))
  for _ in 0..40 {
    (place, deed) = walk.next_turn()
    walk.carry_out(place, deed)
    tab = walk.tabs[place]
    links[place] = copy_link(tab)
    (layouts, scores) = (saved_layouts(tab), saved_scores(tab))
    for address in links {
      shown = link.read(address[2..]) else panic("the link is damaged")
      expect layouts.has(layout.write(shown.board) else "")
      if shown.song is some(song) { expect scores.has(score.write(song)) }
    }
  }
}
