import random
import test_tabs { open_tab }
import ./audio/speaker { Speaker }
import ./helpers/acting { choose_shape, copy_link, drag_along, press_all }
import ./helpers/hearing { SilentSpeaker }
import ./helpers/reading { place_of, saved_layouts, saved_scores, strip }
import ./helpers/songs { change_step }
import ./rules/layout
import ./rules/link
import ./rules/score
import ./rules/shapes { Shape }

with test_tabs, Speaker = SilentSpeaker {}

test "a song outlasts another tab's taking it apart and making a new one" {
  set_time_limit(120s)
  first = open_tab("/")
  first.press("k")
  for title in ["Triangle", "Star"] {
    choose_shape(first, title)
    first.press("k")
  }

  was = strip(first)
  expect was == "Cmaj7 Am Dm add 9 11"
  second = open_tab("/")

  // It doesn't matter which of the two made the song.
  (busy, idle) = each((second, first), (first, second))
  for _ in 0..3 { change_step(busy, 1, "Remove") }
  choose_shape(busy, "Harp")
  busy.press("k")

  idle.reload()
  expect strip(idle) == "C6add9/E"
  idle.click("Undo")
  expect strip(idle) == was
}

test "a board outlasts another tab's changing it" {
  set_time_limit(120s)
  first = open_tab("/")
  choose_shape(first, "Star")
  drag_along(first, [(450.5, 97.0), (450.0, 40.0)])
  was = place_of(first, 1)
  second = open_tab("/")

  (busy, idle) = each((second, first), (first, second))
  drag_along(busy, [(450.0, 40.0), (450.0, 200.0)])
  idle.reload()
  expect place_of(idle, 1) == place_of(busy, 1) and place_of(idle, 1) != was
  idle.click("Undo")
  expect place_of(idle, 1) == was
}

// There are few places to go, so the tabs often come to the same board or song by different ways.
type Deed = up | down | triangle | add_step | tempo | follow_link | undo | redo | reload

test "whatever any tab does, what each open tab shows stays saved" {
  set_time_limit(120s)
  tabs = [open_tab("/"), open_tab("/"), open_tab("/")]
  var rng = random.new(each(0..10)), links = tabs.map(tab => copy_link(tab))
  for _ in 0..40 {
    turn = rng.below(3)
    tab = tabs[turn]
    match Deed.all[rng.below(Deed.all.size)] {
      :up => tab.press_in("Peg 7, loose", "shift+up")
      :down => tab.press_in("Peg 7, loose", "shift+down")
      :triangle => tab.visit("/#{Shape.triangle.layout_text}")
      :add_step => tab.press("k")
      :tempo => tab.type("Tempo", "{60 + rng.below(2)}")
      :follow_link => tab.visit(links[rng.below(3)])
      :undo => tab.press("ctrl+z")
      :redo => tab.press("ctrl+shift+z")
      :reload => tab.reload()
    }

    links[turn] = copy_link(tab)
    (layouts, scores) = (saved_layouts(tab), saved_scores(tab))
    for address in links {
      shown = link.read(address[2..]) else panic("the link is damaged")
      expect layouts.has(layout.write(shown.board) else "")
      if shown.song is some(song) { expect scores.has(score.write(song)) }
    }
  }
}

test "two tabs that take turns keep a version each, and not one for every change" {
  set_time_limit(120s)
  first = open_tab("/")
  press_all(first, "a k")
  tabs = [first, open_tab("/")]

  // They may make just the same changes.
  directions = ["shift+up", each("shift+up", "shift+down")]
  for _ in 0..10 {
    for i, tab in tabs {
      tab.press_in("Peg 7, loose", directions[i])
      press_all(tab, "k ctrl+z ctrl+shift+z")
    }
  }

  // The others are the Shoebox, and what both tabs showed when the second was opened.
  expect saved_layouts(first).size <= 4 and saved_scores(first).size <= 3
}
