// Plucking, dragging and pulling, by the mouse or a finger.
//
// On the first board, the lowest span runs along the bottom, from peg 6 to peg 1. Peg 11 stands
// just below it, at (340, 555), and peg 4 dents the top of the band, at (560, 220).
import test_tabs { css, open_tab, wait }
import ./audio/speaker { Speaker }
import ./helpers/acting { drag_along, hold_along, press_all }
import ./helpers/hearing { SilentSpeaker, heard }
import ./helpers/reading { first_labels, first_route, keys, labels, place_of, route, text_of }

with test_tabs, Speaker = SilentSpeaker {}

test "a span sounds once when it's tapped, and once when it's pulled and let go" {
  tab = open_tab("/")
  drag_along(tab, [(600.0, 518.0)])
  expect heard() == [131]
  hold_along(tab, [(600.0, 518.0), (600.0, 470.0)])
  expect heard() == [131] and route(tab) == "1 2 3 4 5 6 you"
  tab.pointer_up()
  expect heard() == [131, 131] and labels(tab) == first_labels
}

test "a swipe plucks each span that it crosses, and only while it's pressed" {
  tab = open_tab("/")
  drag_along(tab, [(50.0, 420.0), (450.0, 420.0), (860.0, 420.0)])
  tab.point_at(css("#board"), 450.0, 420.0)
  expect heard() == [262, 196]
}

test "pulling a peg lowers the two spans beside it and raises all the others" {
  tab = open_tab("/")
  drag_along(tab, [(164.0, 487.0), (40.0, 500.0)])

  // The band grows from 2202 to 2342, which raises it by 57 cents.
  expect labels(tab) == "C4 C4 A♭4 F4 A♭3 A2"
  expect tab.texts(css(".key .hertz"))
    == ["112 Hz", "203 Hz", "255 Hz", "257 Hz", "341 Hz", "404 Hz"]
  expect tab.texts(css(".key .cents"))[1] == "43¢ flat"
  :retune(frequencies) = Speaker.send.calls.last()?.args.command else panic("nothing was retuned")
  expect frequencies.values().map(hertz => hertz.round()).sorted()
    == [112.0, 203.0, 255.0, 257.0, 341.0, 404.0]
}

test "a peg splits the span that it's pushed into, and slips free when it backs out" {
  tab = open_tab("/")
  hold_along(tab, [(340.0, 555.0), (340.0, 440.0)])
  expect route(tab) == "1 2 3 4 5 6 11" and tab.count(css(".key")) == 7
  tab.point_at(css("#board"), 340.0, 550.0)
  expect route(tab) == first_route and labels(tab) == first_labels
}

test "the band hooks on the peg that it's dropped on" {
  tab = open_tab("/")
  hold_along(tab, [(785.0, 300.0), (846.0, 256.0)])
  expect text_of(tab, ".hint") == "Let go to hook the band on peg 10."
  tab.pointer_up()
  expect route(tab) == "1 2 3 4 5 10 6" and heard().size == 2
}

test "one pull can lace the band over two pegs" {
  tab = open_tab("/")
  drag_along(tab, [(784.0, 398.0), (650.0, 380.0), (270.0, 330.0), (220.0, 323.0)])
  expect route(tab) == "1 2 3 4 5 4 8 6"
}

test "a touch that's interrupted leaves the board as it was" {
  tab = open_tab("/")
  (x, y) = each((560.0, 220.0), (600.0, 518.0))
  tab.finger_down(css("#board"), x, y)
  tab.finger_move(css("#board"), 500.0, 400.0)
  expect labels(tab) != first_labels
  tab.cancel_touch()
  expect labels(tab) == first_labels
}

test "while one finger holds a peg, a second strums and can't take another" {
  tab = open_tab("/")
  tab.finger_down(css("#board"), 560.0, 220.0)
  tab.finger_down(css("#board"), 340.0, 555.0, finger: 2)
  tab.finger_move(css("#board"), 340.0, 440.0, finger: 2)
  tab.finger_up(finger: 2)
  expect heard() == [131] and route(tab) == first_route
  tab.finger_move(css("#board"), 560.0, 40.0)
  tab.finger_up()
  expect route(tab) == "1 2 3 5 6"
}

test "on a phone the box stands on end, fits the screen and still follows the pointer" {
  tab = open_tab("/")
  tab.resize(360, 740)
  expect tab.attribute(css("#board"), "viewBox") == "0 0 600 900"
  expect not tab.overflows_horizontally(css("html"))
  drag_along(tab, [(555.0, 340.0), (440.0, 340.0)])
  expect route(tab) == "1 2 3 4 5 6 11"
}

test "a pull that would leave the band on one peg is undone" {
  tab = open_tab("/#300x300_500x300-1c180_2c180")
  drag_along(tab, [(450.0, 286.0), (560.0, 240.0), (560.0, 300.0), (400.0, 300.0)])
  expect tab.is_visible("The band needs two pegs to hold it, so that pull was undone.")
  expect route(tab) == "1 2"
}

test "the band can be grabbed again while it's still springing back" {
  tab = open_tab("/")
  hold_along(tab, [(600.0, 518.0), (600.0, 590.0), (40.0, 590.0)])
  tab.pointer_up()
  wait(50ms)
  expect route(tab).contains("you")
  drag_along(tab, [(785.0, 300.0), (846.0, 256.0)])
  expect route(tab) == "1 2 3 4 5 10 6"
}

test "a dragged peg's span sounds as it reaches a new note" {
  tab = open_tab("/")
  hold_along(tab, [(164.0, 487.0), (40.0, 500.0)])
  expect heard() == [112]
}

test "a span that lies on top of another sounds when it's pulled and let go" {
  tab = open_tab("/#300x300_500x300-1c180_2c180_1c180_2c180")
  drag_along(tab, [(400.0, 286.0), (400.0, 240.0)])
  expect heard() == [250]
}

test "a band that snaps onto a peg sounds, though both its strands were touching that peg" {
  tab = open_tab("/#350x500_450x500_400x100-1c180_2c180")
  hold_along(tab, [(400.0, 486.0), (400.0, 20.0)])
  expect route(tab) == "1 3 you 3 2"
  earlier = heard().size
  tab.pointer_up()
  wait(500ms)
  expect heard()[earlier..] == [125, 125]
}

test "while a peg is held, U and A do nothing, and a link waits until it's let go" {
  tab = open_tab("/")
  dragged = "A2 A♭3 C4 C4 F4 A♭4"
  hold_along(tab, [(164.0, 487.0), (40.0, 500.0)])
  press_all(tab, "u a")
  tab.visit("/#300x300_500x300-1c180_2c180")
  wait(500ms)
  expect tab.count(css(".peg")) == 11 and keys(tab) == dragged and tab.count(css(".sour")) == 6

  tab.pointer_up()
  expect keys(tab) == "E♭3 E♭3"
  tab.click("Undo")
  expect keys(tab) == dragged
  tab.click("Undo")
  expect labels(tab) == first_labels and tab.is_disabled("Undo")
}

test "the hint says what the peg that's held can do" {
  (x, y, hint) = each(
    (270.0, 330.0, "Push this peg into the band to split a span in two."),
    (560.0, 220.0, "The band slips off this peg when it stops bending around it."),
  )

  tab = open_tab("/")
  hold_along(tab, [(x, y)])
  expect text_of(tab, ".hint") == hint
}

test "a peg stays put if the band won't stretch any further, and the hint says so" {
  tab = open_tab("/#105x285_727x285-{List.filled(6, "1c180_2c180").join("_")}")
  hold_along(tab, [(727.0, 285.0), (850.0, 285.0)])
  expect place_of(tab, 2) == "727x285"
  expect text_of(tab, ".hint") == "The band won't stretch any further."
}
