import math { pi, tau }
import ./band { Post }
import ./geometry { Point }

const left = Peg { id: 1, center: Point(100.0, 100.0) }
const right = Peg { id: 2, center: Point(400.0, 100.0) }

fn around_two_pegs() -> Band {
  Band.through([Contact.on(left, :clockwise, pi), Contact.on(right, :clockwise, pi)])
    else panic("two contacts make a band")
}

fn posts(band: Band) -> List<Post> { band.contacts.map(contact => contact.post) }

expect Band.through([Contact.on(left, :clockwise)]) is none
expect around_two_pegs().length().is_near(600.0 + tau * 14.0, 1e-9)

test "a peg that presses on a span splits it, and the span joins again when the peg backs off" {
  var band = around_two_pegs()
  pressing = Peg { id: 3, center: Point(250.0, 73.0) }
  settle(edit band, [left, right, pressing])
  expect posts(band) == [:peg(1), :peg(3), :peg(2)]
  expect band.contacts[1].turn == :counterclockwise
  expect band.contacts[1].bend.is_near(2.0 / 150.0, 1e-4)

  backed_off = Peg { id: 3, center: Point(250.0, 71.9) }
  band.follow(:peg(3), backed_off.center, wrap_radius)
  settle(edit band, [left, right, backed_off])
  expect posts(band) == [:peg(1), :peg(2)]
}

test "a peg that only brushes a span isn't caught" {
  var band = around_two_pegs()
  settle(edit band, [left, right, Peg { id: 3, center: Point(250.0, 100.0) }])
  expect posts(band) == [:peg(1), :peg(2)]
}
