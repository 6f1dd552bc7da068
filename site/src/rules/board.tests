import ./pulling { grip_on, pinch, pull }
import ./recoil { let_go }
import ./samples { board_of, pair_text, triangle, visits }
import ./sliding { slide_peg }

test "a peg can't be added on the band, against another peg or off the board" {
  expect triangle().with_peg(each(Point(400.0, 190.0), Point(430.0, 100.0), Point(10.0, 10.0)))
    is none
}

test "only a loose peg comes out, and its number is used again" {
  expect triangle().without_peg(2) is none
  fewer = triangle().without_peg(4) else panic("peg 4 is loose")
  expect fewer.pegs.map(peg => peg.id) == [1, 2, 3, 5]
  more = fewer.with_peg(Point(100.0, 500.0)) else panic("there's room")
  expect more.pegs.last() == Peg { id: 4, center: Point(100.0, 500.0) }
}

test "a board holds twenty pegs" {
  var board = board_of(pair_text)
  for i in 0..18 {
    board = board.with_peg(Point(40.0 + 45.0 * F64(i), 50.0)) else panic("there's room")
  }

  expect board.with_peg(Point(400.0, 500.0)) is none
}

fn span_lengths(board: Board) -> List<Text> {
  board.band.spans().map(span => span.line.length().to_fixed(1))
}

test "the slackest band isn't refused, and nor is a pinch right beside its peg" {
  closest = board_of("300x300_344x300-1c180_2c180")
  expect closest.band.length().to_fixed(0) == "176"
  expect span_lengths(board_of("300x300_344x300-1c259_2a259")) == ["33.9", "33.9"]

  // The fingers stay 17 from a peg's center, and the band leaves it at 14.
  held = pinch(closest, 0, Point(300.0, 286.0)) else panic("it was refused")
  expect span_lengths(held)[0] == "9.6"
}

test "the longest span isn't refused, from a peg in one corner to fingers in the other" {
  expect span_lengths(board_of("30x30_870x570-1c180_2c180")) == ["998.6", "998.6"]
  held =
    pinch(board_of("30x30_30x100-1c180_2c180"), 0, Point(44.0, 65.0)) else panic("it was refused")
  expect span_lengths(pull(held, Point(900.0, 600.0)))[0] == "1040.0"
}

// Pegs 1 and 2 are four steps apart, and peg 4 is a whole number of those steps along.
data Row {
  across: Int where 60 <= it <= 180,
  down: Int where -20 <= it <= 70,
  steps_along: Int where 1 <= it <= 3,
}

type Way = pluck | loose_peg | end_peg | link

test "a peg that's exactly in line never holds the band, at any slope and however it got there" (
  row: Row,
  way: Way,
) {
  (first, step) = (Point(105.0, 135.0), Point(F64(row.across), F64(row.down)))
  (middle, far) = (first + step * F64(row.steps_along), first + step * 4.0)
  pegs = "105x135_{far.x}x{far.y}_105x555_{middle.x}x{middle.y}"
  start = board_of("{pegs}-1c120_2c120_3c120")

  // Each of these has the band bend around peg 4 on the way.
  inward = step.unit().turned() * 30.0
  end = match way {
    :pluck => {
      place = middle + step * 0.5
      held = pull(pinch(start, 0, place) else panic("it can't be pinched"), place + inward * 0.5)
      expect held.band.touches(4)
      (let_go(held) else panic("it didn't come to rest")).end()
    }
    :loose_peg => slide_peg(slide_peg(start, 4, middle - inward), 4, middle)
    :end_peg => slide_peg(slide_peg(start, 2, far + inward), 2, far)
    :link => board_of("{pegs}-1c120_4c0_2c120_3c120")
  }

  expect end.pegs == start.pegs and visits(end) == [1, 2, 3]
}
