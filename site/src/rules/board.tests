import ./pulling { grip_on, pinch, pull }
import ./samples { board_of, pair_text, triangle }

test "a peg can't be added on the band, against another peg or off the board" {
  expect triangle().with_peg(each(Point(400.0, 190.0), Point(430.0, 100.0), Point(10.0, 10.0)))
    is none
}

test "only a loose peg comes out, and its number is used again" {
  expect triangle().without_peg(2) is none
  fewer = triangle().without_peg(4) else panic("peg 4 is loose")
  expect fewer.pegs.map(peg => peg.id) == [1, 2, 3, 5]
  more = fewer.with_peg(Point(100.0, 500.0)) else panic("there's room")
  expect more.pegs.last() == Peg { id: 4, center: Point(100.0, 500.0) }
}

test "a board holds twenty pegs" {
  var board = board_of(pair_text)
  for i in 0..18 {
    board = board.with_peg(Point(40.0 + 45.0 * F64(i), 50.0)) else panic("there's room")
  }

  expect board.with_peg(Point(400.0, 500.0)) is none
}

fn span_lengths(board: Board) -> List<Text> {
  board.band.spans().map(span => span.line.length().to_fixed(1))
}

test "the slackest band isn't refused, and nor is a pinch right beside its peg" {
  closest = board_of("300x300_344x300-1c180_2c180")
  expect closest.band.length().to_fixed(0) == "176"
  expect span_lengths(board_of("300x300_344x300-1c259_2a259")) == ["33.9", "33.9"]

  // The fingers stay 17 from a peg's center, and the band leaves it at 14.
  held = pinch(closest, 0, Point(300.0, 286.0)) else panic("it was refused")
  expect span_lengths(held)[0] == "9.6"
}

test "the longest span isn't refused, from a peg in one corner to fingers in the other" {
  expect span_lengths(board_of("30x30_870x570-1c180_2c180")) == ["998.6", "998.6"]
  held =
    pinch(board_of("30x30_30x100-1c180_2c180"), 0, Point(44.0, 65.0)) else panic("it was refused")
  expect span_lengths(pull(held, Point(900.0, 600.0)))[0] == "1040.0"
}
