import ./samples { board_of, pair_text, triangle }

test "a peg can't be added on the band, against another peg or off the board" {
  expect triangle().with_peg(each(Point(400.0, 190.0), Point(430.0, 100.0), Point(10.0, 10.0)))
    is none
}

test "only a loose peg comes out, and its number is used again" {
  expect triangle().without_peg(2) is none
  fewer = triangle().without_peg(4) else panic("peg 4 is loose")
  expect fewer.pegs.map(peg => peg.id) == [1, 2, 3, 5]
  more = fewer.with_peg(Point(100.0, 500.0)) else panic("there's room")
  expect more.pegs.last() == Peg { id: 4, center: Point(100.0, 500.0) }
}

test "a board holds twenty pegs" {
  var board = board_of(pair_text)
  for i in 0..18 {
    board = board.with_peg(Point(40.0 + 45.0 * F64(i), 50.0)) else panic("there's room")
  }

  expect board.with_peg(Point(400.0, 500.0)) is none
}
