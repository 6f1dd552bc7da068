import ./crossings { expect_no_jumps }
import ./layout
import ./pitch
import ./samples { board_of, visits }
import ./shapes { Shape }

// Returns the last board, after checking each step on the way there.
fn seated(start: Board) -> Board {
  boards = seat(start)
  expect boards[0] == start
  expect_no_jumps(boards)
  for peg in start.pegs.filter(it => is_hole(it.center)) {
    expect boards.all(board => board.pegs.has(peg))
  }

  end = copy boards[boards.size - 1]
  expect board_of(layout.write(end) else "").band.length() == end.band.length()
  end
}

fn places(pegs: [Peg]) -> Text { pegs.map(peg => "{peg.center.x}x{peg.center.y}").join("_") }

const corners = "200x160_680x170_670x400_190x410"
const around = "1c90_2c90_3c90_4c90"

test "a rectangle that's twice as wide as it's tall is an exact octave" {
  board = seated(board_of("{corners}-{around}"))
  expect places(board.pegs) == "195x165_675x165_675x405_195x405"
  [top, right, bottom, left] = pitch.frequencies(board.band) else panic("it has four spans")
  expect top == bottom and left == right and left == 2.0 * top
}

test "a peg that's in a hole keeps it, even from one with a lower number" {
  board = seated(board_of("{corners}_91x520_135x525-{around}"))
  expect places(board.pegs[4..]) == "75x525_135x525"
}

test "every shape can be seated, and seating it again moves nothing" {
  board = seated(each(Shape.all).board())
  expect unseated(board) == [] and seat(board) == [board]
}

test "the band slips off a peg that's seated clear of it, and catches on one that's seated in it" {
  expect visits(seated(board_of("200x170_440x152_680x170_440x400-1c130_2c9_3c130_4c88")))
    == [1, 3, 4]
  expect visits(seated(board_of("195x165_675x225_435x405_405x155-1c142_2c136_3c82")))
    == [1, -4, 2, 3]
}

// Pegs 5 to 8 are in holes, and no gap between them is wide enough for peg 9.
pub const cage = "405x225_465x255_435x315_375x285_420x270"

test "a peg that's shut in is left where it was, and its hole goes to the next that wants it" {
  board = seated(board_of("{corners}_{cage}_350x230-{around}"))
  expect unseated(board) == [9]
  expect places(board.pegs) == "195x165_675x165_675x405_195x405_{cage}_345x225"
}
