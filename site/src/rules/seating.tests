import ./crossings { expect_no_jumps }
import ./geometry { Point }
import ./layout
import ./pitch
import ./samples { board_of, dragged_shape, huddle, visits, with_short_band }
import ./shapes { Shape }

// Returns the last board, after checking each step on the way there, and that seating it again
// moves nothing.
fn seated(start: Board) -> Board {
  way = seat(start)
  expect way.boards[0] == start
  expect_no_jumps(way.boards)
  for peg in start.pegs.filter(it => is_hole(it.center)) {
    expect way.boards.all(board => board.pegs.has(peg))
  }

  end = copy way.end()
  for peg in end.pegs { expect is_hole(peg.center) or start.pegs.has(peg) }
  expect seat(end).boards == [end]
  expect board_of(layout.write(end) else "").band.length() == end.band.length()
  end
}

fn places(pegs: [Peg]) -> Text { pegs.map(peg => "{peg.center.x}x{peg.center.y}").join("_") }

const corners = "200x160_680x170_670x400_190x410"
const around = "1c90_2c90_3c90_4c90"

test "a rectangle that's twice as wide as it's tall is an exact octave" {
  board = seated(board_of("{corners}-{around}"))
  expect places(board.pegs) == "195x165_675x165_675x405_195x405"
  [top, right, bottom, left] = pitch.frequencies(board.band) else panic("it has four spans")
  expect top == bottom and left == right and left == 2.0 * top
}

test "a peg that's in a hole keeps it, even from one with a lower number" {
  board = seated(board_of("{corners}_91x520_135x525-{around}"))
  expect places(board.pegs[4..]) == "75x525_135x525"
}

test "every shape can be seated" { expect unseated(seated(each(Shape.all).board())) == [] }

test "the band slips off a peg that's seated clear of it, and catches on one that's seated in it" {
  expect visits(seated(board_of("200x170_440x152_680x170_440x400-1c130_2c9_3c130_4c88")))
    == [1, 3, 4]
  expect visits(seated(board_of("195x165_675x225_435x405_405x155-1c142_2c136_3c82")))
    == [1, -4, 2, 3]
}

// Pegs 5 to 8 are in holes, and no gap between them is wide enough for peg 9.
pub const cage = "405x225_465x255_435x315_375x285_420x270"

test "a peg that's shut in is left where it was, and its hole goes to the next that wants it" {
  board = seated(board_of("{corners}_{cage}_350x230-{around}"))
  expect unseated(board) == [9]
  expect places(board.pegs) == "195x165_675x165_675x405_195x405_{cage}_345x225"
}

// Expects every peg to get to the hole that it chose first.
fn expect_all_seated(start: Board) {
  staying = start.pegs.filter(peg => is_hole(peg.center))
  chosen = choose_holes(start.pegs.filter(peg => not is_hole(peg.center)), staying)
  expect seated(start).pegs == (staying + chosen).sorted_by(peg => peg.id)
}

test "a row of pegs that touch is seated, though going straight would knock them together" {
  start = board_of("{corners}_100x500_144x500_188x500_232x500_276x500-{around}")
  straight = glide(start, choose_holes(start.pegs, []))
  expect unseated(straight.end()) != []
  expect places(seated(start).pegs[4..]) == "105x495_165x495_225x495_285x495_285x555"
}

test "a peg goes around a row of seated ones, or through a gap that's just wide enough" {
  (pegs, hole) = each(
    ("75x285_75x345_75x405_30x360", "45x465"),
    ("45x435_105x465_135x555_45x525_90x510", "165x495"),
  )

  board = seated(board_of("200x160_680x170_670x400_{pegs}-1c142_2c92_3c126"))
  expect places(board.pegs[board.pegs.size - 1..]) == hole
}

test "twenty pegs that are packed as tightly as they can be all get to their holes" {
  set_time_limit(120s)
  (left, top) = each((30, 30), (400, 200))
  block = List.filled_by(20, i => Point(F64(left + 44 * (i % 5)), F64(top + 44 * (i / 5))))
  expect_all_seated(with_short_band(if each(false, true) { block.reversed() } else { block }))
}

test "pegs that lean on each other all get to their holes" {
  set_time_limit(120s)
  expect_all_seated(huddle(u16(each(0..40)), 8, 0))
}

type Few = Int where 0 <= it <= 6

test "in any crowd, each peg is seated or left where it was, and the band never crosses one" (
  seed: u16,
  count: Few,
  in_holes: Few,
) {
  set_time_limit(120s)
  _ = seated(huddle(seed, count + 2, in_holes))
}

test "in any tangle, only a band that's near its limit keeps a peg out of its hole" (seed: u16) {
  set_time_limit(120s)
  board = seated(dragged_shape(seed, 3))
  expect unseated(board) == [] or board.band.length() > 7000.0
}

// The band goes six times around pegs 1 and 2, and has 14 left to give. Seating peg 1 takes 6
// of that, and peg 2 would take 96.
test "a peg is left if the band won't stretch to its hole, and doesn't use up the others' slack" {
  start = board_of("105.5x285_727x285_400x100-{List.filled(6, "1c180_2c180").join("_")}")
  expect start.band.length().is_near(7986.0, 0.5)
  expect places(seated(start).pegs) == "105x285_727x285_405x105"
}

test "the band slips off the middle one of three pegs that are seated in a line, at any slope" {
  for across in 2..8 {
    for down in 0..4 {
      (x, y) = (105 + 30 * across, 105 + 30 * down)
      (far_x, far_y) = (105 + 90 * across, 105 + 90 * down)

      // Either the middle peg comes into line, or it's in its hole and the far one does.
      for line in ["{x + 3}x{y - 6}_{far_x}x{far_y}", "{x}x{y}_{far_x - 3}x{far_y + 6}"] {
        board = seated(board_of("105x105_{line}_105x555-1c120_2c5_3c120_4c120"))
        expect visits(board) == [1, 3, 4]
      }
    }
  }
}

test "a peg that's jammed in the crowd is seated once the others have made room" {
  set_time_limit(120s)
  expect unseated(seated(huddle(45, 20, 0))) == []
}
