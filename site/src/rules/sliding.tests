import random
import ./crossings { expect_no_jumps }
import ./layout
import ./samples { Spot, board_of, is_heard, pair_text, thicket, triangle, visits, windings }

// Slides a peg, and checks each stride along the way.
fn checked_slide(start: Board, id: Int, target: Point) -> Board {
  var way = Way(start)
  loop { way.add(slide_once(way.end(), id, target) else break) }

  boards = way.boards
  expect_no_jumps(boards)

  // A stride sounds just when spans split or join.
  for i in 1..boards.size {
    expect is_heard(boards[i - 1], boards[i]) == (visits(boards[i - 1]) != visits(boards[i]))
  }

  slid = slide_peg(start, id, target)
  expect way.end() == slid
  expect layout.read(layout.write(slid) else "") == slid
  slid
}

test "a loose peg catches the band from the inside or the outside" {
  expect visits(slide_peg(triangle(), 4, Point(700.0, 300.0))) == [1, 2, 4, 3]
  expect visits(slide_peg(triangle(), 5, Point(400.0, 220.0))) == [1, -5, 2, 3]
}

test "a peg holds the band for just as long as the band bends around it" {
  caught = slide_peg(triangle(), 4, Point(700.0, 300.0))
  expect visits(slide_peg(caught, 4, Point(600.01, 300.0))) == [1, 2, 4, 3]
  expect visits(slide_peg(caught, 4, Point(599.99, 300.0))) == [1, 2, 3]
}

test "a moving span catches on a peg that's standing still" {
  expect visits(slide_peg(triangle(), 2, Point(450.0, 30.0))) == [1, -5, 2, 3]
}

test "a peg that's flung across the whole band takes both sides with it" {
  expect visits(slide_peg(triangle(), 5, Point(400.0, 560.0))) == [1, -5, 4, 2, 3, 5]
}

test "a peg slides around another, and stops at the edge of the board" {
  board = slide_peg(board_of(pair_text), 1, Point(2000.0, 340.0))
  expect board.pegs[0].center.x == 870.0
  expect board.pegs[1].center == Point(500.0, 300.0)
}

test "the band winds around a peg until it can stretch no further, and unwinds again" {
  corners = [Point(860.0, 40.0), Point(860.0, 560.0), Point(40.0, 560.0), Point(40.0, 40.0)]
  var board = board_of("40x40_100x100_800x100_800x500_100x500-1c180_2c180")
  var reached = 0
  while reached < 20 {
    board = checked_slide(board, 1, corners[reached % 4])
    if board.pegs[0].center != corners[reached % 4] { break }
    reached += 1
  }

  expect reached == 6 and 7990.0 < board.band.length() <= 8000.0
  for i in reverse -1..reached { board = slide_peg(board, 1, corners[i.floor_mod(4)]) }
  expect visits(board) == [1, 2]
}

test "no moves get the band to the other side of a peg" (moves: List<(u8, Spot)>) {
  var board = thicket()
  for (number, spot) in moves {
    board = checked_slide(board, Int(number) % 9 + 1, spot.point())
    expect windings(board) == windings(thicket())
  }
}

// A board refuses a band that hasn't settled properly, which would feel like a peg that's stuck.
test "in a long tangle, the band never jams a peg that has room to move" {
  var rng = random.new(each(1, 2, 3)), board = thicket()
  for _ in 0..60 {
    (id, target) =
      (rng.below(9) + 1, Point(250.0 + rng.float() * 400.0, 100.0 + rng.float() * 400.0))
    board = checked_slide(board, id, target)
    center = board.pegs[id - 1].center
    is_blocked = board.pegs.any(peg => peg.id != id and peg.center.distance_to(center) < 47.0)
    expect center == target or is_blocked or board.band.length() > 7900.0
    expect windings(board) == windings(thicket())
  }
}
