import random
import ./crossings { expect_no_jumps }
import ./geometry { Point }
import ./samples { board_of, notes_of, numbers_of, pair_text, triangle, windings }
import ./shapes { Shape }
import ./sliding { slide_peg }
import ./tour { Tour }

// Returns the last of the tuner's boards, after checking each step on the way there.
fn checked_end(start: Board, found: Way?) -> Board {
  way = found else panic("it couldn't be tuned")
  expect way.boards[0] == start
  expect_no_jumps(way.boards)
  way.end()
}

fn tuned_up(board: Board) -> Board { checked_end(board, tune_up(board)) }

fn tuned_to(board: Board, home: Board, goal: Goal) -> Board {
  var tour = Tour(board, home)
  checked_end(board, tour.tune_to_chord(goal))
}

expect tune_to_chord(board_of(pair_text), Goal(0, :major)) is none

test "tuning up brings each span to the note that it was nearest" {
  sour = slide_peg(triangle(), 2, Point(640.0, 170.0))
  expect not notes_of(sour).all(note => note.is_in_tune())
  sweet = tuned_up(sour)
  expect numbers_of(sweet) == numbers_of(sour)
  expect notes_of(sweet).all(note => note.cents.abs() <= 2)
  expect sweet.pegs[3..] == sour.pegs[3..]
}

test "every shape can follow a long song, and the band never crosses a peg" {
  set_time_limit(120s)
  start = each(Shape.all).board()
  var board = start, rng = random.new(1)
  for _ in 0..100 {
    (root, is_minor) = (rng.below(12), rng.below(2) == 0)
    board = tuned_to(board, start, Goal(root, if is_minor { :minor } else { :major }))
    steps = Set.of(notes_of(board).map(note => (note.number - root) % 12))
    expect steps == Set.of([0, if is_minor { 3 } else { 4 }, 7])
    expect notes_of(board).all(note => note.is_in_tune())
    expect windings(board) == windings(start)
  }
}

test "a chord has the same notes whichever chord came before it" {
  home = Shape.shoebox.board()
  direct = tuned_to(home, home, Goal(7, :major))
  roundabout = tuned_to(tuned_to(home, home, Goal(each(0..12), :minor)), home, Goal(7, :major))
  expect numbers_of(roundabout) == numbers_of(direct)
}

test "wherever one peg is dragged, the band can be tuned up" {
  var rng = random.new(1)
  for _ in 0..100 {
    target = Point(30.0 + rng.float() * 840.0, 30.0 + rng.float() * 540.0)
    board = tuned_up(slide_peg(Shape.shoebox.board(), rng.below(11) + 1, target))
    expect notes_of(board).all(note => note.cents.abs() <= 30)

    // A straight and a crossed span between the same two pegs always differ by a few cents.
    posts = board.band.contacts.map(contact => contact.post)
    if Set.of(posts).size == posts.size { expect notes_of(board).all(note => note.is_in_tune()) }
  }
}

// This is the triangle, after one of its loose pegs has been dragged into it.
test "a chord isn't refused when the pegs can get there from where they are" {
  home = board_of(
    "170.5x470.5_375x122.5_774.5x437_150x210_234x159_500x540_810x260-1c105_5c64_2c191_5a152_3c152"
  )
  board = tuned_to(tuned_to(home, home, Goal(5, :major7)), home, Goal(1, :minor7))
  expect Set.of(notes_of(board).map(note => note.number % 12)) == Set.of([1, 4, 8, 11])
}
