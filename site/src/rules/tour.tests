import random
import ./crossings { expect_no_jumps }
import ./samples { board_of, dragged_shape, numbers_of }
import ./scale { Degree }
import ./shapes { Shape }
import ./tugging { tug }

// Returns the notes that a pad gives, from the lowest, after checking each step on the way to them.
fn played(edit tour: Tour, goal: Goal) -> List<Int>? {
  expect_no_jumps((try tour.tune_to_chord(goal)).boards)
  numbers_of(tour.board()).sorted()
}

type Song = List<(Degree, Bool)> where 3 <= it.size <= 6

test "a song has the same notes backward, and the band never crosses a peg" (
  seed: u16,
  song: Song,
) {
  set_time_limit(120s)
  home = dragged_shape(seed, 2)
  var tour = Tour(home, home), given = List<(Goal, List<Int>)>()
  for (degree, is_tuned_up) in song {
    goal = Goal(degree.step, degree.triad)
    if played(edit tour, goal) is some(notes) { given.push((goal, notes)) }
    if is_tuned_up { _ = tour.tune_up() }
  }

  for (goal, notes) in reverse given { expect played(edit tour, goal) == notes }
}

test "on every shape, each pad gives the notes that the tuner finds from that shape" {
  set_time_limit(120s)
  home = each(Shape.all).board()
  var tour = Tour(home, home)
  for kind in Set.of(Degree.all.flat_map(degree => [degree.triad, degree.seventh])) {
    for root in 0..12 {
      planned = tune_to_chord(home, Goal(root, kind)).map(way => numbers_of(way.end()).sorted())
      expect played(edit tour, Goal(root, kind)) == planned
    }
  }
}

test "a chord comes back though the band was only brushing a peg, whether on it or off it" {
  // This is Triangle, with peg 4 pressing half a thousandth into the middle of its lowest span.
  brushing = "170.5x470.5_375x122.5_774.5x437_472.5x453.7505-1c124_2c98_3c139"
  home = board_of(brushing + each("", "_4c0"))
  var tour = Tour(home, home)
  for root in 0..12 {
    expect played(edit tour, Goal(9, :minor)) == numbers_of(home).sorted()
    expect played(edit tour, Goal(root, :major)) is not none
  }
}

test "a chord that's in reach when it's pressed first is in reach after spans have joined" {
  set_time_limit(120s)
  home = dragged_shape(u16(each(0..320)), 1)

  // The fewer spans there are, the likelier it is that a join leaves too few.
  if home.band.contacts.size > 5 { return }
  var tour = Tour(home, home)
  _ = if each(Degree.all.map(it => some(it)) + [none]) is some(degree) {
    tour.tune_to_chord(Goal(degree.step, degree.triad))
  } else {
    tour.tune_up()
  }

  if tour.board().band.contacts.size >= home.band.contacts.size { return }
  for degree in Degree.all {
    goal = Goal(degree.step, degree.seventh)
    var first = Tour(home, home), next = copy tour, after_reload = Tour(tour.board(), home)
    if played(edit first, goal) is none { continue }
    expect played(edit next, goal) is not none
    expect played(edit after_reload, goal) is not none
  }
}

// Shakes the pegs out of tune, by steps that change no note.
fn shaken(start: Board, seed: u16) -> Board {
  var rng = random.new(seed), board = start
  for _ in 0..60 {
    peg = board.pegs[rng.below(board.pegs.size)]
    center = peg.center + Point(rng.float() - 0.5, rng.float() - 0.5) * 6.0
    next = step_pegs(board, [Peg { ..peg, center }]) else continue
    if have_same_notes(next.band, start.band) { board = next }
  }

  board
}

type Drags = Int where 1 <= it <= 4

test "Tune up keeps notes that are known to be in reach, and gets as close as is known" (
  seed: u16,
  drags: Drags,
) {
  set_time_limit(120s)
  near = (tug(dragged_shape(seed, drags), :any_notes) else return).end()
  sour = shaken(near, seed)
  var tour = Tour(sour, sour)
  expect_no_jumps((tour.tune_up() else panic("it was refused")).boards)
  expect numbers_of(tour.board()).sorted() == numbers_of(near).sorted()
  expect worst_cents(tour.board().band) <= max(worst_cents(near.band), 5)
}
