// Seats the pegs in the holes. They slide there, so the band catches and slips on the way.
import ./board { Board }
import ./holes { choose_holes, is_hole }
import ./peg { Peg }
import ./sliding { glide, moves_only }
import ./threading { thread }
import ./way { Way }

// No peg is left part of the way, and none is taken out of its hole.
spec fn only_seats(before: Board, after: Board) -> Bool {
  after.pegs.size == before.pegs.size and every i, peg in before.pegs {
    identical(after.pegs[i], peg) or (is_hole(after.pegs[i].center) and not is_hole(peg.center))
  }
}

// A peg that can't get to its hole is left where it was.
pub fn seat(start: Board) -> Way {
  claim result.starts_on(start) and only_seats(start, result.end())
  claim if start.pegs.all(peg => is_hole(peg.center)) { result.boards.size == 1 }

  // Seating some pegs may make room or slack for others, so those that were left try again.
  var way = Way(start)
  loop {
    more = try_seating(way.end())
    if not more.has_moved() { return way }
    way.extend(more)
  }
}

// This goes nowhere if it can't seat any peg.
fn try_seating(start: Board) -> Way {
  claim result.starts_on(start) and only_seats(start, result.end())
  claim if start.pegs.all(peg => is_hole(peg.center)) { result.boards.size == 1 }

  var moving = start.pegs.filter(peg => not is_hole(peg.center))
  while not moving.is_empty() {
    invariant if start.pegs.all(peg => is_hole(peg.center)) { moving.is_empty() }
    invariant every peg in start.pegs { not (is_hole(peg.center) and peg.is_among(moving)) }

    staying = start.pegs.filter(peg => not peg.is_among(moving))
    places = choose_holes(moving, staying)
    way = carry(start, places)
    last = way.end()
    stuck = last.pegs.filter(peg => peg.is_among(places) and not places.has(peg))
    if stuck.is_empty() {
      prove every peg in last.pegs {
        if peg.is_among(places) { places.has(peg) }
      }

      return way
    }

    // Leaving a peg frees its hole and may crowd another, so the rest choose again.
    first_stuck = stuck.map(peg => peg.id).min()
    moving.retain(peg => peg.id != first_stuck)
  }

  Way(start)
}

// A peg that has been jammed, or shoved out of its hole, tries again in the next round.
const most_rounds = 8

// The pegs go straight there together if they can, and otherwise one at a time. The last to choose
// have furthest to go, so they leave before the others close in around them.
fn carry(start: Board, places: [Peg]) -> Way {
  claim result.starts_on(start) and moves_only(start, result.end(), places)

  straight = glide(start, places)
  if places.all(it => straight.end().pegs.has(it)) { return straight }

  var way = Way(start)
  for _ in 0..most_rounds {
    size_before = way.boards.size
    for place in reverse places {
      if thread(way.end(), place, places) is some(more) { way.extend(more) }
    }

    if way.boards.size == size_before { break }
  }

  way
}

// The numbers of the pegs that aren't in a hole, from the lowest.
pub fn unseated(board: Board) -> List<Int> {
  claim every peg in board.pegs { is_hole(peg.center) or result.has(peg.id) }
  claim every id in result {
    any peg in board.pegs { peg.id == id and not is_hole(peg.center) }
  }

  board.pegs.filter(peg => not is_hole(peg.center)).map(peg => peg.id).sorted()
}
