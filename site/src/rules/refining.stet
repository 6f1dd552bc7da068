// Brings each span as near as it can to the note that it has, without splitting or joining any.
// Tugging often falls short of that in a tangle, so this weighs all the spans at once, and steers
// around whatever would stop the pegs.
import ./band { Band }
import ./board { Board }
import ./fitting { Fit }
import ./geometry { Point }
import ./measures { Measure, errors_on, gaps_on }
import ./peg { Peg }
import ./sliding { step_pegs, stride }
import ./strings { have_same_notes, note_numbers, strings_of, worst_cents }
import ./tolerance { exact_cents, patience }
import ./way { Way }

// Every span counts for at least this much, where the one that's hardest to tune counts for 1.
const least_weight = 0.01
const least_damping = 0.001

// A gap that would close is held this wide, and far outweighs any span.
const held_gap = 0.05
const gap_weight = 1e6

spec fn is_no_worse(before: Band, after: Band) -> Bool {
  have_same_notes(before, after) and worst_cents(after) <= worst_cents(before)
}

// It ends on the same notes, with the worst of them no further out.
pub fn refine(start: Board) -> Way {
  claim result.starts_on(start) and is_no_worse(start.band, result.end().band)

  // It ends only where a fresh attempt gains nothing, so doing it again moves no peg.
  var way = Way(start)
  loop {
    invariant way.starts_on(start)
    invariant if way.has_moved() { is_no_worse(start.band, way.end().band) }

    more = attempt(way.end())
    if not more.has_moved() { return way }
    way.extend(more)
  }
}

// The worst key matters most, and then all of them together.
fn sourness(band: Band) -> (Int, Int) {
  (worst_cents(band), strings_of(band).sum(string => string.note.cents.abs()))
}

// This goes nowhere if it finds nothing better.
fn attempt(start: Board) -> Way {
  claim result.starts_on(start) and is_no_worse(start.band, result.end().band)

  notes = note_numbers(strings_of(start.band))
  var search = Search { weights: List.filled(notes.size, 1.0), damping: 1.0 }
  var way = Way(start), best_size = 1, least = sourness(start.band)
  while least.0 > exact_cents and way.boards.size < best_size + patience {
    invariant 1 <= best_size <= way.boards.size
    invariant is_no_worse(start.band, way.boards[best_size - 1].band)
    invariant way.starts_on(start) and least.0 <= worst_cents(start.band)

    board = way.end()
    next = step_along(board, search.next_moves(board, notes)) else break
    now = sourness(next.band)
    if now < least and have_same_notes(start.band, next.band) {
      (least, best_size) = (now, way.boards.size + 1)
    }

    way.add(next)
  }

  way.truncate(best_size)
  way
}

// Takes as much of the moves as keeps the band on the same pegs.
fn step_along(board: Board, moves: [Point]) -> Board? {
  claim if result is some(next) { next.band.comes_from(board.band) }

  for fraction in [1.0, 0.5, 0.25, 0.1, 0.02] {
    places = List.filled_by(moves.size, i => Peg {
      ..board.pegs[i],
      center: board.pegs[i].center + moves[i] * fraction,
    })

    next = step_pegs(board, places) else continue
    if ids_of(next.band) == ids_of(board.band) { return next }
  }

  none
}

fn ids_of(band: Band) -> List<Int> { strings_of(band).map(string => string.id) }

// `weights` says how much each span counts, and `damping` how much a move costs.
data Search { weights: List<F64>, damping: F64 }

fn Search.next_moves(edit self, board: Board, notes: [Int]) -> List<Point> {
  errors = errors_on(board, notes)
  var fit = Fit(board.pegs.size, @damping)
  for i, error in errors { fit.add(error, @weights[i]) }
  (moves, strides) = keeping_open(fit, gaps_on(board))

  // A span that stays out counts for more and more, until it's no worse than the others. This is
  // Lawson's way of making the worst error as small as it can be.
  for i, error in errors { @weights[i] *= error.after(moves).abs() + 0.1 }
  heaviest = @weights.max() else panic("a band has spans")
  @weights = @weights.map(weight => max(weight / heaviest, least_weight))

  // The slopes hold only for a short way, so the damping follows what keeps a move to one stride.
  @damping = max(@damping * max(strides, 0.25), least_damping)
  moves
}

// Returns moves of a stride at most that close no gap, and how many strides the fit asked for.
fn keeping_open(take fit: Fit, take gaps: List<Measure>) -> (List<Point>, F64) {
  loop {
    wanted = fit.moves()
    strides = (wanted.map(move => move.length()).max() else panic("a board has pegs")) / stride
    moves = wanted.map(move => move * (1.0 / max(strides, 1.0)))
    closing = List
      .filled_by(gaps.size, i => i)
      .filter(i => gaps[i].after(moves) < held_gap / 2.0)
      .min_by(i => gaps[i].after(moves))
    gap = gaps.swap_remove(closing else return (moves, strides))
    fit.add(Measure { ..gap, value: gap.value - held_gap }, gap_weight)
  }
}
