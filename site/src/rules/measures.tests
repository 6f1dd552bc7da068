import random
import ./peg { Peg }
import ./samples { dragged_shape, triangle, visits }
import ./sliding { step_pegs }

// Its spans are 400, 300 and 500 long, and sound at 146.9, 195.9 and 117.6 Hz.
expect errors_on(triangle(), [50, 55, 47]).map(error => error.value.round()) == [1.0, -1.0, -85.0]

test "each measure foretells what a small move of every peg does to it" (seed: u16) {
  board = dragged_shape(seed, 2)
  var rng = random.new(seed)
  moves = board.pegs.map(_ => Point(rng.float() - 0.5, rng.float() - 0.5) * 1e-4)
  moved = step_pegs(board, List.filled_by(moves.size, i => Peg {
    ..board.pegs[i],
    center: board.pegs[i].center + moves[i],
  })) else return

  if visits(moved) != visits(board) { return }

  notes = List.filled(board.band.contacts.size, 60)
  actual = errors_on(moved, notes) + gaps_on(moved)
  for i, measure in errors_on(board, notes) + gaps_on(board) {
    // A gap that's wide, as at a sharp bend, needn't be foretold so well.
    if i < notes.size or measure.value < 1.0 {
      expect measure.after(moves).is_near(actual[i].value, 2e-6)
    }
  }
}
