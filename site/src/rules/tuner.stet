// Tunes the band the only way that it can be tuned, which is by moving its pegs. They move in the
// same steps as under the player's hand, so the band goes on catching and slipping meanwhile.
//
// There are two methods. Tugging goes to new notes, which is what a pad needs. Refining keeps the
// notes and gets closer to them, which is what Tune up needs.
import ./board { Board }
import ./chord { Kind }
import ./refining { refine }
import ./strings { worst_cents }
import ./tolerance { passable_cents }
import ./tugging { tug }
import ./way { Way }

// The chord that a pad asks for, in any octaves and over any bass.
pub data Goal { root: Int, kind: Kind }

pub fn Goal.new(root: Int, kind: Kind) -> Goal { Goal { root, kind } }

// For a pad. This is none if the pegs can't get near.
pub fn tune_to_chord(board: Board, goal: Goal) -> Way? {
  claim if result is some(way) { way.starts_on(board) }

  tug(board, :chord(goal.root, goal.kind))
}

// For Tune up. This is none if the pegs can't get near any notes.
pub fn tune_up(board: Board) -> Way? {
  claim if result is some(way) { way.starts_on(board) }

  kept = refine(board)
  if worst_cents(kept.end().band) <= passable_cents { return kept }

  // The spans' own notes are out of reach, so any others will do.
  var way = try tug(board, :any_notes)
  way.extend(refine(way.end()))
  way
}
