// Changes to the board that aren't made by dragging.
import widgets/toasts
import ../rules/board { Board, most_pegs }
import ../rules/geometry { Point }
import ../rules/sliding { slide_peg }
import ../rules/way { Way }
import ./bench
import ./changes
import ./picking
import ./ringing
import ./spotlight
import ./stage

pub fn start_from(board: Board) {
  if changes.is_held { return }
  changes.open(board)
  if not picking.is_playing { picking.strum() }
}

pub fn nudge_peg(id: Int, offset: Point) {
  peg = spotlight.lit_or_own_board.peg(id) else return
  if not changes.begin() { return }
  before = copy stage.in_band_order
  changes.keep(Way(slide_peg(bench.own_board, id, peg.center + offset)))
  ringing.creak(before, stage.in_band_order, id)
}

pub fn add_peg(place: Point) {
  is_full = spotlight.lit_or_own_board.pegs.size == most_pegs
  keep_or_refuse(
    spotlight.lit_or_own_board.with_peg(place),
    if is_full {
      "All {most_pegs} pegs are on the board."
    } else {
      "There's no room for a peg there."
    },
  )
}

pub fn remove_peg(id: Int) {
  keep_or_refuse(
    spotlight.lit_or_own_board.without_peg(id),
    "Peg {id} is holding the band. Slide it until the band slips free, and then it'll come out.",
  )
}

// A change that's refused never begins, so it doesn't stop the song.
fn keep_or_refuse(take changed: Board?, why_not: Str) {
  match changed {
    some(board) => if changes.begin() { changes.keep(Way(board)) }
    none => if not changes.is_held { toasts.show(why_not) }
  }
}
