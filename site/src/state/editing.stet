// Changes to the board that aren't made by dragging.
import widgets/toasts
import ../rules/board { Board, most_pegs }
import ../rules/geometry { Point }
import ../rules/sliding { slide_peg }
import ../rules/way { Way }
import ./bench
import ./changes
import ./picking
import ./ringing
import ./spotlight
import ./stage

pub fn start_from(board: Board) {
  if changes.is_held { return }
  changes.open(board)
  if not picking.is_playing { picking.strum() }
}

pub fn add_peg(place: Point) {
  if changes.is_held { return }
  if spotlight.lit_or_own_board.with_peg(place) is some(changed) {
    changes.open_lit_step()
    changes.keep(Way(changed))
  } else if spotlight.lit_or_own_board.pegs.size == most_pegs {
    toasts.show("All {most_pegs} pegs are on the board.")
  } else {
    toasts.show("There's no room for a peg there.")
  }
}

pub fn nudge_peg(id: Int, offset: Point) {
  if changes.is_held { return }
  peg = spotlight.lit_or_own_board.peg(id) else return
  changes.open_lit_step()
  before = copy stage.in_band_order
  changes.keep(Way(slide_peg(bench.own_board, id, peg.center + offset)))
  ringing.creak(before, stage.in_band_order, id)
}

pub fn remove_peg(id: Int) {
  if changes.is_held { return }
  if spotlight.lit_or_own_board.without_peg(id) is some(changed) {
    changes.open_lit_step()
    changes.keep(Way(changed))
  } else {
    toasts.show(
      "Peg {id} is holding the band. Slide it until the band slips free, and then it'll come out."
    )
  }
}
