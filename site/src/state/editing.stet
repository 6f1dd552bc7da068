// Changes to the board that aren't made by dragging.
import widgets/toasts
import ../rules/board { Board, most_pegs }
import ../rules/geometry { Point }
import ../rules/sliding { slide_peg }
import ./bench
import ./picking
import ./ringing

pub fn start_from(board: Board) {
  if bench.is_held { return }
  bench.open(board)
  if not picking.is_playing { picking.strum() }
}

pub fn add_peg(place: Point) {
  if bench.is_held { return }
  if bench.present.with_peg(place) is some(changed) {
    bench.take_over()
    bench.keep([changed])
  } else if bench.present.pegs.size == most_pegs {
    toasts.show("All {most_pegs} pegs are on the board.")
  } else {
    toasts.show("There's no room for a peg there.")
  }
}

pub fn nudge_peg(id: Int, offset: Point) {
  if bench.is_held { return }
  peg = bench.present.peg(id) else return
  bench.take_over()
  before = copy bench.in_band_order
  bench.keep([slide_peg(bench.resting, id, peg.center + offset)])
  ringing.creak(before, bench.in_band_order, id)
}

pub fn remove_peg(id: Int) {
  if bench.is_held { return }
  if bench.present.without_peg(id) is some(changed) {
    bench.take_over()
    bench.keep([changed])
  } else {
    toasts.show(
      "Peg {id} is holding the band. Slide it until the band slips free, and then it'll come out."
    )
  }
}
