// Finds the small moves of the pegs that bring some measures nearest to zero, by least squares.
import ./geometry { Point }
import ./measures { Measure }

// There's an equation for each peg's move across, and one for its move down. A row has what each of
// those moves is multiplied by, and then what they add up to.
pub type Fit { rows: List<List<F64>> }

// Moving has a cost too, which `damping` sets. It keeps still any peg that needn't move.
pub fn Fit.new(peg_count: Int, damping: F64) -> Fit {
  size = 2 * peg_count
  Fit {
    rows: List.filled_by(size, i => List.filled_by(size + 1, j => if i == j {
      damping
    } else {
      0.0
    })),
  }
}

pub fn Fit.add(edit self, measure: Measure, weight: F64) {
  size = @rows.size
  var terms = List.filled(size, 0.0) + [-measure.value]
  for (place, slope) in measure.slopes {
    terms[2 * place] += slope.x
    terms[2 * place + 1] += slope.y
  }

  for i in 0..size {
    for j in 0..=size { @rows[i][j] += weight * terms[i] * terms[j] }
  }
}

// This is Gauss-Jordan elimination. The damping keeps every pivot above zero.
pub fn Fit.moves(self) -> List<Point> {
  var rows = copy @rows
  size = rows.size
  for pivot in 0..size {
    for i in 0..size {
      if i == pivot or rows[i][pivot] == 0.0 { continue }
      factor = rows[i][pivot] / rows[pivot][pivot]
      for j in pivot..=size { rows[i][j] -= factor * rows[pivot][j] }
    }
  }

  solved = List.filled_by(size, i => rows[i][size] / rows[i][i])
  List.filled_by(size / 2, place => Point(solved[2 * place], solved[2 * place + 1]))
}
