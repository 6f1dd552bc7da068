// Things that can be measured on a board, with how each would change if the pegs moved a little.
import ./band { Contact }
import ./board { Board, longest_band }
import ./geometry { Line, Point }
import ./note { height_of }
import ./peg { board_height, board_width, margin, spacing, wrap_radius }
import ./pitch

// Each slope has a peg's place in the board's list, and what the value gains as that peg moves by 1
// across and by 1 down.
pub data Measure { value: F64, slopes: List<(Int, Point)> }

// What it would be after a small move of each peg.
pub fn Measure.after(self, moves: [Point]) -> F64 {
  @value + @slopes.sum(((place, slope)) => slope.dot(moves[place]))
}

fn Measure.slopes_times(self, factor: F64) -> List<(Int, Point)> {
  @slopes.map(((place, slope)) => (place, slope * factor))
}

// A span, with the places of the pegs at its ends.
data Run { from: Int, to: Int, line: Line }

fn runs_on(board: Board) -> List<Run> {
  board.band.spans().map(span => {
    (some(from), some(to)) = (
      board.pegs.find_where(peg => span.from == :peg(peg.id)),
      board.pegs.find_where(peg => span.to == :peg(peg.id)),
    ) else panic("nobody is holding a band that's being tuned")
    Run { from, to, line: span.line }
  })
}

fn band_length(board: Board) -> Measure {
  var slopes = List.filled_by(board.pegs.size, place => (place, Point(0.0, 0.0)))
  for run in runs_on(board) {
    slopes[run.from].1 -= run.line.direction()
    slopes[run.to].1 += run.line.direction()
  }

  Measure { value: board.band.length(), slopes }
}

// A frequency that grows by a small fraction goes this many times that many cents sharp.
const cents_per_growth = 1200.0 / F64(2).ln()

// How many cents sharp each span is, if it's meant to sound the note at its place in the list.
pub fn errors_on(board: Board, notes: [Int]) -> List<Measure> {
  (runs, whole) = (runs_on(board), band_length(board))
  by_tension = whole.slopes_times(cents_per_growth / (2.0 * pitch.tension(whole.value)))
  List.filled_by(runs.size, i => {
    (from, to, length) = (runs[i].from, runs[i].to, runs[i].line.length())
    along =
      (board.pegs[to].center - board.pegs[from].center) * (cents_per_growth / (length * length))
    Measure {
      value: 100.0 * (height_of(pitch.hertz(whole.value, length)) - F64(notes[i])),
      slopes: copy by_tension + [(from, along), (to, -along)],
    }
  })
}

// The distances that have to stay above zero, or else a peg would be stopped, or spans would split
// or join.
pub fn gaps_on(board: Board) -> List<Measure> {
  (runs, whole) = (runs_on(board), band_length(board))
  var gaps: List<Measure> = [
    Measure { value: longest_band - whole.value, slopes: whole.slopes_times(-1.0) },
  ]

  for place, peg in board.pegs {
    gaps.extend(gaps_to_edges(peg.center, place))
    for other in 0..place {
      apart = peg.center - board.pegs[other].center
      slopes: List<(Int, Point)> = [(place, apart.unit()), (other, -apart.unit())]
      gaps.push(Measure { value: apart.length() - spacing, slopes })
    }

    for run in runs {
      if place != run.from and place != run.to { gaps.push(gap_to_span(peg.center, place, run)) }
    }
  }

  for i, contact in board.band.contacts {
    gaps.push(dent_at(contact, runs[board.band.before(i)], runs[i]))
  }

  gaps
}

fn gaps_to_edges(center: Point, place: Int) -> List<Measure> {
  [
    (center.x, Point(1.0, 0.0)),
    (center.y, Point(0.0, 1.0)),
    (board_width - center.x, Point(-1.0, 0.0)),
    (board_height - center.y, Point(0.0, -1.0)),
  ].map(((distance, inward)) => Measure { value: distance - margin, slopes: [(place, inward)] })
}

fn gap_to_span(center: Point, place: Int, run: Run) -> Measure {
  fraction = run.line.fraction_nearest(center)
  apart = center - run.line.point_at(fraction)
  away = apart.unit()
  Measure {
    value: apart.length() - wrap_radius,
    slopes: [(place, away), (run.from, away * (fraction - 1.0)), (run.to, away * -fraction)],
  }
}

// The bend at a contact, scaled so that a small one is how far the peg is pressing into the band.
fn dent_at(contact: Contact, into: Run, away: Run) -> Measure {
  scale = 1.0 / (1.0 / into.line.length() + 1.0 / away.line.length())
  first = into.line.direction().turned() * (scale * contact.turn.sign / into.line.length())
  second = away.line.direction().turned() * (scale * contact.turn.sign / away.line.length())
  Measure {
    value: contact.bend * scale,
    slopes: [(into.from, first), (away.from, -(first + second)), (away.to, second)],
  }
}
