// Finds out whether the pegs can slide straight from one step's board to the next. In a tangle that
// takes longer than a note lasts, so it's worked out a leg at a time.
import ./board { Board, lead_on_from }
import ./geometry { Line }
import ./peg { Peg }
import ./sliding { glide }

// Each leg ends on one frame of the slide.
const legs = 24

pub data Ends { from: Frozen<Board>, to: Frozen<Board> }

pub type Transition { pub readonly ends: Ends, boards: List<Board>, is_blocked: Bool }
  claim lead_on_from(@ends.from.value, @boards)

pub fn Transition.new(ends: Ends) -> Transition {
  is_blocked = ends.from.pegs.map(peg => peg.id) != ends.to.pegs.map(peg => peg.id)
  Transition { ends, boards: [ends.from.value], is_blocked }
}

pub fn Transition.is_worked_out(self) -> Bool { @is_blocked or @boards.size > legs }

pub fn Transition.add_leg(edit self) {
  require not @is_worked_out()

  places = places_after(@ends, @boards.size)
  strides = glide(@boards[@boards.size - 1], places)
  reached = strides[strides.size - 1]
  @is_blocked = reached.pegs != places
  @boards.push(reached)
}

fn places_after(ends: Ends, leg: Int) -> List<Peg> {
  if leg == legs { return ends.to.pegs }
  List.filled_by(ends.to.pegs.size, i => {
    path = Line { start: ends.from.pegs[i].center, end: ends.to.pegs[i].center }
    Peg { id: ends.to.pegs[i].id, center: path.point_at(F64(leg) / F64(legs)) }
  })
}

// The boards to show on the way. This is none unless the slide is known to arrive.
pub fn Transition.slide(self) -> List<Board>? {
  // The band is carried there, and isn't swapped for the next step's.
  claim if result is some(boards) {
    lead_on_from(@ends.from.value, boards) and boards[boards.size - 1].looks_like(@ends.to.value)
  }

  if @boards[@boards.size - 1].looks_like(@ends.to.value) { @boards } else { none }
}
