// Finds out whether the pegs can slide straight from one step's board to the next. In a tangle that
// takes longer than a note lasts, so it's worked out a leg at a time.
import ./board { Board }
import ./geometry { Line }
import ./peg { Peg }
import ./sliding { glide }
import ./way { Way }

// Each leg ends on one frame of the slide.
const legs = 24

pub data Ends { from: Frozen<Board>, to: Frozen<Board> }

pub type Transition { pub readonly ends: Ends, way: Way, is_blocked: Bool }
  claim @way.starts_on(@ends.from.value)

pub fn Transition.new(ends: Ends) -> Transition {
  is_blocked = ends.from.pegs.map(peg => peg.id) != ends.to.pegs.map(peg => peg.id)
  Transition { ends, way: Way(ends.from.value), is_blocked }
}

pub fn Transition.is_worked_out(self) -> Bool { @is_blocked or @way.boards.size > legs }

pub fn Transition.add_leg(edit self) {
  require not @is_worked_out()

  places = places_after(@ends, @way.boards.size)
  strides = glide(@way.end(), places)
  reached = strides.end()
  @is_blocked = reached.pegs != places
  @way.add(reached)
}

fn places_after(ends: Ends, leg: Int) -> List<Peg> {
  if leg == legs { return ends.to.pegs }
  List.filled_by(ends.to.pegs.size, i => {
    path = Line { start: ends.from.pegs[i].center, end: ends.to.pegs[i].center }
    Peg { id: ends.to.pegs[i].id, center: path.point_at(F64(leg) / F64(legs)) }
  })
}

// The boards to show on the way. This is none unless the slide is known to arrive.
pub fn Transition.slide(self) -> Way? {
  // The band is carried there, and isn't swapped for the next step's.
  claim if result is some(way) {
    way.starts_on(@ends.from.value) and way.end().looks_like(@ends.to.value)
  }

  if @way.end().looks_like(@ends.to.value) { @way } else { none }
}
