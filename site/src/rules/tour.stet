// Where the tuner has taken the pegs since the player last changed the board. In a tangle there may
// be no straight way from one chord to the next, but the pegs can go back the way that they came.
import ./board { Board }
import ./geometry { Point }
import ./peg { Peg }
import ./sliding { glide, slide_pegs, step_pegs }
import ./strings { chord_of, have_same_notes, worst_cents }
import ./tuner { Goal, tune_to_chord }
import ./way { Way }

// Each is too small to see, and ten times the depth at which a span catches on a peg.
const nudges = [Point(0.01, 0.0), Point(-0.01, 0.0), Point(0.0, 0.01), Point(0.0, -0.01)]

// `trail` has the pegs at each step of a way to this board from the start of the tour.
data Stop { board: Board, trail: Frozen<List<List<Peg>>> }

fn Stop.new(start: Board) -> Stop { Stop { board: start, trail: Frozen.of([start.pegs]) } }

// Where a way that begins at this stop ends.
fn Stop.after(self, way: Way) -> Stop {
  trail = copy @trail.value + pegs_on(way.boards[1..])
  Stop { board: way.end(), trail: Frozen.of(trail) }
}

fn pegs_on(boards: [Board]) -> List<List<Peg>> { boards.map(board => copy board.pegs) }

// `home` is the shape that the player made. The tour starts there, unless it follows a reload.
pub type Tour { pub readonly home: Board, start: Board, here: Stop, reached: Map<Goal, Stop> }

pub fn Tour.new(start: Board, home: Board) -> Tour {
  Tour { home, start, here: Stop(start), reached: Map() }
}

pub fn Tour.board(self) -> read Board { @here.board }

// Each step of Undo has its own copy of a tour, which has to be told of the chords reached since.
pub fn Tour.learn_from(edit self, other: Tour) {
  if @start == other.start and @home == other.home { @reached = other.reached }
}

// This is none if the pegs can't get near any notes.
pub fn Tour.tune_up(edit self) -> Way? {
  claim if result is some(way) { leads(old @here.board, way, @here.board) }
  claim identical(@reached, old @reached)

  // If every key is within 30 cents already, no note changes, and the worst gets no worse.
  spec was = old @here.board.band
  claim if worst_cents(was) <= 30 {
    result is not none
      and have_same_notes(was, @here.board.band)
      and worst_cents(@here.board.band) <= worst_cents(was)
  }

  way = try tuner.tune_up(@here.board)
  @here = @here.after(way)
  way
}

// This is none if the pegs can't get near the chord.
pub fn Tour.tune_to_chord(edit self, goal: Goal) -> Way? {
  // The band is carried there, and is never swapped for one that was planned or remembered.
  claim if result is some(way) { leads(old @here.board, way, @here.board) }

  // It doesn't refuse a chord that the tuner can reach from here.
  claim if result is none {
    tune_to_chord(old @here.board, goal) is none and identical(self, old self)
  }

  // A chord is remembered as it was first reached, and none is ever forgotten or replaced.
  claim if result is not none and not old @reached.has(goal) {
    @reached.get(goal) is some(stop) and identical(stop.board, @here.board)
  }

  claim every chord, first in old @reached {
    @reached.get(chord) is some(stop) and identical(stop, first)
  }

  // If the pegs can retrace their steps to a chord, it's played on the same board as before.
  claim if old @reached.get(goal) is some(first) and travel(old @here, first) is not none {
    result is not none and @here.board.looks_like(first.board)
  }

  (way, stop) = try @way_to(goal)
  if not @reached.has(goal) { @reached[goal] = stop }
  @here = stop
  way
}

spec fn leads(from: Board, way: Way, to: Board) -> Bool {
  way.starts_on(from) and identical(way.end(), to)
}

fn Tour.way_to(self, goal: Goal) -> (Way, Stop)? {
  if @stop_for(goal) is some(stop) and travel(@here, stop) is some(way) {
    return (way, Stop { ..stop, board: way.end() })
  }

  way = try tune_to_chord(@here.board, goal)
  (way, @here.after(way))
}

// A new chord is worked out from home, so that it doesn't depend on the ones before it, which would
// slowly wear the band's shape away.
fn Tour.stop_for(self, goal: Goal) -> Stop? {
  if @reached.get(goal) is some(stop) { return stop }
  planned = Stop(@home).after(try tune_to_chord(@home, goal))
  Stop(@start).after(follow_plan(@start, planned.board, goal) else try @by_way_of_home(planned))
}

// Takes the pegs from where they are to a chord that has been worked out from another board.
fn follow_plan(board: Board, planned: Board, goal: Goal) -> Way? {
  claim if result is some(way) { way.starts_on(board) }

  var way = glide(board, planned.pegs)
  if way.end().looks_like(planned) { return way }

  // If something got in the pegs' way, they're tuned from where they stopped.
  way.extend(try tune_to_chord(way.end(), goal))
  way
}

// The tuner may have led one peg around another, so that there's no straight way to its chord. This
// goes back from the start to home, and on by the tuner's own steps.
fn Tour.by_way_of_home(self, planned: Stop) -> Way? {
  if @start == @home { return travel(Stop(@start), planned) }

  // A reload has forgotten how the pegs came from home. If they can't just slide back, the tuner
  // shows the way again, by going to the chord that they play or by tuning up.
  chord = chord_of(@start.band)
  ways: List<Way?> = [
    Way(@home),
    tune_to_chord(@home, Goal(chord.root, chord.kind)),
    tuner.tune_up(@home),
  ]
  for found in ways {
    out = found else continue
    back = slide_pegs(@start, out.end().pegs)
    trail = pegs_on(out.boards) + pegs_on(back.boards).reversed()
    came = Stop { board: copy @start, trail: Frozen.of(trail) }
    if travel(came, planned) is some(way) { return way }
  }

  none
}

// Takes the pegs straight there if nothing's in their way, and otherwise by way of the start.
fn travel(from: Stop, to: Stop) -> Way? {
  claim if result is some(way) { way.starts_on(from.board) and way.end().looks_like(to.board) }

  straight = glide(from.board, to.board.pegs)
  if straight.end().looks_like(to.board) { return straight }

  var way = Way(from.board)
  for places in from.trail.value.reversed() + to.trail.value { step_on(edit way, places) }
  for peg in to.board.pegs { match_contacts(edit way, peg, to.board) }
  if way.end().looks_like(to.board) { way } else { none }
}

// A band that only brushes a peg is on it or off it, depending on which way the peg came. So this
// brings the peg in from each side, until it holds the band as it does on the target.
fn match_contacts(edit way: Way, peg: Peg, target: Board) {
  for nudge in nudges {
    if contact_count(way.end(), peg) == contact_count(target, peg) { return }
    step_on(edit way, [Peg { ..peg, center: peg.center + nudge }])
    step_on(edit way, [peg])
  }
}

fn contact_count(board: Board, peg: Peg) -> Int {
  board.band.contacts.count(contact => contact.post == :peg(peg.id))
}

// A step that the board refuses is left out, and `travel` checks where the pegs end up.
fn step_on(edit way: Way, places: [Peg]) {
  if step_pegs(way.end(), places) is some(next) { way.add(next) }
}
