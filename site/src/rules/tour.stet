// Where the tuner has taken the pegs since the player last changed the board. In a tangle there may
// be no straight way from one chord to the next, but the pegs can go back the way that they came.
import ./board { Board, lead_on_from }
import ./chord { Chord }
import ./geometry { Point }
import ./peg { Peg }
import ./sliding { glide, slide_pegs, step_pegs }
import ./strings { have_same_notes, strings_of, worst_cents }
import ./tuner { Goal, tune_to_chord }

// Each is too small to see, and ten times the depth at which a span catches on a peg.
const nudges = [Point(0.01, 0.0), Point(-0.01, 0.0), Point(0.0, 0.01), Point(0.0, -0.01)]

// `trail` has the pegs at each step of a way to this board from the start of the tour.
data Stop { board: Board, trail: Frozen<List<List<Peg>>> }

fn Stop.new(start: Board) -> Stop { Stop { board: start, trail: Frozen.of([start.pegs]) } }

// Where a path that begins at this stop ends.
fn Stop.after(self, path: [Board]) -> Stop {
  trail = copy @trail.value + path[1..].map(board => copy board.pegs)
  Stop { board: path[path.size - 1], trail: Frozen.of(trail) }
}

// `home` is the shape that the player made. The tour starts there, unless it follows a reload.
pub type Tour { pub readonly home: Board, start: Board, here: Stop, reached: Map<Goal, Stop> }

pub fn Tour.new(start: Board, home: Board) -> Tour {
  Tour { home, start, here: Stop(start), reached: Map() }
}

pub fn Tour.board(self) -> read Board { @here.board }

// Each step of Undo has its own copy of a tour, which has to be told of the chords reached since.
pub fn Tour.learn_from(edit self, other: Tour) {
  if @start == other.start and @home == other.home { @reached = other.reached }
}

// Returns each board on the way to being in tune, or none if the pegs can't get near any notes.
pub fn Tour.tune_up(edit self) -> List<Board>? {
  claim if result is some(path) { leads(old @here.board, path, @here.board) }
  claim identical(@reached, old @reached)

  // If every key is within 30 cents already, no note changes, and the worst gets no worse.
  spec was = old @here.board.band
  claim if worst_cents(was) <= 30 {
    result is not none
      and have_same_notes(was, @here.board.band)
      and worst_cents(@here.board.band) <= worst_cents(was)
  }

  path = try tuner.tune_up(@here.board)
  @here = @here.after(path)
  path
}

// Returns each board on the way to a chord, or none if the pegs can't get near.
pub fn Tour.tune_to_chord(edit self, goal: Goal) -> List<Board>? {
  // The band is carried there, and is never swapped for one that was planned or remembered.
  claim if result is some(path) { leads(old @here.board, path, @here.board) }

  // It doesn't refuse a chord that the tuner can reach from here.
  claim if result is none {
    tune_to_chord(old @here.board, goal) is none and identical(self, old self)
  }

  // A chord is remembered as it was first reached, and none is ever forgotten or replaced.
  claim if result is not none and not old @reached.has(goal) {
    @reached.get(goal) is some(stop) and identical(stop.board, @here.board)
  }

  claim every chord, first in old @reached {
    @reached.get(chord) is some(stop) and identical(stop, first)
  }

  // If the pegs can retrace their steps to a chord, it's played on the same board as before.
  claim if old @reached.get(goal) is some(first) and travel(old @here, first) is not none {
    result is not none and @here.board.looks_like(first.board)
  }

  (path, stop) = try @way_to(goal)
  if not @reached.has(goal) { @reached[goal] = stop }
  @here = stop
  path
}

spec fn leads(from: Board, path: [Board], to: Board) -> Bool {
  lead_on_from(from, path) and identical(path[path.size - 1], to)
}

fn Tour.way_to(self, goal: Goal) -> (List<Board>, Stop)? {
  if @stop_for(goal) is some(stop) and travel(@here, stop) is some(path) {
    return (path, Stop { ..stop, board: path[path.size - 1] })
  }

  path = try tune_to_chord(@here.board, goal)
  (path, @here.after(path))
}

// A new chord is worked out from home, so that it doesn't depend on the ones before it, which would
// slowly wear the band's shape away.
fn Tour.stop_for(self, goal: Goal) -> Stop? {
  if @reached.get(goal) is some(stop) { return stop }
  planned = Stop(@home).after(try tune_to_chord(@home, goal))
  Stop(@start).after(follow_plan(@start, planned.board, goal) else try @by_way_of_home(planned))
}

// Takes the pegs from where they are to a chord that has been worked out from another board.
fn follow_plan(board: Board, planned: Board, goal: Goal) -> List<Board>? {
  claim if result is some(path) { lead_on_from(board, path) }

  boards = glide(board, planned.pegs)

  if boards[boards.size - 1].looks_like(planned) { return boards }

  // If something got in the pegs' way, they're tuned from where they stopped.
  boards + (try tune_to_chord(boards[boards.size - 1], goal))
}

// The tuner may have led one peg around another, so that there's no straight way to its chord. This
// goes back from the start to home, and on by the tuner's own steps.
fn Tour.by_way_of_home(self, planned: Stop) -> List<Board>? {
  if @start == @home { return travel(Stop(@start), planned) }

  // A reload has forgotten how the pegs came from home. If they can't just slide back, the tuner
  // shows the way again, by going to the chord that they play or by tuning up.
  chord = try Chord.of(strings_of(@start.band).map(string => string.note.number))
  ways: List<List<Board>?> = [
    [@home],
    tune_to_chord(@home, Goal(chord.root, chord.kind)),
    tuner.tune_up(@home),
  ]
  for way in ways {
    out = way else continue
    came = Stop(@home).after(out + slide_pegs(@start, out[out.size - 1].pegs).reversed())
    if travel(came, planned) is some(path) { return path }
  }

  none
}

// Takes the pegs straight there if nothing's in their way, and otherwise by way of the start.
fn travel(from: Stop, to: Stop) -> List<Board>? {
  claim if result is some(path) {
    lead_on_from(from.board, path) and path[path.size - 1].looks_like(to.board)
  }

  straight = glide(from.board, to.board.pegs)
  if straight[straight.size - 1].looks_like(to.board) { return straight }

  var boards: List<Board> = [from.board]
  for places in from.trail.value.reversed() + to.trail.value { step_on(edit boards, places) }
  for peg in to.board.pegs { match_contacts(edit boards, peg, to.board) }
  if boards[boards.size - 1].looks_like(to.board) { boards } else { none }
}

// A band that only brushes a peg is on it or off it, depending on which way the peg came. So this
// brings the peg in from each side, until it holds the band as it does on the target.
fn match_contacts(edit boards: List<Board>, peg: Peg, target: Board) {
  for nudge in nudges {
    if contact_count(boards[boards.size - 1], peg) == contact_count(target, peg) { return }
    step_on(edit boards, [Peg { ..peg, center: peg.center + nudge }])
    step_on(edit boards, [peg])
  }
}

fn contact_count(board: Board, peg: Peg) -> Int {
  board.band.contacts.count(contact => contact.post == :peg(peg.id))
}

// A step that the board refuses is left out, and `travel` checks where the pegs end up.
fn step_on(edit boards: List<Board>, places: [Peg]) {
  if step_pegs(boards[boards.size - 1], places) is some(next) { boards.push(next) }
}
