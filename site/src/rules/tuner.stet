// Tunes the band the only way that it can be tuned, which is by moving its pegs. They move in the
// same steps as under the player's hand, so the band goes on catching and slipping meanwhile.
import ./board { Board }
import ./chord { Kind }
import ./geometry { Line, Point }
import ./note { height_of, hertz_of }
import ./peg { Peg }
import ./pitch
import ./sliding { next_place, step_pegs, stride }

pub type Goal = nearest_notes | chord(root: Int, kind: Kind)

// In semitones, so this is two cents.
const tolerance = 0.02

const most_steps = 250

// The pegs may have no room to reach the closest notes, so the tuner goes on to try notes that are
// about this many semitones away.
const shifts = [0.0, 1.0, -1.0, 2.0, -2.0, 4.0, 6.0]

// Returns each board along the way, or none if the pegs can't get there.
pub fn tune(board: Board, goal: Goal) -> List<Board>? {
  for shift in shifts {
    if approach(board, goal, shift) is some(boards) { return boards }
  }

  none
}

// Tuning each chord from the last would slowly wear the band's shape away. So this works out the
// chord for `home`, the shape that the player made, and takes the pegs there from where they are.
pub fn retune(board: Board, home: Board, goal: Goal) -> List<Board>? {
  planned = try (try tune(home, goal)).last()
  boards = glide(board, planned.pegs)

  // If something got in the pegs' way, they're tuned from where they stopped.
  boards + (try tune(boards[boards.size - 1], goal))
}

// Moves all the pegs in straight lines, so that they arrive together.
fn glide(start: Board, places: [Peg]) -> List<Board> {
  paths = places.filter_map(
    place => (place.id, Line { start: (try start.peg(place.id)).center, end: place.center })
  )
  longest = paths.map(((_, path)) => path.length()).max() else 0.0
  steps = (longest / stride).ceil().to_int_clamped()

  var boards: List<Board> = [start]
  for done in 1..=steps {
    moves = paths.map(((id, path)) => Peg { id, center: path.point_at(F64(done) / F64(steps)) })
    boards.push(step_pegs(boards[boards.size - 1], moves) else break)
  }

  boards
}

fn approach(start: Board, goal: Goal, shift: F64) -> List<Board>? {
  var boards: List<Board> = [start], notes = List<Int>()
  for _ in 0..most_steps {
    board = boards[boards.size - 1]
    heights = pitch.frequencies(board.band).map(height_of)

    // The notes are chosen at the start, and again whenever spans have split or joined.
    if notes.size != heights.size {
      notes = try choose_notes(heights.map(it => it + shift), goal)
    }

    if heights.size.all_below(i => heights[i].is_near(F64(notes[i]), tolerance)) { return boards }
    boards.push(try step_toward(board, notes))
  }

  none
}

// Gives each span a note near its height. This is none if there are too few spans for the chord.
fn choose_notes(heights: [F64], goal: Goal) -> List<Int>? {
  :chord(root, kind) = goal else return heights.map(height => height.round().to_int_clamped())
  tones = kind.steps.map(step => (root + step).floor_mod(12))
  var notes = heights.map(height => nearest_note(height, tones))

  // A tone that's been left out goes to the nearest span whose own tone is doubled.
  for tone in tones {
    if notes.any(note => note.floor_mod(12) == tone) { continue }
    spare = try List
      .filled_by(notes.size, i => i)
      .filter(i => notes.count(note => (note - notes[i]) % 12 == 0) > 1)
      .min_by(i => (F64(nearest_note(heights[i], [tone])) - heights[i]).abs())
    notes[spare] = nearest_note(heights[spare], [tone])
  }

  notes
}

// The nearest note that's one of these tones, in any octave.
fn nearest_note(height: F64, tones: [Int]) -> Int {
  tones
      .map(tone => tone + 12 * ((height - F64(tone)) / 12.0).round().to_int_clamped())
      .min_by(note => (F64(note) - height).abs())
    else panic("a chord has tones")
}

// A span that's flat draws its two pegs together, and one that's sharp pushes them apart. Each peg
// goes only part of the way, since its other span and the shared tension are changing too.
fn step_toward(board: Board, notes: [Int]) -> Board? {
  (spans, frequencies) = (board.band.spans(), pitch.frequencies(board.band))
  var pegs = copy board.pegs
  for place, peg in board.pegs {
    var pull = Point(0.0, 0.0)
    for i, span in spans {
      excess = (span.line.end - span.line.start) * (1.0 - frequencies[i] / hertz_of(notes[i]))
      if span.from == :peg(peg.id) { pull += excess }
      if span.to == :peg(peg.id) { pull -= excess }
    }

    pegs[place].center = next_place(pegs, peg, peg.center + pull * 0.25)
  }

  step_pegs(board, pegs)
}
