// Chooses notes for the spans, and lets each span tug at its own two pegs until it sounds its note.
// That can take the pegs far, and spans may split or join on the way.
import ./board { Board }
import ./chord { Kind }
import ./geometry { Point }
import ./note { height_of, hertz_of }
import ./pitch
import ./sliding { next_place, step_pegs }
import ./tolerance { exact_cents, passable_cents, patience }
import ./way { Way }

// Which notes the spans may be given.
pub type Aim = any_notes | chord(root: Int, kind: Kind)

// The pegs may not be able to reach the closest notes, so tugging goes on to try notes that are
// about this many semitones away. A fraction moves some of the notes and leaves the others.
const shifts = [0.0, 0.3, -0.3, 0.6, -0.6, 1.2, -1.2, 2.1, -2.1, 4.0]

// `error` is how many semitones out the worst span is at the end of the way.
data Outcome { way: Way, error: F64 }

fn in_semitones(cents: Int) -> F64 { F64(cents) / 100.0 }

// This is none if the pegs can't get near.
pub fn tug(board: Board, aim: Aim) -> Way? {
  claim if result is some(way) { way.starts_on(board) }

  var best: Way? = none, least_error = in_semitones(passable_cents)
  for shift in shifts {
    outcome = attempt(board, aim, shift)
    if outcome.error <= in_semitones(exact_cents) { return outcome.way }
    if outcome.error < least_error { (best, least_error) = (outcome.way, outcome.error) }
  }

  best
}

fn attempt(start: Board, aim: Aim, shift: F64) -> Outcome {
  claim result.way.starts_on(start)

  var way = Way(start), notes = List<Int>()
  var least_error = F64.infinity(), best_size = 1
  while least_error > in_semitones(exact_cents) and way.boards.size < best_size + patience {
    board = way.end()
    heights = pitch.frequencies(board.band).map(height_of)

    // The notes are chosen at the start, and again whenever spans have split or joined.
    if notes.size != heights.size {
      notes = choose_notes(heights.map(it => it + shift), aim) else break
    }

    error = worst_error(heights, notes)
    if error < least_error - 0.001 { (least_error, best_size) = (error, way.boards.size) }
    way.add(step_toward(board, notes) else break)
  }

  way.truncate(best_size)
  Outcome { way, error: least_error }
}

fn worst_error(heights: [F64], notes: [Int]) -> F64 {
  var worst = 0.0
  for i, height in heights { worst = max(worst, (height - F64(notes[i])).abs()) }
  worst
}

// Gives each span a note near its height. This is none if there are too few spans for the chord.
fn choose_notes(heights: [F64], aim: Aim) -> List<Int>? {
  :chord(root, kind) = aim else return heights.map(height => height.round().to_int_clamped())
  tones = kind.steps.map(step => (root + step).floor_mod(12))
  var notes = heights.map(height => nearest_note(height, tones))

  // A tone that's been left out goes to the nearest span whose own tone is doubled.
  for tone in tones {
    if notes.any(note => note.floor_mod(12) == tone) { continue }
    spare = try List
      .filled_by(notes.size, i => i)
      .filter(i => notes.count(note => (note - notes[i]) % 12 == 0) > 1)
      .min_by(i => (F64(nearest_note(heights[i], [tone])) - heights[i]).abs())
    notes[spare] = nearest_note(heights[spare], [tone])
  }

  notes
}

// The nearest note that's one of these tones, in any octave.
fn nearest_note(height: F64, tones: [Int]) -> Int {
  tones
      .map(tone => tone + 12 * ((height - F64(tone)) / 12.0).round().to_int_clamped())
      .min_by(note => (F64(note) - height).abs())
    else panic("a chord has tones")
}

// A span that's flat draws its two pegs together, and one that's sharp pushes them apart. Each peg
// goes only part of the way, since its other span and the shared tension are changing too.
fn step_toward(board: Board, notes: [Int]) -> Board? {
  (spans, frequencies) = (board.band.spans(), pitch.frequencies(board.band))
  var pegs = copy board.pegs
  for place, peg in board.pegs {
    var pull = Point(0.0, 0.0)
    for i, span in spans {
      excess = (span.line.end - span.line.start) * (1.0 - frequencies[i] / hertz_of(notes[i]))
      if span.from == :peg(peg.id) { pull += excess }
      if span.to == :peg(peg.id) { pull -= excess }
    }

    turns = max(spans.count(span => span.from == :peg(peg.id)), 1)
    pegs[place].center = next_place(pegs, peg, peg.center + pull * (0.35 / F64(turns)))
  }

  step_pegs(board, pegs)
}
