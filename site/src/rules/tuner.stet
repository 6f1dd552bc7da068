// Tunes the band the only way that it can be tuned, which is by moving its pegs. They move in the
// same steps as under the player's hand, so the band goes on catching and slipping meanwhile.
import ./board { Board, lead_on_from }
import ./chord { Kind }
import ./geometry { Line, Point }
import ./note { height_of, hertz_of }
import ./peg { Peg }
import ./pitch
import ./sliding { moves_only, next_place, step_pegs, stride }
import ./strings { worst_cents }
import ./truing { true_up }

pub type Goal = nearest_notes | chord(root: Int, kind: Kind)

// These are in semitones. The tuner aims for the first, and settles for the second in a tangle,
// where spans share so many pegs that they can't all be tuned at once.
const exact = 0.02
const passable = 0.3

// An attempt is given up after this many steps without getting any closer.
const patience = 40

// The pegs may not be able to reach the closest notes, so the tuner goes on to try notes that are
// about this many semitones away. A fraction moves some of the notes and leaves the others.
const shifts = [0.0, 0.3, -0.3, 0.6, -0.6, 1.2, -1.2, 2.1, -2.1, 4.0]

// The boards along the way, and how far out the worst span is on the last of them.
data Attempt { boards: List<Board>, error: F64 }

// Returns each board along the way, or none if the pegs can't get near.
pub fn tune(board: Board, goal: Goal) -> List<Board>? {
  claim if result is some(boards) { lead_on_from(board, boards) }

  var best: List<Board>? = none, least_error = passable
  for shift in shifts {
    attempt = approach(board, goal, shift)
    if attempt.error <= exact { return attempt.boards }
    if attempt.error < least_error { (best, least_error) = (attempt.boards, attempt.error) }
  }

  best
}

// Tune up keeps the spans' own notes if it can get each of them within this many cents.
const keepable = 30

// Returns each board along the way, or none if the pegs can't get near any notes.
pub fn tune_up(board: Board) -> List<Board>? {
  claim if result is some(boards) { lead_on_from(board, boards) }

  kept = true_up(board)
  if worst_cents(kept[kept.size - 1].band) <= keepable { return kept }
  others = try tune(board, :nearest_notes)
  others + true_up(others[others.size - 1])[1..]
}

// Takes the pegs from where they are to a chord that has been worked out from another board.
pub fn follow_plan(board: Board, planned: Board, goal: Goal) -> List<Board>? {
  claim if result is some(path) { lead_on_from(board, path) }

  boards = glide(board, planned.pegs)

  if boards[boards.size - 1].looks_like(planned) { return boards }

  // If something got in the pegs' way, they're tuned from where they stopped.
  boards + (try tune(boards[boards.size - 1], goal))
}

// Moves all the pegs in straight lines, so that they arrive together.
pub fn glide(start: Board, places: [Peg]) -> List<Board> {
  claim lead_on_from(start, result)
  claim moves_only(start, result[result.size - 1], places)

  paths = places.filter_map(
    place => (place.id, Line { start: (try start.peg(place.id)).center, end: place.center })
  )
  longest = paths.map(((_, path)) => path.length()).max() else 0.0
  steps = (longest / stride).ceil().to_int_clamped()

  var boards: List<Board> = [start]
  for done in 1..=steps {
    moves = paths.map(((id, path)) => Peg { id, center: path.point_at(F64(done) / F64(steps)) })

    // The last step goes to the very places, so that rounding doesn't leave a peg just short.
    boards.push(
      step_pegs(boards[boards.size - 1], if done == steps { places } else { moves }) else break
    )
  }

  boards
}

fn approach(start: Board, goal: Goal, shift: F64) -> Attempt {
  claim lead_on_from(start, result.boards)

  var boards: List<Board> = [start], notes = List<Int>()
  var least_error = F64.infinity(), best_size = 1
  while least_error > exact and boards.size < best_size + patience {
    board = boards[boards.size - 1]
    heights = pitch.frequencies(board.band).map(height_of)

    // The notes are chosen at the start, and again whenever spans have split or joined.
    if notes.size != heights.size {
      notes = choose_notes(heights.map(it => it + shift), goal) else break
    }

    error = worst_error(heights, notes)
    if error < least_error - 0.001 { (least_error, best_size) = (error, boards.size) }
    boards.push(step_toward(board, notes) else break)
  }

  boards.truncate(best_size)
  Attempt { boards, error: least_error }
}

fn worst_error(heights: [F64], notes: [Int]) -> F64 {
  var worst = 0.0
  for i, height in heights { worst = max(worst, (height - F64(notes[i])).abs()) }
  worst
}

// Gives each span a note near its height. This is none if there are too few spans for the chord.
fn choose_notes(heights: [F64], goal: Goal) -> List<Int>? {
  :chord(root, kind) = goal else return heights.map(height => height.round().to_int_clamped())
  tones = kind.steps.map(step => (root + step).floor_mod(12))
  var notes = heights.map(height => nearest_note(height, tones))

  // A tone that's been left out goes to the nearest span whose own tone is doubled.
  for tone in tones {
    if notes.any(note => note.floor_mod(12) == tone) { continue }
    spare = try List
      .filled_by(notes.size, i => i)
      .filter(i => notes.count(note => (note - notes[i]) % 12 == 0) > 1)
      .min_by(i => (F64(nearest_note(heights[i], [tone])) - heights[i]).abs())
    notes[spare] = nearest_note(heights[spare], [tone])
  }

  notes
}

// The nearest note that's one of these tones, in any octave.
fn nearest_note(height: F64, tones: [Int]) -> Int {
  tones
      .map(tone => tone + 12 * ((height - F64(tone)) / 12.0).round().to_int_clamped())
      .min_by(note => (F64(note) - height).abs())
    else panic("a chord has tones")
}

// A span that's flat draws its two pegs together, and one that's sharp pushes them apart. Each peg
// goes only part of the way, since its other span and the shared tension are changing too.
fn step_toward(board: Board, notes: [Int]) -> Board? {
  (spans, frequencies) = (board.band.spans(), pitch.frequencies(board.band))
  var pegs = copy board.pegs
  for place, peg in board.pegs {
    var pull = Point(0.0, 0.0)
    for i, span in spans {
      excess = (span.line.end - span.line.start) * (1.0 - frequencies[i] / hertz_of(notes[i]))
      if span.from == :peg(peg.id) { pull += excess }
      if span.to == :peg(peg.id) { pull -= excess }
    }

    turns = max(spans.count(span => span.from == :peg(peg.id)), 1)
    pegs[place].center = next_place(pegs, peg, peg.center + pull * (0.35 / F64(turns)))
  }

  step_pegs(board, pegs)
}
