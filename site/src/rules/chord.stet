// Names the chord that some notes make. Any notes at all get a name, since the ones that don't fit
// the best match are listed as added.
import ./spelling { Spelling }

// `steps` are semitones above the root. If two kinds fit equally well, the earlier one is chosen.
pub table Kind    | suffix: Str | words: Str                        | steps: [Int] {
  major           | ""          | "major"                           | [0, 4, 7]
  minor           | "m"         | "minor"                           | [0, 3, 7]
  sus4            | "sus4"      | "suspended fourth"                | [0, 5, 7]
  sus2            | "sus2"      | "suspended second"                | [0, 2, 7]
  diminished      | "dim"       | "diminished"                      | [0, 3, 6]
  augmented       | "aug"       | "augmented"                       | [0, 4, 8]
  dominant7       | "7"         | "dominant seventh"                | [0, 4, 7, 10]
  major7          | "maj7"      | "major seventh"                   | [0, 4, 7, 11]
  minor7          | "m7"        | "minor seventh"                   | [0, 3, 7, 10]
  major6          | "6"         | "major sixth"                     | [0, 4, 7, 9]
  minor6          | "m6"        | "minor sixth"                     | [0, 3, 7, 9]
  half_diminished | "m7♭5"      | "half-diminished"                 | [0, 3, 6, 10]
  diminished7     | "dim7"      | "diminished seventh"              | [0, 3, 6, 9]
  minor_major7    | "mMaj7"     | "minor-major seventh"             | [0, 3, 7, 11]
  suspended7      | "7sus4"     | "suspended seventh"               | [0, 5, 7, 10]
  dominant9       | "9"         | "dominant ninth"                  | [0, 2, 4, 7, 10]
  major9          | "maj9"      | "major ninth"                     | [0, 2, 4, 7, 11]
  minor9          | "m9"        | "minor ninth"                     | [0, 2, 3, 7, 10]
  six_nine        | "6add9"     | "six-nine"                        | [0, 2, 4, 7, 9]
  minor11         | "m11"       | "minor eleventh"                  | [0, 2, 3, 5, 7, 10]
  open_dominant7  | "7no5"      | "seventh without its fifth"       | [0, 4, 10]
  open_major7     | "maj7no5"   | "major seventh without its fifth" | [0, 4, 11]
  open_minor7     | "m7no5"     | "minor seventh without its fifth" | [0, 3, 10]
  power           | "5"         | "power chord"                     | [0, 7]
  single          | ""          | "alone"                           | [0]
}

const step_names: List<Text> = ["1", "♭9", "9", "♯9", "3", "11", "♯11", "5", "♭13", "13", "♭7", "7"]

// The root and the bass are semitones above C, and `added` has semitones above the root.
pub data Chord { root: Int, kind: Kind, added: List<Int> = [], bass: Int }

fn is_sounding(notes: [Int], number: Int) -> Bool {
  // Some note is a whole number of octaves away.
  claim result == any note in notes { (note - number) % 12 == 0 }

  notes.any(note => note.floor_mod(12) == number.floor_mod(12))
}

// Each root and kind whose notes are all sounding.
fn chords_within(notes: [Int]) -> List<(Int, Kind)> {
  claim every (root, kind) in result {
    0 <= root < 12 and every step in kind.steps { is_sounding(notes, root + step) }
  }

  claim notes.is_empty() or not result.is_empty()

  candidates = Kind.all.flat_map(kind => List.filled_by(12, root => (root, kind)))

  // If nothing else fits, one of the notes does by itself.
  prove if notes.size > 0 { candidates.has((notes[0].floor_mod(12), Kind.single)) }
  prove if notes.size > 0 {
    Kind.single.steps.all(step => is_sounding(notes, notes[0].floor_mod(12) + step))
  }

  candidates.filter(((root, kind)) => kind.steps.all(step => is_sounding(notes, root + step)))
}

pub fn Chord.of(notes: [Int]) -> Chord? {
  // Any notes at all have a chord.
  claim (result is none) == notes.is_empty()

  // Its bass is the lowest of them.
  claim if result is some(chord) {
    every note in notes {
      if notes.all(other => note <= other) { chord.bass == note.floor_mod(12) }
    }
  }

  // The name accounts for every note that's sounding, and for no other.
  claim if result is some(chord) {
    every step in 0..12 {
      is_sounding(notes, chord.root + step) == (chord.kind.steps.has(step) or chord.added.has(step))
    }
  }

  // Its root and its added notes are within an octave, and it adds none that it has already.
  claim if result is some(chord) {
    0 <= chord.root < 12
      and every step in chord.added { 0 < step < 12 and not chord.kind.steps.has(step) }
  }

  bass = (try notes.min()).floor_mod(12)
  matches = chords_within(notes)

  // An exact fit is best, then a full chord that stands on the bass, and then the largest.
  tone_count = Set.of(notes.map(note => note.floor_mod(12))).size
  (root, kind) = try matches.min_by(((root, kind)) => {
    size = kind.steps.size
    (size != tone_count, root != bass or size < 3, -size, root != bass)
  })

  added = List
    .filled_by(12, step => step)
    .filter(step => is_sounding(notes, root + step) and not kind.steps.has(step))
  Chord { root, kind, added, bass }
}

// Whether the notes are all of this chord's and no others, in any octaves.
pub fn Chord.is_made_by(self, notes: [Int]) -> Bool {
  12.all_below(
    step => is_sounding(notes, @root + step) == (@kind.steps.has(step) or @added.has(step))
  )
}

// The chord as a songbook writes it, such as "Am7/C". This leaves out its added notes.
pub fn Chord.symbol(self, names: Spelling) -> Text {
  if @kind == :single {
    return ([0] + @added).map(step => names.name_of(@root + step)).join("·")
  }

  over = if @bass == @root { "" } else { "/{names.name_of(@bass)}" }
  "{names.name_of(@root)}{@kind.suffix}{over}"
}

// The rest of the symbol, such as "add 9 11".
pub fn Chord.additions(self) -> Text {
  if @kind == :single or @added.is_empty() { return "" }
  "add {@added.map(step => step_names[step]).join(" ")}"
}

pub fn Chord.in_words(self, names: Spelling) -> Text {
  if @kind == :single and @added.size == 1 { return interval_name(@added[0]) }
  if @kind == :single and @added.size > 1 { return "A cluster of notes" }

  var words = "{names.name_of(@root)} {@kind.words}"
  if @bass != @root { words += " over {names.name_of(@bass)}" }
  match @added.map(step => names.name_of(@root + step)) {
    [] => words
    [only] => "{words}, with {only} added"
    [first, second] => "{words}, with {first} and {second} added"
    else => "{words}, with {@added.size} notes added"
  }
}

table interval_name(semitones: Int) -> Str {
  1    => "A semitone apart"
  2    => "A whole tone apart"
  3    => "A minor third apart"
  4    => "A major third apart"
  5    => "A fourth apart"
  6    => "A tritone apart"
  7    => "A fifth apart"
  8    => "A minor sixth apart"
  9    => "A major sixth apart"
  10   => "A minor seventh apart"
  else => "A major seventh apart"
}
