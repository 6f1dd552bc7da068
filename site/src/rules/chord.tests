import ./spelling { Spelling }

fn described(notes: [Int]) -> Text {
  chord = Chord.of(notes) else return "nothing"
  "{chord.symbol(Spelling.plain())}|{chord.additions()}|{chord.in_words(Spelling.plain())}"
}

expect described([]) == "nothing"
expect described([67, 48, 64, 60]) == "C||C major"
expect described([52, 60, 67]) == "C/E||C major over E"
expect described([57, 60, 64]) == "Am||A minor"
expect described([55, 59, 62, 65]) == "G7||G dominant seventh"
expect described([59, 62, 65, 69]) == "Bm7♭5||B half-diminished"
expect described([53, 57, 60, 64, 67]) == "Fmaj9||F major ninth"
expect described([60, 62, 64, 67]) == "C|add 9|C major, with D added"
expect described([50, 52, 53, 55, 57]) == "Dm|add 9 11|D minor, with E and G added"
expect described([50, 62]) == "D||D alone"
expect described([62, 66]) == "D·F♯||A major third apart"
expect described([60, 61, 62]) == "C·C♯·D||A cluster of notes"

test "the bass decides between two names for the same notes" {
  expect described([57, 60, 64, 67]) == "Am7||A minor seventh"
  expect described([69, 60, 64, 67]) == "C6||C major sixth"
}

test "any notes have a name, whatever their order" (first: u8, others: List<u8>) {
  notes = ([first] + others).map(note => Int(note))
  expect Chord.of(notes) is not none
  expect Chord.of(notes) == Chord.of(notes.reversed())
}

test "every kind is recognized on every root" {
  (kind, root) = (each(Kind.all), each(0..12))
  expect Chord.of(kind.steps.map(step => 48 + root + step)) == Chord { root, kind, bass: root }
}

// These are written out from music theory, and not from the code's tables. A chord's notes are
// those that it has on C.
const scale: List<Text> = ["C", "C♯", "D", "E♭", "E", "F", "F♯", "G", "A♭", "A", "B♭", "B"]

table notes_on_c(word: Str) -> Str {
  ""        => "C E G"
  "m"       => "C E♭ G"
  "sus4"    => "C F G"
  "sus2"    => "C D G"
  "dim"     => "C E♭ F♯"
  "aug"     => "C E A♭"
  "7"       => "C E G B♭"
  "maj7"    => "C E G B"
  "m7"      => "C E♭ G B♭"
  "6"       => "C E G A"
  "m6"      => "C E♭ G A"
  "m7♭5"    => "C E♭ F♯ B♭"
  "dim7"    => "C E♭ F♯ A"
  "mMaj7"   => "C E♭ G B"
  "7sus4"   => "C F G B♭"
  "9"       => "C E G B♭ D"
  "maj9"    => "C E G B D"
  "m9"      => "C E♭ G B♭ D"
  "6add9"   => "C E G A D"
  "m11"     => "C E♭ G B♭ D F"
  "7no5"    => "C E B♭"
  "maj7no5" => "C E B"
  "m7no5"   => "C E♭ B♭"
  "5"       => "C G"
  else      => "unknown"
}

fn tone_of(letter: Str) -> Int {
  scale.find_where(it => it == letter) else panic("not a note")
}

// An addition such as "♭13" counts up the major scale.
fn semitones_of(addition: Str) -> Int {
  if addition.strip_prefix("♭") is some(rest) { return semitones_of(rest) - 1 }
  if addition.strip_prefix("♯") is some(rest) { return semitones_of(rest) + 1 }
  [0, 2, 4, 5, 7, 9, 11][((addition.to_int() else panic("not a number")) - 1) % 7]
}

// The bass and the tones that a musician would play from a label.
fn played_from(symbol: Str, additions: Str) -> (Int, List<Int>) {
  if symbol.contains("·") {
    tones = symbol.split_text("·").map(letter => tone_of(letter))
    return (tones[0], tones.sorted())
  }

  (name, over) = symbol.cut('/')
  letter = scale.filter(it => name.starts_with(it)).max_by(it => it.size) else panic("no root")
  steps = notes_on_c(name[letter.size..]).words().map(word => tone_of(word))
    + additions.replace("add", "").words().map(word => semitones_of(word))
  (tone_of(over else letter), steps.map(step => (tone_of(letter) + step) % 12).sorted())
}

test "every label reads back as the notes that it was made from, over every bass" {
  set_time_limit(120s)
  bass = each(0..12)
  for others in 1..2048 {
    steps = List.filled_by(11, i => i + 1).filter(step => ((others >> (step - 1)) & 1) == 1)
    notes = steps.map(step => 60 + (bass + step) % 12) + [48 + bass]
    chord = Chord.of(notes) else panic("any notes have a chord")
    expect played_from(chord.symbol(Spelling.plain()), chord.additions())
      == (bass, notes.map(note => note % 12).sorted())
  }
}

test "notes that make a known chord are never named with additions, whichever is lowest" {
  kind = each(Kind.all)
  for bass in kind.steps {
    expect Chord.of(kind.steps.map(step => 60 + step) + [48 + bass]) is some(chord)
      and chord.added.is_empty()
  }
}
