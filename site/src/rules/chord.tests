fn described(notes: [Int]) -> Text {
  chord = Chord.of(notes) else return "nothing"
  "{chord.symbol()}|{chord.additions()}|{chord.in_words()}"
}

expect described([]) == "nothing"
expect described([67, 48, 64, 60]) == "C||C major"
expect described([52, 60, 67]) == "C/E||C major over E"
expect described([57, 60, 64]) == "Am||A minor"
expect described([55, 59, 62, 65]) == "G7||G dominant seventh"
expect described([59, 62, 65, 69]) == "Bm7♭5||B half-diminished"
expect described([53, 57, 60, 64, 67]) == "Fmaj9||F major ninth"
expect described([60, 62, 64, 67]) == "C|add 9|C major, with D added"
expect described([50, 52, 53, 55, 57]) == "Dm|add 9 11|D minor, with E and G added"
expect described([50, 62]) == "D||D alone"
expect described([62, 66]) == "D·F♯||A major third apart"
expect described([60, 61, 62]) == "C·C♯·D||A cluster of notes"

test "the bass decides between two names for the same notes" {
  expect described([57, 60, 64, 67]) == "Am7||A minor seventh"
  expect described([69, 60, 64, 67]) == "C6||C major sixth"
}

test "any notes have a name, whatever their order" (first: u8, others: List<u8>) {
  notes = ([first] + others).map(note => Int(note))
  expect Chord.of(notes) is not none
  expect Chord.of(notes) == Chord.of(notes.reversed())
}

test "every kind is recognized on every root" {
  (kind, root) = (each(Kind.all), each(0..12))
  expect Chord.of(kind.steps.map(step => 48 + root + step)) == Chord { root, kind, bass: root }
}
