import ./chord { Chord }
import ./samples { notes_of, numbers_of }
import ./spelling { Spelling }

expect Shape.all.all(shape => notes_of(shape.board()).all(note => note.is_in_tune()))

test "each shape makes the chord that it was drawn for" {
  chords = Shape.all.filter_map(shape => Chord.of(numbers_of(shape.board())))
  expect chords.map(chord => chord.symbol(Spelling.plain()))
    == ["Cmaj7", "Am", "B♭maj7", "Dm", "Dm9", "C6add9/E"]
}
