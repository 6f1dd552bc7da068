import ./chord { Chord }
import ./note { Note }
import ./pitch
import ./spelling { Spelling }

fn notes_of(shape: Shape) -> List<Note> { pitch.frequencies(shape.board().band).map(Note.nearest) }

expect Shape.all.all(shape => notes_of(shape).all(note => note.is_in_tune()))

test "each shape makes the chord that it was drawn for" {
  chords = Shape.all.filter_map(shape => Chord.of(notes_of(shape).map(note => note.number)))
  expect chords.map(chord => chord.symbol(Spelling.plain()))
    == ["Cmaj7", "Am", "B♭maj7", "Dm", "Dm9", "C6add9/E"]
}
