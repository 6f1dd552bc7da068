import ./samples { board_of, pair_text }
import ./shapes { Shape }
import ./strings { strings_of }

fn first_bars(pattern: Pattern) -> Text {
  strings = strings_of(Shape.shoebox.board().band)
  List.filled_by(12, beat => pattern.string_at(beat, strings).note.name()).join(" ")
}

expect first_bars(:rippling) == "C3 G3 B3 C4 E4 G4 E4 C4 B3 G3 C3 G3"
expect first_bars(:folk) == "C3 G4 G3 E4 C3 C4 G3 B3 C3 G4 G3 E4"
expect first_bars(:circling) == "C4 B3 G4 E4 G3 C3 C4 B3 G4 E4 G3 C3"

test "every pattern can be played on two strings" (pattern: Pattern, beat: Size) {
  strings = strings_of(board_of(pair_text).band)
  expect strings.has(pattern.string_at(beat, strings))
}
