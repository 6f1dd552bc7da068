import ./pulling { pinch, pull }
import ./samples { Spot, board_of, dragged_shape, pair_text }
import ./shapes { Shape }
import ./spelling { Spelling }
import ./strings { strings_of }

fn first_bars(pattern: Pattern) -> Text {
  strings = strings_of(Shape.shoebox.board().band)
  List
    .filled_by(12, note_index => pattern.string_at(note_index, strings).note.name(Spelling.plain()))
    .join(" ")
}

expect first_bars(:rippling) == "C3 G3 B3 C4 E4 G4 E4 C4 B3 G3 C3 G3"
expect first_bars(:folk) == "C3 G4 G3 E4 C3 C4 G3 B3 C3 G4 G3 E4"
expect first_bars(:circling) == "C4 B3 G4 E4 G3 C3 C4 B3 G4 E4 G3 C3"

test "every pattern can be played on two strings" (pattern: Pattern, note_index: Size) {
  strings = strings_of(board_of(pair_text).band)
  expect strings.has(pattern.string_at(note_index, strings))
}

test "in a tangle, even while it's pulled, Up and down runs along the keys and back" (
  seed: u16,
  spot: Spot,
) {
  var board = dragged_shape(seed, 3)
  if pinch(board, 0, spot.point()) is some(held) { board = pull(held, spot.point()) }

  strings = strings_of(board.band)
  keys = from_lowest(strings)
  for note_index, key in keys + keys.reversed()[1..] {
    expect Pattern.rippling.string_at(note_index, strings) == key
  }
}
