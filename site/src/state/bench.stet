// The board that's on the bench, and what follows from it.
import ../rules/chord { Chord }
import ../rules/shapes { Shape }
import ../rules/strings { strings_of }

pub var board = Shape.shoebox.board()

pub live in_band_order = strings_of(@board.band)
pub live low_to_high = @in_band_order.sorted_by(string => string.hertz)
pub live harmony = Chord.of(@in_band_order.map(string => string.note.number))
