// The player's board and song as they were at one time, which is what a step of Undo holds.
import ./board { Board }
import ./score
import ./song { Song }
import ./tour { Tour }

// Tells a change to a board or a song from another one altogether, since a change keeps its origin.
// One that's `loaded` was there when the page began, and one that's `opened` came later, from a
// shape, a step or a link. The numbers only tell them apart.
pub type Origin = loaded(Int) | opened(Int)

// `tour` has the board, and where the tuner has taken its pegs since it was last changed by hand.
pub data Version { tour: Tour, board_origin: Origin, song: Song, song_origin: Origin }

// The version that follows when a board is opened, and perhaps a song. Whichever of them is new
// gets the origin, and this is none if neither is.
pub fn Version.after_opening(self, board: Board, song: Song?, origin: Origin) -> Version? {
  is_new_board = not board.looks_like(@tour.board())
  is_new_song = song is some(given) and score.write(given) != score.write(@song)
  if not is_new_board and not is_new_song { return none }

  var next = copy self
  if is_new_board {
    (next.tour, next.board_origin) = (Tour(board, board), origin)
  }

  if is_new_song and song is some(given) { (next.song, next.song_origin) = (given, origin) }
  next
}
