// Carries out a change to the player's board or song. It keeps the bench, the stage and the playing
// song in step, and says when the player's hand has the board to itself.
import ../rules/board { Board }
import ../rules/song { Song }
import ../rules/tour { Tour }
import ../rules/way { Way }
import ./bench
import ./spotlight
import ./stage

// While the player is holding a peg or the band, nothing else may change the board.
pub var is_held = false

// What's seen and heard always catches up.
tested claim @is_held
  or stage.is_animating
  or spotlight.is_sliding
  or stage.shown_board == (spotlight.slide_target else spotlight.lit_or_own_board)

// A song never plays under the player's hand.
tested claim not (spotlight.is_song_playing and @is_held)

// If the song is playing, this stops it, and makes its lit step's board the player's own.
pub fn open_lit_step() {
  if spotlight.stop_on_lit_step() is some(board) { open(board) }
}

// Gets the board ready for a command that moves or changes its pegs. Returns false, and does
// nothing, while the player is holding it.
pub fn begin() -> Bool {
  if @is_held { return false }
  open_lit_step()
  true
}

pub fn take_hold() { @is_held = true }

// Puts back whatever has been moved since the player took hold.
pub fn revert() {
  @is_held = false
  stage.show(bench.own_board, twang: 0.0)
}

// Makes the end of the way the player's own board, and plays through to it. `toured` is the tour
// that has come to it, if the tuner moved the pegs.
pub fn keep(take way: Way, milliseconds: F64 = 0.0, twang: F64 = 0.35, take toured: Tour? = none) {
  bench.set_board(way.end(), toured)
  @is_held = false
  stage.animate(way, milliseconds, twang)
}

pub fn keep_song(take changed: Song) {
  if changed.steps.is_empty() { spotlight.stop_song() }
  bench.set_song(changed)
}

pub fn open(board: Board, song: Song? = none) {
  spotlight.stop_song()
  bench.open(board, song)
  stage.cut_to_own_board()
}

pub fn undo() {
  spotlight.stop_song()
  if not @is_held and bench.step_back() { stage.cut_to_own_board() }
}

pub fn redo() {
  spotlight.stop_song()
  if not @is_held and bench.step_forward() { stage.cut_to_own_board() }
}
