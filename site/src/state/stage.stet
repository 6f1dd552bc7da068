// The board that's seen and heard, and the animation by which it catches up with the player's own.
import ../rules/board { Board }
import ../rules/chord { Chord }
import ../rules/strings { from_lowest, note_numbers, strings_of }
import ../rules/way { Way }
import ./bench
import ./ringing

// This may be in the middle of a drag, an animation or a song's slide.
pub var shown_board = bench.own_board

pub live in_band_order = strings_of(@shown_board.band)
pub live low_to_high = from_lowest(@in_band_order)
pub live notes = note_numbers(@in_band_order)
pub live harmony = Chord.of(@notes)
pub live is_animating = animate.running

// `twang` is how hard a span sounds if it has just been made, by a split or a join.
pub fn show(take next: Board, twang: F64 = 0.35) {
  before = strings_of(@shown_board.band)
  @shown_board = next
  ringing.follow(before, @in_band_order, twang)
}

// Whatever is ringing keeps its pitch, until the next `show`.
pub fn show_unheard(take next: Board) { @shown_board = next }

// Plays through the way, and ends on the player's own board.
pub action animate(way: Way, milliseconds: F64, twang: F64) {
  restart if running

  // A pluck's recoil is too brief to see, and waiting for a frame would only delay its sound.
  if milliseconds > 30.0 {
    start = await Window.next_frame()
    loop {
      progress = (await Window.next_frame() - start) / milliseconds
      place = (progress * F64(way.boards.size)).to_int_clamped()
      show(way.boards.get(place) else break, twang: twang)
    }
  }

  show(bench.own_board, twang: twang)
}

pub fn stop_animation() { animate.stop() }

// Goes straight to the animation's end, and sounds whatever it would have split or joined.
pub fn skip_animation() {
  animate.stop()
  if @shown_board != bench.own_board { show(bench.own_board) }
}

// Shows the player's own board in place of whatever was there, and sounds no span.
pub fn cut_to_own_board() {
  animate.stop()
  show(bench.own_board, twang: 0.0)
}
