// While the song plays, its lit step's board is shown in place of the player's own, and the pegs
// slide from one step to the next. performing.stet says when.
import ../rules/board { Board }
import ../rules/song { Step }
import ../rules/way { Way }
import ./bench
import ./ringing
import ./stage

pub var is_song_playing = false
pub var lit: Step? = none

// A song that has stopped leaves no step lit.
tested claim @is_song_playing or @lit is none

// What's shown once nothing is moving, and so what the player's commands act on.
pub live lit_or_own_board = if @lit is some(step) { step.board.value } else { bench.own_board }

// Where the song is sliding the pegs to, from then until its next step is lit.
pub var slide_target: Board? = none
pub live is_sliding = slide.running

pub fn start_song() { @is_song_playing = true }

pub fn light(step: Step) {
  stage.stop_animation()
  @lit = step
  replace_shown()
}

// Brings back the player's own board.
pub fn stop_song() {
  claim never uses Storage.set

  @is_song_playing = false
  if @lit.take() is not none { replace_shown() }
}

// Leaves the lit step's board showing, and returns it. This does nothing if no step is lit.
pub fn stop_on_lit_step() -> Board? {
  step = try copy @lit
  replace_shown()
  (@is_song_playing, @lit) = (false, none)
  step.board.value
}

// What was ringing is damped, or it would swoop to an unrelated span between the same two numbers.
fn replace_shown() {
  slide.stop()
  arrived = @slide_target.take()
  if not (arrived else stage.shown_board).looks_like(@lit_or_own_board) { ringing.damp() }
  if arrived is not none or stage.shown_board != @lit_or_own_board {
    stage.show(@lit_or_own_board, twang: 0.0)
  }
}

// Ringing notes catch up only once the pegs have arrived, so a step's last note is heard in tune.
pub action slide(way: Way, time: Duration) {
  restart if running

  @slide_target = way.end()
  start = Clock.monotonic()
  loop {
    _ = await Window.next_frame()
    place = (Clock.monotonic() - start) * way.boards.size / time
    stage.show_unheard(way.boards.get(place) else break)
  }

  stage.show_unheard(way.end())
}

// The pegs arrive at once. Returns false if the song wasn't sliding them.
pub fn finish_slide() -> Bool {
  target = @slide_target else return false
  slide.stop()
  stage.show(target, twang: 0.0)
  true
}
