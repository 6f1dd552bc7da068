// The board and the song that are on the bench, and what follows from them.
import extra/undo { History }
import ../rules/board { Board }
import ../rules/chord { Chord }
import ../rules/song { Settings, Song, Step }
import ../rules/strings { BandString, from_lowest, strings_of }
import ../rules/tour { Tour }
import ../rules/version { Version }
import ./ringing
import ./saves

var loaded = saves.load()
var current = @loaded.last() else panic("there's always a board to start from")
var history = history_before(@loaded)

// How many times a board has been opened in this visit.
var openings = 0

// A change takes effect here at once, and `board`, which is what's seen and heard, catches up. So
// there's never a change half made, whatever interrupts its animation.
pub live resting = @current.tour.board()
pub var board = @resting

// The board as the player last left it, and where the tuner has taken its pegs since.
pub live tour_so_far = @current.tour

pub live song = @current.song
pub live settings = @song.settings
pub var is_song_playing = false

// While the song plays, its lit step is shown in place of the resting board, which doesn't change.
pub var lit: Step? = none
pub live present = if @lit is some(step) { step.board.value } else { @resting }

// Where the song is sliding the pegs to, from then until its next step is lit.
var slide_end: Board? = none

// While the player is holding a peg or the band, nothing else may change the board.
pub var is_held = false

// Fingers are never left in the band, and what's seen and heard always catches up with it.
tested claim @resting.band.find_fingers() is none
tested claim @is_held or @is_animating or slide.running or @board == (@slide_end else @present)

// A song never plays under the player's hand, and leaves no step lit.
tested claim if @is_song_playing { not @is_held } else { @lit is none }

pub live can_undo = @history.can_undo()
pub live can_redo = @history.can_redo()
pub live is_animating = animate.running
pub live in_band_order = strings_of(@board.band)
pub live low_to_high = from_lowest(@in_band_order)
pub live notes = @in_band_order.map(string => string.note.number)
pub live harmony = Chord.of(@notes)

// This looks ahead to where moving pegs will stop, so that it doesn't flicker between two chords.
pub live is_in_tune = strings_of(if @is_held { @board.band } else { @present.band })
  .all(string => string.note.is_in_tune())

// `twang` is how hard a span sounds if it has just been made, by a split or a join.
pub fn show(take next: Board, twang: F64 = 0.35) {
  before = strings_of(@board.band)
  @board = next
  ringing.follow(before, @in_band_order, twang)
}

// Brings the board to rest, for the player to take hold of.
pub fn skip_animation() {
  take_over()
  animate.stop()
  if @board != @resting { show(@resting) }
}

pub fn take_hold() { @is_held = true }

// Puts back whatever has been moved since the board was last at rest.
pub fn revert() {
  @is_held = false
  show(@resting, twang: 0.0)
}

// Makes the last of these boards the resting one, and plays through them all. `toured` is the tour
// that has come to it, if the tuner moved the pegs. A change by hand starts a new one.
pub fn keep(
  take boards: List<Board>,
  milliseconds: F64 = 0.0,
  twang: F64 = 0.35,
  take toured: Tour? = none,
) {
  last = boards.last() else return

  // A pluck ends where it began, and leaves nothing to undo.
  if not last.looks_like(@resting) {
    advance(Version { ..@current, tour: toured else Tour(last, last) })
  } else if toured is some(same_place) {
    @current.tour.learn_from(same_place)
  }

  @is_held = false
  animate(boards, milliseconds, twang)
}

// Starts on another board, and perhaps another song. Those that were on the bench stay saved.
pub fn open(other: Board, other_song: Song? = none) {
  stop_song()
  @openings += 1
  if @current.after_opening(other, other_song, :opened(@openings)) is some(next) { advance(next) }
  animate([], 0.0, 0.0)
}

pub fn keep_song(take changed: Song) {
  if changed.steps.is_empty() { stop_song() }
  if changed != @song { advance(Version { ..@current, song: changed }) }
}

// These are saved with the song, but changing them isn't a step of Undo.
pub fn set_settings(chosen: Settings) {
  left = copy @current
  @current.song.settings = chosen
  saves.save(left, @current)
}

fn advance(take next: Version) {
  left = replace(edit @current, next)
  saves.save(left, @current)
  @history.record(left)
}

action animate(boards: List<Board>, milliseconds: F64, twang: F64) {
  restart if running

  // A pluck's recoil is too brief to see, and waiting for a frame would only delay its sound.
  if milliseconds > 30.0 {
    start = await Window.next_frame()
    loop {
      progress = (await Window.next_frame() - start) / milliseconds
      show(boards.get((progress * F64(boards.size)).to_int_clamped()) else break, twang: twang)
    }
  }

  show(@resting, twang: twang)
}

pub fn start_song() { @is_song_playing = true }

pub fn light(step: Step) {
  animate.stop()
  @lit = step
  replace_shown()
}

pub fn stop_song() {
  claim never uses Storage.set

  @is_song_playing = false
  if @lit.take() is not none { replace_shown() }
}

// Stops the song, and opens the lit step's board for the player to work on.
pub fn take_over() {
  step = copy @lit else return
  replace_shown()
  @lit = none
  open(step.board.value)
}

// What was ringing is damped, or it would swoop to an unrelated span between the same two numbers.
fn replace_shown() {
  slide.stop()
  arrived = @slide_end.take()
  if not (arrived else @board).looks_like(@present) { ringing.damp() }
  if arrived is not none or @board != @present { show(@present, twang: 0.0) }
}

// Ringing notes catch up only once the pegs have arrived, so a step's last note is heard in tune.
pub action slide(boards: List<Board>, time: Duration) {
  restart if running

  @slide_end = boards.last()
  start = Clock.monotonic()
  loop {
    _ = await Window.next_frame()
    @board = boards.get((Clock.monotonic() - start) * boards.size / time) else break
  }

  @board = boards[boards.size - 1]
}

// The player's pluck. If the song is sliding the pegs, they arrive at once, so that it isn't sour.
pub fn pluck(string: BandString, strength: F64 = 0.7, fraction: F64 = 0.35) {
  end = @slide_end else return ringing.pluck(string, strength: strength, fraction: fraction)
  slide.stop()
  show(end, twang: 0.0)

  // If the span has split or joined on the way, the nearest one sounds.
  place = string.span.line.point_at(fraction)
  arrived = @in_band_order.min_by(it => (it.id != string.id, it.span.line.distance_to(place)))
  ringing.pluck(arrived else panic("a band has spans"), strength: strength, fraction: fraction)
}

pub fn undo() {
  stop_song()
  left = copy @current
  if not @is_held and @history.undo(edit @current) { jump(left) }
}

pub fn redo() {
  stop_song()
  left = copy @current
  if not @is_held and @history.redo(edit @current) { jump(left) }
}

fn jump(left: Version) {
  @current.tour.learn_from(left.tour)
  if left.song_origin == @current.song_origin { @current.song.settings = left.song.settings }
  saves.save(left, @current)
  animate([], 0.0, 0.0)
}

// Undo goes back from the last of these through the others.
fn history_before(versions: [Version]) -> History<Version> {
  var steps = History<Version>.new(max_steps: 200)
  for version in versions[..versions.size - 1] { steps.record(version) }
  steps
}
