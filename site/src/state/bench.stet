// The board and the song that are on the bench, and what follows from them.
import storage
import extra/undo { History }
import ../rules/board { Board }
import ../rules/chord { Chord }
import ../rules/layout
import ../rules/score
import ../rules/shapes { Shape }
import ../rules/shelf { SavedBoard, SavedSong }
import ../rules/song { Settings, Song, Step }
import ../rules/strings { BandString, from_lowest, strings_of }
import ../rules/tour { Tour }
import ./ringing

// A step of Undo. Versions share an `origin` if they come from the same opening of a shape, a link
// or a saved board. They share a `song_origin` if they come from the same opening of a song.
data Version { tour: Tour, origin: Int, song: Song, song_origin: Int }

live saved = storage.slot<List<SavedBoard>>("boards", [])
live saved_songs = storage.slot<List<SavedSong>>("songs", [])

// Earlier releases saved just one board, here.
live only_saved = storage.slot<Text>("board", "")

var at_opening = saved_versions()
var current = @at_opening.last() else panic("there's always a board to start from")
var history = history_before(@at_opening)
var next_origin = max(@saved.value.size, @saved_songs.value.size)

// This marks the tab's own saves. It's drawn afresh at a reload, since a copy of a tab would share
// anything that outlasted one.
var this_tab = Random.below(1 << 52)

// Each song as this tab last saved it, by its origin.
var song_saves = Map<Int, SavedSong>()

// This tab shows what it found on the shelves, so the tabs that saved it may no longer replace it.
task share_saves {
  if @saved.value.any(it => it.tab is not none) {
    @saved.change(all => for edit it in all { it.tab = none })
  }

  if @saved_songs.value.any(it => it.tab is not none) {
    @saved_songs.change(all => for edit it in all { it.tab = none })
  }
}

// A change takes effect here at once, and `board`, which is what's seen and heard, catches up. So
// there's never a change half made, whatever interrupts its animation.
pub live resting = @current.tour.board()
pub var board = @resting

// The board as the player last left it, and where the tuner has taken its pegs since.
pub live tour_so_far = @current.tour

pub live song = @current.song
pub live settings = @song.settings
pub var is_song_playing = false

// While the song plays, its lit step is shown in place of the resting board, which doesn't change.
pub var lit: Step? = none
pub live present = if @lit is some(step) { step.board.value } else { @resting }

// Where the song is sliding the pegs to, from then until its next step is lit.
var slide_end: Board? = none

// While the player is holding a peg or the band, nothing else may change the board.
pub var is_held = false

// Fingers are never left in the band, and what's seen and heard always catches up with it.
tested claim @resting.band.find_fingers() is none
tested claim @is_held or @is_animating or slide.running or @board == (@slide_end else @present)

// A song never plays under the player's hand, and leaves no step lit.
tested claim if @is_song_playing { not @is_held } else { @lit is none }

pub live can_undo = @history.can_undo()
pub live can_redo = @history.can_redo()
pub live is_animating = animate.running
pub live in_band_order = strings_of(@board.band)
pub live low_to_high = from_lowest(@in_band_order)
pub live notes = @in_band_order.map(string => string.note.number)
pub live harmony = Chord.of(@notes)

// This looks ahead to where moving pegs will stop, so that it doesn't flicker between two chords.
pub live is_in_tune = strings_of(if @is_held { @board.band } else { @present.band })
  .all(string => string.note.is_in_tune())

// `twang` is how hard a span sounds if it has just been made, by a split or a join.
pub fn show(take next: Board, twang: F64 = 0.35) {
  before = strings_of(@board.band)
  @board = next
  ringing.follow(before, @in_band_order, twang)
}

// Brings the board to rest, for the player to take hold of.
pub fn skip_animation() {
  take_over()
  animate.stop()
  if @board != @resting { show(@resting) }
}

pub fn take_hold() { @is_held = true }

// Puts back whatever has been moved since the board was last at rest.
pub fn revert() {
  @is_held = false
  show(@resting, twang: 0.0)
}

// Makes the last of these boards the resting one, and plays through them all. `toured` is the tour
// that has come to it, if the tuner moved the pegs. A change by hand starts a new one.
pub fn keep(
  take boards: List<Board>,
  milliseconds: F64 = 0.0,
  twang: F64 = 0.35,
  take toured: Tour? = none,
) {
  last = boards.last() else return

  // A pluck ends where it began, and leaves nothing to undo.
  if not last.looks_like(@resting) {
    advance(Version { ..@current, tour: toured else Tour(last, last) })
  } else if toured is some(same_place) {
    @current.tour.learn_from(same_place)
  }

  @is_held = false
  animate(boards, milliseconds, twang)
}

// Starts on another board, and perhaps another song. Those that were on the bench stay saved.
pub fn open(other: Board, other_song: Song? = none) {
  stop_song()
  var next = copy @current
  if not other.looks_like(@resting) {
    (next.tour, next.origin) = (Tour(other, other), @next_origin)
  }

  if other_song is some(given) and score.write(given) != score.write(@song) {
    (next.song, next.song_origin) = (given, @next_origin)

    // A song that this tab has saved already is taken down from the shelf, and isn't saved twice.
    text = score.write(given)
    if @saved_songs.value.last_where(it => it.score == text and it.tab == @this_tab)
        is some(earlier) {
      @song_saves[@next_origin] = earlier
    }
  }

  if next.origin == @next_origin or next.song_origin == @next_origin {
    advance(next)
    @next_origin += 1
  }

  animate([], 0.0, 0.0)
}

pub fn keep_song(take changed: Song) {
  if changed.steps.is_empty() { stop_song() }
  if changed != @song { advance(Version { ..@current, song: changed }) }
}

// These are saved with the song, but changing them isn't a step of Undo.
pub fn set_settings(chosen: Settings) {
  left = copy @current
  @current.song.settings = chosen
  save(left)
}

fn advance(take next: Version) {
  left = replace(edit @current, next)
  save(left)
  @history.record(left)
}

action animate(boards: List<Board>, milliseconds: F64, twang: F64) {
  restart if running

  // A pluck's recoil is too brief to see, and waiting for a frame would only delay its sound.
  if milliseconds > 30.0 {
    start = await Window.next_frame()
    loop {
      progress = (await Window.next_frame() - start) / milliseconds
      show(boards.get((progress * F64(boards.size)).to_int_clamped()) else break, twang: twang)
    }
  }

  show(@resting, twang: twang)
}

pub fn start_song() { @is_song_playing = true }

pub fn light(step: Step) {
  animate.stop()
  @lit = step
  replace_shown()
}

pub fn stop_song() {
  claim never uses Storage.set

  @is_song_playing = false
  if @lit.take() is not none { replace_shown() }
}

// Stops the song, and opens the lit step's board for the player to work on.
pub fn take_over() {
  step = copy @lit else return
  replace_shown()
  @lit = none
  open(step.board.value)
}

// What was ringing is damped, or it would swoop to an unrelated span between the same two numbers.
fn replace_shown() {
  slide.stop()
  arrived = @slide_end.take()
  if not (arrived else @board).looks_like(@present) { ringing.damp() }
  if arrived is not none or @board != @present { show(@present, twang: 0.0) }
}

// Ringing notes catch up only once the pegs have arrived, so a step's last note is heard in tune.
pub action slide(boards: List<Board>, time: Duration) {
  restart if running

  @slide_end = boards.last()
  start = Clock.monotonic()
  loop {
    _ = await Window.next_frame()
    @board = boards.get((Clock.monotonic() - start) * boards.size / time) else break
  }

  @board = boards[boards.size - 1]
}

// The player's pluck. If the song is sliding the pegs, they arrive at once, so that it isn't sour.
pub fn pluck(string: BandString, strength: F64 = 0.7, fraction: F64 = 0.35) {
  end = @slide_end else return ringing.pluck(string, strength: strength, fraction: fraction)
  slide.stop()
  show(end, twang: 0.0)

  // If the span has split or joined on the way, the nearest one sounds.
  place = string.span.line.point_at(fraction)
  arrived = @in_band_order.min_by(it => (it.id != string.id, it.span.line.distance_to(place)))
  ringing.pluck(arrived else panic("a band has spans"), strength: strength, fraction: fraction)
}

pub fn undo() {
  stop_song()
  left = copy @current
  if not @is_held and @history.undo(edit @current) { jump(left) }
}

pub fn redo() {
  stop_song()
  left = copy @current
  if not @is_held and @history.redo(edit @current) { jump(left) }
}

fn jump(left: Version) {
  @current.tour.learn_from(left.tour)
  if left.song_origin == @current.song_origin { @current.song.settings = left.song.settings }
  save(left)
  animate([], 0.0, 0.0)
}

// Saves only what has changed, so that a tab that was left open doesn't put its old song or board
// in front of a newer one.
fn save(left: Version) {
  order = max(@saved.value.last()?.order else 0, @saved_songs.value.last()?.order else 0) + 1
  save_board(left, order)
  save_song(left, order)
}

// The board may replace the one that was `left` only if they have one origin.
fn save_board(left: Version, order: Int) {
  (was, now) = (left.as_saved(), @current.as_saved())
  if was == now { return }
  outdated = if left.origin == @current.origin { some(copy was.layout) } else { none }
  entry = SavedBoard { ..now, order, tab: @this_tab }

  // Before the first save, the board that the page opened with isn't on the shelf.
  @saved.change(it => {
    if it.is_empty() { it.push(was) }
    it = shelf.put(it, entry, outdated)
  })
}

fn save_song(left: Version, order: Int) {
  if left.song == @song or (left.song.steps.is_empty() and @song.steps.is_empty()) { return }
  now = SavedSong { score: score.write(@song), order, tab: @this_tab }
  outdated = copy @song_saves.get(@current.song_origin)
  @saved_songs.change(it => it = shelf.put_song(it, now, outdated))
  @song_saves[@current.song_origin] = now
}

fn Version.as_saved(self) -> SavedBoard {
  (some(now), some(made)) = (layout.write(@tour.board()), layout.write(@tour.home)) else {
    panic("nobody is holding a resting band")
  }

  SavedBoard { layout: now, home: made }
}

// What has been read from a shelf. Its origin is its place there, or -1 if it stands in for
// nothing.
data Found<T> { value: T, origin: Int = -1, order: Int = 0 }

fn found_tours() -> List<Found<Tour>> {
  var tours = List<Found<Tour>>()
  for origin, entry in @saved.value {
    start = layout.read(entry.layout) else continue
    value = Tour(start, layout.read(entry.home) else start)
    tours.push(Found { value, origin, order: entry.order })
  }

  if not tours.is_empty() { return tours }
  first = layout.read(@only_saved.value) else Shape.shoebox.board()
  [Found { value: Tour(first, first) }]
}

fn found_songs() -> List<Found<Song>> {
  var songs = List<Found<Song>>()
  for origin, entry in @saved_songs.value {
    songs.push(Found { value: score.read(entry.score) else continue, origin, order: entry.order })
  }

  if songs.is_empty() { [Found { value: Song() }] } else { songs }
}

fn saved_versions() -> List<Version> {
  (tours, songs) = (found_tours(), found_songs())
  shelf.pair_up(tours.map(it => it.order), songs.map(it => it.order)).map(((i, j)) => Version {
    tour: tours[i].value,
    origin: tours[i].origin,
    song: songs[j].value,
    song_origin: songs[j].origin,
  })
}

// Undo goes back from the last of these through the others.
fn history_before(versions: [Version]) -> History<Version> {
  var steps = History<Version>.new(max_steps: 200)
  for version in versions[..versions.size - 1] { steps.record(version) }
  steps
}
