// The board and the song that are on the bench, and what follows from them.
import storage
import extra/undo { History }
import ../rules/board { Board }
import ../rules/chord { Chord }
import ../rules/layout
import ../rules/shapes { Shape }
import ../rules/shelf { SavedBoard }
import ../rules/song { Song }
import ../rules/strings { from_lowest, strings_of }
import ../rules/tour { Tour }
import ./ringing

// A step of Undo. Versions share an `origin` if they come from the same opening of a shape, a link
// or a saved board.
data Version { tour: Tour, origin: Int, song: Song = Song() }

live saved = storage.slot<List<SavedBoard>>("boards", [])

// Earlier releases saved just one board, here.
live only_saved = storage.slot<Text>("board", "")

var current = saved_versions().last() else panic("there's always a board to start from")
var history = history_before(saved_versions())
var next_origin = @current.origin + 1

// A change takes effect here at once, and `board`, which is what's seen and heard, catches up. So
// there's never a change half made, whatever interrupts its animation.
pub live resting = @current.tour.board()
pub var board = @resting

// The board as the player last left it, and where the tuner has taken its pegs since.
pub live tour_so_far = @current.tour

pub live song = @current.song

// While the player is holding a peg or the band, nothing else may change the board.
pub var is_held = false

// Fingers are never left in the band, and what's seen and heard always catches up with it.
tested claim @resting.band.find_fingers() is none
tested claim @is_held or @is_animating or @board == @resting

pub live can_undo = @history.can_undo()
pub live can_redo = @history.can_redo()
pub live is_animating = animate.running
pub live in_band_order = strings_of(@board.band)
pub live low_to_high = from_lowest(@in_band_order)
pub live notes = @in_band_order.map(string => string.note.number)
pub live harmony = Chord.of(@notes)

// This looks ahead to where moving pegs will stop, so that it doesn't flicker between two chords.
pub live is_in_tune = strings_of(if @is_held { @board.band } else { @resting.band })
  .all(string => string.note.is_in_tune())

// `twang` is how hard a span sounds if it has just been made, by a split or a join.
pub fn show(take next: Board, twang: F64 = 0.35) {
  before = strings_of(@board.band)
  @board = next
  ringing.follow(before, @in_band_order, twang)
}

pub fn skip_animation() {
  animate.stop()
  if @board != @resting { show(@resting) }
}

pub fn take_hold() { @is_held = true }

// Puts back whatever has been moved since the board was last at rest.
pub fn revert() {
  @is_held = false
  show(@resting, twang: 0.0)
}

// Makes the last of these boards the resting one, and plays through them all. `toured` is the tour
// that has come to it, if the tuner moved the pegs. A change by hand starts a new one.
pub fn keep(
  take boards: List<Board>,
  milliseconds: F64 = 0.0,
  twang: F64 = 0.35,
  take toured: Tour? = none,
) {
  last = boards.last() else return

  // A pluck ends where it began, and leaves nothing to undo.
  if not last.looks_like(@resting) {
    advance(Version { ..@current, tour: toured else Tour(last, last) })
  } else if toured is some(same_place) {
    @current.tour.learn_from(same_place)
  }

  @is_held = false
  animate(boards, milliseconds, twang)
}

// Starts on another board. The one that was on the bench stays saved.
pub fn open(other: Board) {
  if not other.looks_like(@resting) {
    advance(Version { ..@current, tour: Tour(other, other), origin: @next_origin })
    @next_origin += 1
  }

  animate([], 0.0, 0.0)
}

pub fn keep_song(take changed: Song) {
  if changed != @song { advance(Version { ..@current, song: changed }) }
}

fn advance(take next: Version) {
  left = replace(edit @current, next)
  save(left)
  @history.record(left)
}

action animate(boards: List<Board>, milliseconds: F64, twang: F64) {
  restart if running

  // A pluck's recoil is too brief to see, and waiting for a frame would only delay its sound.
  if milliseconds > 30.0 {
    start = await Window.next_frame()
    loop {
      progress = (await Window.next_frame() - start) / milliseconds
      show(boards.get((progress * F64(boards.size)).to_int_clamped()) else break, twang: twang)
    }
  }

  show(@resting, twang: twang)
}

pub fn undo() {
  left = copy @current
  if not @is_held and @history.undo(edit @current) { jump(left) }
}

pub fn redo() {
  left = copy @current
  if not @is_held and @history.redo(edit @current) { jump(left) }
}

fn jump(left: Version) {
  @current.tour.learn_from(left.tour)
  save(left)
  animate([], 0.0, 0.0)
}

// Saves the current version. It replaces the one that was `left` only if they have one origin.
fn save(left: Version) {
  (was, now) = (left.as_saved(), @current.as_saved())
  outdated = if left.origin == @current.origin { some(copy was.layout) } else { none }

  // Before the first save, the board that the page opened with isn't on the shelf.
  @saved.change(it => {
    if it.is_empty() { it.push(was) }
    it = shelf.put(it, now, outdated)
  })
}

fn Version.as_saved(self) -> SavedBoard {
  (some(now), some(made)) = (layout.write(@tour.board()), layout.write(@tour.home)) else {
    panic("nobody is holding a resting band")
  }

  SavedBoard { layout: now, home: made }
}

fn saved_versions() -> List<Version> {
  var versions = List<Version>()
  for origin, entry in @saved.value {
    found = layout.read(entry.layout) else continue
    versions.push(Version { tour: Tour(found, layout.read(entry.home) else found), origin })
  }

  if not versions.is_empty() { return versions }
  first = layout.read(@only_saved.value) else Shape.shoebox.board()
  [Version { tour: Tour(first, first), origin: 0 }]
}

// Undo goes back from the last of these through the others.
fn history_before(versions: [Version]) -> History<Version> {
  var steps = History<Version>.new(max_steps: 200)
  for version in versions[..versions.size - 1] { steps.record(version) }
  steps
}
