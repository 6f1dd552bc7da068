// The player's own board and song, and the versions of them that Undo can reach. A change takes
// effect here at once, and is saved. What's shown catches up, so there's never a change half made,
// whatever interrupts its animation. Commands come here through changes.stet, which sees to that.
import extra/undo { History }
import ../rules/board { Board }
import ../rules/song { Settings, Song }
import ../rules/tour { Tour }
import ../rules/version { Version }
import ./saves

var loaded = saves.load()
var current = @loaded.last() else panic("there's always a board to start from")
var history = history_before(@loaded)

// How many times a board has been opened in this visit.
var openings = 0

// Playing the song doesn't change this, and nor does a drag until it's let go.
pub live own_board = @current.tour.board()

// Fingers are never left in the band.
tested claim @own_board.band.find_fingers() is none

pub live tour_so_far = @current.tour
pub live song = @current.song
pub live settings = @song.settings
pub live can_undo = @history.can_undo()
pub live can_redo = @history.can_redo()

// `toured` is the tour that has come to this board, if the tuner moved the pegs. A change by hand
// starts a new one.
pub fn set_board(board: Board, take toured: Tour?) {
  // A pluck ends where it began, and leaves nothing to undo.
  if not board.looks_like(@own_board) {
    advance(Version { ..@current, tour: toured else Tour(board, board) })
  } else if toured is some(same_place) {
    @current.tour.learn_from(same_place)
  }
}

pub fn set_song(take changed: Song) {
  if changed != @song { advance(Version { ..@current, song: changed }) }
}

// These are saved with the song, but changing them isn't a step of Undo.
pub fn set_settings(chosen: Settings) {
  left = copy @current
  @current.song.settings = chosen
  saves.save(left, @current)
}

// Starts on another board, and perhaps another song. Those that were on the bench stay saved.
pub fn open(other: Board, other_song: Song?) {
  @openings += 1
  if @current.after_opening(other, other_song, :opened(@openings)) is some(next) { advance(next) }
}

fn advance(take next: Version) {
  left = replace(edit @current, next)
  saves.save(left, @current)
  @history.record(left)
}

// Returns false if there's nothing to undo.
pub fn step_back() -> Bool {
  left = copy @current
  if not @history.undo(edit @current) { return false }
  arrive_from(left)
  true
}

// Returns false if there's nothing to redo.
pub fn step_forward() -> Bool {
  left = copy @current
  if not @history.redo(edit @current) { return false }
  arrive_from(left)
  true
}

// The pads' chords and a song's settings aren't undone, so they come along from the version left.
fn arrive_from(left: Version) {
  @current.tour.learn_from(left.tour)
  if left.song_origin == @current.song_origin { @current.song.settings = left.song.settings }
  saves.save(left, @current)
}

// Undo goes back from the last of these through the others.
fn history_before(versions: [Version]) -> History<Version> {
  var steps = History<Version>.new(max_steps: 200)
  for version in versions[..versions.size - 1] { steps.record(version) }
  steps
}
