// The boards and the songs that are saved in the browser. Each has a shelf, with the newest last,
// which all the tabs share.
//
// A change replaces only a version that the same tab saved, and only if no tab has been opened or
// reloaded since. For that, each save is marked with the tab that made it, `put` replaces only what
// has that tab's mark, and a tab that opens takes all the marks off with `share`.
import json { Json }

const most_saves = 50

// `home` is the layout from before the tuner moved any pegs. `order` counts the saves on both
// shelves, and is the same for a board and a song that were saved together. `tab` is the mark.
pub data SavedBoard { layout: Text, home: Text = "", order: Int = 0, tab: Int? = none }
pub SavedBoard is Json

pub data SavedSong { score: Text, order: Int, tab: Int? = none }
pub SavedSong is Json

pub trait Save {
  contents(self) -> Str
  mark(self) -> Int?
  marked(self, tab: Int?) -> Self

  // Whether another of the tab's own saves is out of date, once this one follows `previous`. Boards
  // and songs differ only here.
  outdates(self, other: Self, previous: Self?) -> Bool
}

pub SavedBoard is Save {
  fn contents(self) -> Str { @layout }
  fn mark(self) -> Int? { @tab }
  fn marked(self, tab: Int?) -> SavedBoard { SavedBoard { ..self, tab } }

  // A board is known by its layout, so a tab keeps just one copy of each.
  fn outdates(self, other: SavedBoard, previous: SavedBoard?) -> Bool {
    other.layout == @layout or (previous is some(earlier) and other.layout == earlier.layout)
  }
}

pub SavedSong is Save {
  fn contents(self) -> Str { @score }
  fn mark(self) -> Int? { @tab }
  fn marked(self, tab: Int?) -> SavedSong { SavedSong { ..self, tab } }

  // Two songs are often alike for a while, as when they begin with the same step. So a song isn't
  // known by its score, and replaces only the very save that it made before.
  fn outdates(self, other: SavedSong, previous: SavedSong?) -> Bool { other == previous }
}

// `previous` is what this tab last saved of the same board or song, if anything.
pub fn put<T: Save + Copy + Equal>(shelf: [T], save: T, previous: T?) -> List<T> {
  require save.mark() is not none
  claim result.last() is some(last)
    and (identical(last, save) or identical(last, save.marked(none)))
  claim result.size <= 50

  // No other save is lost, unless it's this tab's own and out of date, or the shelf is full and
  // it's the oldest. And one that was shared doesn't become this tab's by being saved again.
  claim if shelf.size <= 50 {
    every i, other in shelf {
      result.any(it => identical(it, other))
        or (other.mark() == save.mark() and save.outdates(other, previous))
        or (other.mark() is none
          and other.contents() == save.contents()
          and identical(result[result.size - 1], save.marked(none)))
        or (i == 0 and shelf.size == 50 and result.size == 50)
    }
  }

  is_shared = shelf.any(other => is_shared_copy(other, save))
  others = shelf.filter(other => {
    is_replaced = other.mark() == save.mark() and save.outdates(other, previous)
    not is_replaced and not is_shared_copy(other, save)
  })

  others[max(others.size + 1 - most_saves, 0)..]
    + [if is_shared { save.marked(none) } else { save }]
}

fn is_shared_copy<T: Save>(other: T, save: T) -> Bool {
  other.mark() is none and other.contents() == save.contents()
}

// The claims on `put` go by a save's methods. These two say what that means for each shelf's
// fields.
pub proof fn boards_go_by_layout(board: SavedBoard, other: SavedBoard, previous: SavedBoard?) {
  claim board.contents() == board.layout and board.mark() == board.tab
  claim board.marked(none) == SavedBoard { ..board, tab: none }
  claim if board.outdates(other, previous) {
    other.layout == board.layout or other.layout == previous?.layout
  }
}

pub proof fn songs_go_by_save(song: SavedSong, other: SavedSong, previous: SavedSong?) {
  claim song.contents() == song.score and song.mark() == song.tab
  claim song.marked(none) == SavedSong { ..song, tab: none }
  claim if song.outdates(other, previous) { other == previous }
}

pub fn has_marks<T: Save>(shelf: [T]) -> Bool { shelf.any(save => save.mark() is not none) }

// A tab that opens may show anything on the shelf, so the tabs that saved it can't replace it now.
pub fn share<T: Save>(shelf: [T]) -> List<T> { shelf.map(save => save.marked(none)) }

// The tab's own last save with the same contents.
pub fn own_copy<T: Save + Copy>(shelf: [T], save: T) -> T? {
  shelf.last_where(other => other.mark() == save.mark() and other.contents() == save.contents())
}

// Given the orders of some boards and songs, returns the places of a board and a song for each step
// of Undo. Each step back leaves whichever was saved later, or both if they were saved together.
pub fn pair_up(boards: [Int], songs: [Int]) -> List<(Int, Int)> {
  require boards.size > 0, songs.size > 0

  // Undo starts from the newest of each, ends at the oldest, and skips none.
  claim result.last() == (boards.size - 1, songs.size - 1) and result.first() == (0, 0)
  claim every i in 1..result.size { is_step_back(result[i], result[i - 1]) }

  var pairs: List<(Int, Int)> = [(boards.size - 1, songs.size - 1)]
  while pairs[0] != (0, 0) {
    (board, song) = pairs[0]
    leaves_board = board > 0 and (song == 0 or boards[board] >= songs[song])
    leaves_song = song > 0 and (board == 0 or songs[song] >= boards[board])
    pairs.insert(
      0,
      (if leaves_board { board - 1 } else { board }, if leaves_song { song - 1 } else { song }),
    )
  }

  pairs
}

spec fn is_step_back(from: (Int, Int), to: (Int, Int)) -> Bool {
  from != to and 0 <= from.0 - to.0 <= 1 and 0 <= from.1 - to.1 <= 1
}
