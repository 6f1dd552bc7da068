// The boards and the songs that are saved in the browser. Each has a shelf, with the newest last,
// which all the tabs share.
import json { Json }

pub const most_boards = 50
pub const most_songs = 50

// `home` is the layout from before the tuner moved any pegs. `order` counts the saves on both
// shelves, and is the same for a board and a song that were saved together. `tab` is the one that
// made the save, which alone may replace it. That's none once any other tab may be showing it.
pub data SavedBoard { layout: Text, home: Text = "", order: Int = 0, tab: Int? = none }
pub SavedBoard is Json

pub data SavedSong { score: Text, order: Int, tab: Int? = none }
pub SavedSong is Json

// `outdated` is the layout that this board had before, if it's a change to an earlier one.
pub fn put(shelf: [SavedBoard], board: SavedBoard, outdated: Text?) -> List<SavedBoard> {
  require board.tab is not none
  claim result.last() is some(last) and SavedBoard { ..last, tab: board.tab } == board
  claim result.size <= most_boards

  // No other board is lost, unless it's this tab's own outdated one, or the shelf is full and it's
  // the oldest. And one that wasn't this tab's doesn't become so.
  claim if shelf.size <= most_boards {
    every i, other in shelf {
      result.has(other)
        or (other.tab == board.tab and (other.layout == outdated or other.layout == board.layout))
        or (other.tab is none and other.layout == board.layout and result.last()?.tab is none)
        or (i == 0 and shelf.size == most_boards and result.size == most_boards)
    }
  }

  is_shared = shelf.any(other => other.tab is none and other.layout == board.layout)
  others = shelf.filter(other => {
    is_same = other.layout == board.layout
    if other.tab == board.tab {
      not is_same and other.layout != outdated
    } else {
      not is_same or other.tab is not none
    }
  })

  others[max(others.size + 1 - most_boards, 0)..]
    + [SavedBoard { ..board, tab: if is_shared { none } else { board.tab } }]
}

// `outdated` is this song's own earlier save. Another of the tab's that has the same score stays,
// since two songs are often alike for a while, as when they begin with the same step.
pub fn put_song(shelf: [SavedSong], song: SavedSong, outdated: SavedSong?) -> List<SavedSong> {
  require song.tab is not none
  claim result.last() is some(last) and SavedSong { ..last, tab: song.tab } == song
  claim result.size <= 50

  // No other song is lost, unless it's this tab's own outdated one, or the shelf is full and it's
  // the oldest. And one that wasn't this tab's doesn't become so.
  claim if shelf.size <= 50 {
    every i, other in shelf {
      result.has(other)
        or (other.tab == song.tab and other == outdated)
        or (other.tab is none and other.score == song.score and result.last()?.tab is none)
        or (i == 0 and shelf.size == 50 and result.size == 50)
    }
  }

  is_shared = shelf.any(other => other.tab is none and other.score == song.score)
  others = shelf.filter(other => if other.tab == song.tab {
    other != outdated
  } else {
    other.score != song.score or other.tab is not none
  })

  others[max(others.size + 1 - most_songs, 0)..]
    + [SavedSong { ..song, tab: if is_shared { none } else { song.tab } }]
}

// Given the orders of some boards and songs, returns the places of a board and a song for each step
// of Undo. Each step back leaves whichever was saved later, or both if they were saved together.
pub fn pair_up(boards: [Int], songs: [Int]) -> List<(Int, Int)> {
  require boards.size > 0, songs.size > 0

  // Undo starts from the newest of each, ends at the oldest, and skips none.
  claim result.last() == (boards.size - 1, songs.size - 1) and result.first() == (0, 0)
  claim every i in 1..result.size { is_step_back(result[i], result[i - 1]) }

  var pairs: List<(Int, Int)> = [(boards.size - 1, songs.size - 1)]
  while pairs[0] != (0, 0) {
    (board, song) = pairs[0]
    leaves_board = board > 0 and (song == 0 or boards[board] >= songs[song])
    leaves_song = song > 0 and (board == 0 or songs[song] >= boards[board])
    pairs.insert(
      0,
      (if leaves_board { board - 1 } else { board }, if leaves_song { song - 1 } else { song }),
    )
  }

  pairs
}

spec fn is_step_back(from: (Int, Int), to: (Int, Int)) -> Bool {
  from != to and 0 <= from.0 - to.0 <= 1 and 0 <= from.1 - to.1 <= 1
}
