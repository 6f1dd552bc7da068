// The boards and the songs that are saved in the browser. Each has a shelf, with the newest last,
// which all the tabs share.
import json { Json }

pub const most_boards = 50
pub const most_songs = 50

// `home` is the layout from before the tuner moved any pegs. `order` counts the saves on both
// shelves, and is the same for a board and a song that were saved together.
pub data SavedBoard { layout: Text, home: Text = "", order: Int = 0 }
pub SavedBoard is Json

pub data SavedSong { score: Text, order: Int }
pub SavedSong is Json

// `outdated` is the layout that this board had before, if it's a change to an earlier one.
pub fn put(shelf: [SavedBoard], board: SavedBoard, outdated: Text?) -> List<SavedBoard> {
  claim result.last() == board and result.size <= most_boards

  // No other board is lost, unless the shelf is full and it's the oldest.
  claim if shelf.size <= most_boards {
    every i, other in shelf {
      result.has(other)
        or other.layout == board.layout
        or other.layout == outdated
        or (i == 0 and shelf.size == most_boards and result.size == most_boards)
    }
  }

  others = shelf.filter(other => other.layout != board.layout and other.layout != outdated)
  others[max(others.size + 1 - most_boards, 0)..] + [board]
}

// `outdated` is this song's own earlier save. Another that has the same score stays, since two
// songs are often alike for a while, as when they begin with the same step.
pub fn put_song(shelf: [SavedSong], song: SavedSong, outdated: SavedSong?) -> List<SavedSong> {
  claim result.last() == song and result.size <= 50

  // No other song is lost, unless the shelf is full and it's the oldest.
  claim if shelf.size <= 50 {
    every i, other in shelf {
      result.has(other) or other == outdated or (i == 0 and shelf.size == 50 and result.size == 50)
    }
  }

  others = shelf.filter(other => other != outdated)
  others[max(others.size + 1 - most_songs, 0)..] + [song]
}

// Given the orders of some boards and songs, returns the places of a board and a song for each step
// of Undo. Each step back leaves whichever was saved later, or both if they were saved together.
pub fn pair_up(boards: [Int], songs: [Int]) -> List<(Int, Int)> {
  require boards.size > 0, songs.size > 0

  // Undo starts from the newest of each, ends at the oldest, and skips none.
  claim result.last() == (boards.size - 1, songs.size - 1) and result.first() == (0, 0)
  claim every i in 1..result.size { is_step_back(result[i], result[i - 1]) }

  var pairs: List<(Int, Int)> = [(boards.size - 1, songs.size - 1)]
  while pairs[0] != (0, 0) {
    (board, song) = pairs[0]
    leaves_board = board > 0 and (song == 0 or boards[board] >= songs[song])
    leaves_song = song > 0 and (board == 0 or songs[song] >= boards[board])
    pairs.insert(
      0,
      (if leaves_board { board - 1 } else { board }, if leaves_song { song - 1 } else { song }),
    )
  }

  pairs
}

spec fn is_step_back(from: (Int, Int), to: (Int, Int)) -> Bool {
  from != to and 0 <= from.0 - to.0 <= 1 and 0 <= from.1 - to.1 <= 1
}
