// The boards that are saved in the browser, with the newest last. All its tabs share one shelf.
import json { Json }

pub const most_boards = 50

// `home` is the layout from before the tuner moved any pegs.
pub data SavedBoard { layout: Text, home: Text = "" }
pub SavedBoard is Json

// `outdated` is the layout that this board had before, if it's a change to an earlier one.
pub fn put(shelf: [SavedBoard], board: SavedBoard, outdated: Text?) -> List<SavedBoard> {
  claim result.last() == board and result.size <= most_boards

  // No other board is lost, unless the shelf is full and it's the oldest.
  claim if shelf.size <= most_boards {
    every i, other in shelf {
      result.has(other)
        or other.layout == board.layout
        or other.layout == outdated
        or (i == 0 and shelf.size == most_boards and result.size == most_boards)
    }
  }

  others = shelf.filter(other => other.layout != board.layout and other.layout != outdated)
  others[max(others.size + 1 - most_boards, 0)..] + [board]
}
