// The boards that a move passes through, from the one where it starts to the one where it ends.
import ./board { Board }

pub type Way { pub readonly boards: List<Board> }
  claim @boards.size > 0
  // The band is carried all along the way, and is never swapped for another.
  claim every i in 1..@boards.size { @boards[i].band.comes_from(@boards[i - 1].band) }

// A way that hasn't gone anywhere yet.
pub fn Way.new(take start: Board) -> Way { Way { boards: [start] } }

pub spec fn Way.starts_on(self, board: Board) -> Bool { identical(@boards[0], board) }

pub fn Way.end(self) -> read Board {
  claim @boards.last() is some(last) and identical(result, last)

  @boards[@boards.size - 1]
}

pub fn Way.has_moved(self) -> Bool { @boards.size > 1 }

pub fn Way.add(edit self, take next: Board) {
  proved require next.band.comes_from(@end().band)

  @boards.push(next)
}

// Goes on by a way that starts where this one ends. The board that they share is listed once.
pub fn Way.extend(edit self, more: Way) {
  proved require more.starts_on(@end())

  @boards.extend(more.boards[1..])
}

// Keeps only this many of the first boards.
pub fn Way.truncate(edit self, size: Int) {
  require size > 0

  @boards.truncate(size)
}
