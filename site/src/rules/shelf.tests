// A board is written as its layout, and then the number of its tab if it has one.
fn board_from(word: Str) -> SavedBoard {
  SavedBoard { layout: word.first_bytes(1), tab: word[1..].to_int() }
}

fn after_putting(shelf: Str, board: Str, previous: Text?) -> Text {
  put(shelf.words().map(board_from), board_from(board), previous.map(board_from))
    .map(it => it.layout + (it.tab.map(tab => "{tab}") else ""))
    .join(" ")
}

test after_putting {
  "a1 b1", "c1", none => "a1 b1 c1"
  "a1 b1", "c1", "a"  => "b1 c1"
  "a1 b1", "c1", "x"  => "a1 b1 c1"
  "a1 b1", "a1", none => "b1 a1"
  "a b1", "c1", "a"   => "a b1 c1"
  "a b1", "a1", "b"   => "a"
  "a2 a1", "c1", "a"  => "a2 c1"
  "a2 b1", "a1", "b"  => "a2 a1"
}

test "the fifty-first board pushes out the oldest" {
  var shelf = List<SavedBoard>()
  for number in 1..=51 {
    shelf = put(shelf, SavedBoard { layout: "{number}", tab: 1 }, none)
  }

  expect shelf.size == 50 and shelf[0].layout == "2"
}

test "a song replaces only its own earlier save, and the fifty-first pushes out the oldest" {
  var shelf = List<SavedSong>()
  for order in 1..=51 {
    shelf = put(shelf, SavedSong { score: "a", order, tab: 1 }, none)
  }

  shelf = put(
    shelf,
    SavedSong { score: "b", order: 52, tab: 1 },
    SavedSong { score: "a", order: 3, tab: 1 },
  )
  expect shelf.size == 50 and shelf[..2].map(song => song.order) == [2, 4]
}

test "a song that other tabs may be showing is moved to the front, and isn't saved twice" {
  shelf = [SavedSong { score: "a", order: 1 }, SavedSong { score: "b", order: 2, tab: 2 }]
  expect put(shelf, SavedSong { score: "a", order: 3, tab: 1 }, none)
    == [shelf[1], SavedSong { score: "a", order: 3 }]
}

test "opening a tab takes every mark off, and changes nothing else" {
  shelf = "a1 b c2".words().map(board_from)
  expect share(shelf) == "a b c".words().map(board_from)
  expect has_marks(shelf) and not has_marks(share(shelf))
}

expect pair_up([0], [0]) == [(0, 0)]
expect pair_up([0, 0, 0], [4]) == [(0, 0), (1, 0), (2, 0)]
expect pair_up([0, 2, 5], [1, 3, 5]) == [(0, 0), (1, 0), (1, 1), (2, 2)]
