fn after_putting(shelf: Str, layout: Str, outdated: Text?) -> Text {
  boards = shelf.words().map(word => SavedBoard { layout: word })
  put(boards, SavedBoard { layout }, outdated).map(board => board.layout).join(" ")
}

test after_putting {
  "a b", "c", none => "a b c"
  "a b", "c", "a"  => "b c"
  "a b", "c", "x"  => "a b c"
  "a b", "a", none => "b a"
}

test "the fifty-first board pushes out the oldest" {
  var shelf = List<SavedBoard>()
  for number in 1..=51 { shelf = put(shelf, SavedBoard { layout: "{number}" }, none) }
  expect shelf.size == 50 and shelf[0].layout == "2"
}

test "a song replaces only its own earlier save, and the fifty-first pushes out the oldest" {
  var shelf = List<SavedSong>()
  for order in 1..=51 {
    shelf = put_song(shelf, SavedSong { score: "a", order }, none)
  }

  shelf = put_song(shelf, SavedSong { score: "b", order: 52 }, SavedSong { score: "a", order: 3 })
  expect shelf.size == 50 and shelf[..2].map(song => song.order) == [2, 4]
}

expect pair_up([0], [0]) == [(0, 0)]
expect pair_up([0, 0, 0], [4]) == [(0, 0), (1, 0), (2, 0)]
expect pair_up([0, 2, 5], [1, 3, 5]) == [(0, 0), (1, 0), (1, 1), (2, 2)]
