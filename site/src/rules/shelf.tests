fn after_putting(shelf: Str, layout: Str, outdated: Text?) -> Text {
  boards = shelf.words().map(word => SavedBoard { layout: word })
  put(boards, SavedBoard { layout }, outdated).map(board => board.layout).join(" ")
}

test after_putting {
  "a b", "c", none => "a b c"
  "a b", "c", "a"  => "b c"
  "a b", "c", "x"  => "a b c"
  "a b", "a", none => "b a"
}

test "the fifty-first board pushes out the oldest" {
  var shelf = List<SavedBoard>()
  for number in 1..=51 { shelf = put(shelf, SavedBoard { layout: "{number}" }, none) }
  expect shelf.size == 50 and shelf[0].layout == "2"
}
