import ./samples { three_shapes }
import ./song { Change }

// The ids of the steps for a dozen notes, when the changes come just after step 1 has begun.
fn played_after(changes: List<(Int, Change)>) -> Text {
  var song = three_shapes(), ids = ""
  var head = Playhead.at(song, 1) else panic("it has three steps")
  for (place, change) in changes { expect song.change(place, change) }
  for _ in 0..12 {
    ids += "{head.step.id}"
    head = head.next(song) else break
  }

  ids
}

test played_after {
  []                                         => "111111220000"
  [(1, :beats(1)), (2, :beats(2))]           => "111111222200"
  [(1, :move(0))]                            => "111111000022"
  [(1, :duplicate)]                          => "111111333333"
  [(0, :remove)]                             => "111111221111"
  [(1, :remove)]                             => "111111220000"
  [(2, :remove), (1, :remove)]               => "111111000000"
  [(2, :duplicate), (1, :remove), (0, :remove)] => "111111223322"
  [(0, :remove), (0, :remove), (0, :remove)] => "1"
}
