import ./samples { three_shapes }
import ./shapes { Shape }

fn in_words(song: Song) -> Text {
  song.steps
    .map(step => {
      shape = Shape.all.first_where(it => it.board() == step.board.value) else panic("not a shape")
      "{shape.name} {step.beats}"
    })
    .join(", ")
}

fn after_change(place: Int, change: Change) -> Text {
  var song = three_shapes()
  expect song.change(place, change)
  in_words(song)
}

test after_change {
  1, :beats(8)                  => "shoebox 2, triangle 8, star 1"
  1, :board(Shape.harp.board()) => "shoebox 2, harp 3, star 1"
  0, :move(2)                   => "triangle 3, star 1, shoebox 2"
  2, :move(1)                   => "shoebox 2, star 1, triangle 3"
  1, :duplicate                 => "shoebox 2, triangle 3, triangle 3, star 1"
  0, :remove                    => "triangle 3, star 1"
}

test "a seventeenth step is refused, whether it's added or copied" {
  var song = Song()
  for _ in 0..16 { expect song.add(Shape.star.board()) }
  full = copy song
  expect not song.add(Shape.harp.board())
  expect not song.change(3, :duplicate)
  expect song == full and song.steps.all(step => step.beats == 4)
}
