import ./samples { three_shapes, triangle, triangle_text }

expect write(triangle(), Song()) == triangle_text
expect read(triangle_text) == Shared { board: triangle(), song: none }

test "a song's link reads back, but not if it's cut short or has any character lost or changed" {
  text = write(triangle(), three_shapes()) else panic("nobody is holding the band")
  expect read(text) == Shared { board: triangle(), song: three_shapes() }
  for place in 0..text.size {
    (before, after) = (text[..place], text[place + 1..])
    other = if text[place] == '1' { "2" } else { "1" }
    for damaged in ["{before}", "{before}{after}", "{before}{other}{after}"] {
      expect read(damaged) is none
    }
  }
}
