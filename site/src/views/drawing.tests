import ../rules/samples { board_of, pair_text }

test "the band is drawn around the outside of its pegs" {
  expect band_path(board_of(pair_text), Map())
    == "M 300.0 286.0 L 500.0 286.0"
      + " A 14 14 0 0 1 514.0 300.0 A 14 14 0 0 1 500.0 314.0 L 300.0 314.0"
      + " A 14 14 0 0 1 286.0 300.0 A 14 14 0 0 1 300.0 286.0 Z"
}

test "a ringing span doesn't swing into a peg that's beside it" {
  line = Line { start: Point(100.0, 100.0), end: Point(500.0, 100.0) }
  wave = Wave { strength: 1.0, fraction: 0.5 }
  expect sway(line, wave, []) == 16.0
  expect sway(line, wave, [Peg { id: 1, center: Point(300.0, 120.0) }]).is_near(6.1, 1e-9)
}

test "an arc sweeps the other way where the band turns counterclockwise" {
  path = band_path(board_of("300x300_500x300-1a180_2a180"), Map())
  expect path.starts_with("M 300.0 314.0 L 500.0 314.0 A 14 14 0 0 0 514.0 300.0")
}
