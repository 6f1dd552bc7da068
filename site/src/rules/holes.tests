fn peg_at(id: Int, x: Int, y: Int) -> Peg { Peg { id, center: Point(F64(x), F64(y)) } }

test "the holes run from 45 to 855 across and to 555 down, and go on under the sound hole" {
  expect holes.size == 28 * 18
  for (x, y) in [(45.0, 45.0), (855.0, 555.0), (435.0, 285.0)] { expect is_hole(Point(x, y)) }
  for (x, y) in [(15.0, 45.0), (885.0, 45.0), (45.0, 585.0), (60.0, 45.0), (45.000001, 45.0)] {
    expect not is_hole(Point(x, y))
  }
}

test "a tie goes to the smaller x, and then to the smaller y" {
  expect choose_holes([peg_at(1, 450, 300)], []) == [peg_at(1, 435, 285)]

  // This leaves (435, 315) and (465, 285), where the two rules disagree.
  expect choose_holes([peg_at(1, 450, 300)], [peg_at(2, 405, 255)]) == [peg_at(1, 435, 315)]
}

test "pegs choose in the order of their numbers, and not of the list" {
  expect choose_holes([peg_at(6, 140, 520), peg_at(5, 92, 520)], [])
    == [peg_at(5, 105, 525), peg_at(6, 165, 525)]
}

test "a hole that's diagonally next to a taken one has no room, and one that's two along has" {
  staying = [peg_at(1, 105, 105)]
  expect choose_holes([peg_at(2, 139, 137)], staying) == [peg_at(2, 165, 135)]
  expect choose_holes([peg_at(2, 149, 105)], staying) == [peg_at(2, 165, 105)]
}

// The nearest hole with room, worked out in whole numbers. This shares nothing with the code.
fn model_hole(x: Int, y: Int, taken: [(Int, Int)]) -> (Int, Int) {
  var best = (0, 0), least = Int.max_value()
  for column in 0..28 {
    for row in 0..18 {
      (across, down) = (45 + 30 * column, 45 + 30 * row)
      if taken.any(it => (it.0 - across).pow(2) + (it.1 - down).pow(2) < 44 * 44) { continue }
      square = (x - across).pow(2) + (y - down).pow(2)
      if square < least { (best, least) = ((across, down), square) }
    }
  }

  best
}

// These are five apart in a corner, so that there are many ties and the pegs are crowded.
type Fives = Int where 6 <= it <= 40
type Crowd = List<(Fives, Fives)> where it.size <= 20

test "the holes that are chosen agree with a model" (crowd: Crowd, is_far_corner: Bool) {
  var pegs = List<Peg>(), taken = List<(Int, Int)>(), expected = List<Peg>()
  for i, (across, down) in crowd {
    (x, y) = if is_far_corner { (900 - 5 * across, 600 - 5 * down) } else { (5 * across, 5 * down) }
    hole = model_hole(x, y, taken)
    pegs.push(peg_at(i + 1, x, y))
    expected.push(peg_at(i + 1, hole.0, hole.1))
    taken.push(hole)
  }

  expect choose_holes(pegs.reversed(), []) == expected
}
