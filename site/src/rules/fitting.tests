const across = Point(1.0, 0.0)

test "two pegs share a move that either could make, and a third keeps still" {
  var fit = Fit(3, 1e-9)
  fit.add(Measure { value: 4.0, slopes: [(0, across), (1, Point(0.0, -1.0))] }, 1.0)
  for i, expected in [Point(-2.0, 0.0), Point(0.0, 2.0), Point(0.0, 0.0)] {
    expect fit.moves()[i].distance_to(expected) < 1e-6
  }
}

test "of two measures that can't both be zero, the heavier gets nearer" {
  var fit = Fit(1, 1e-9)
  fit.add(Measure { value: -4.0, slopes: [(0, across)] }, 3.0)
  fit.add(Measure { value: 4.0, slopes: [(0, across)] }, 1.0)
  expect fit.moves()[0].distance_to(Point(2.0, 0.0)) < 1e-6
}
