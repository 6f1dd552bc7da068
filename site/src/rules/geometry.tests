import math { pi }

const level = Line { start: Point(0.0, 0.0), end: Point(10.0, 0.0) }

expect level.distance_to(Point(5.0, 2.0)) == 2.0
expect level.distance_to(Point(13.0, 4.0)) == 5.0
expect level.has_on_right(Point(5.0, 1.0)) and not level.has_on_right(Point(5.0, -1.0))
expect Point(0.0, 0.0).toward(Point(0.0, 8.0), 3.0) == Point(0.0, 3.0)
expect Point(1.0, 0.0).outside(Point(0.0, 0.0), 4.0) == Point(4.0, 0.0)
expect angle_near(1.5 * pi, 0.0).is_near(-0.5 * pi, 1e-9)
expect angle_near(0.0, 0.3) == 0.0 and angle_near(1.0, 6.0) == 1.0 + tau

test "a stroke that pauses on a line crosses it once" {
  (above, upon, below) = (Point(5.0, -1.0), Point(5.0, 0.0), Point(5.0, 1.0))
  expect not level.crosses(Line { start: above, end: upon })
  expect level.crosses(Line { start: upon, end: below })
  expect not level.crosses(Line { start: Point(11.0, -1.0), end: Point(11.0, 1.0) })
}

test "a tangent that changes sides is the long leg of a right triangle" {
  expect tangent(Point(0.0, 0.0), 15.0, Point(50.0, 0.0), -15.0).length().is_near(40.0, 1e-9)
}

test "a tangent touches each circle on the side that was asked for" (
  x: u8,
  y: i8,
  is_first_right: Bool,
  is_second_right: Bool,
) {
  (first, second) = (Point(-40.0, 0.0), Point(F64(x), F64(y)))
  first_radius = if is_first_right { 14.0 } else { -14.0 }
  second_radius = if is_second_right { 17.0 } else { -17.0 }
  line = tangent(first, first_radius, second, second_radius)
  expect line.distance_to(first).is_near(14.0, 1e-9)
  expect line.distance_to(second).is_near(17.0, 1e-9)
  expect line.has_on_right(first) == is_first_right
  expect line.has_on_right(second) == is_second_right
}

// Every claim that the band is clear of a peg rests on this distance.
test "a line's distance is that of the nearest point along it" (
  start: (i8, i8),
  end: (i8, i8),
  x: i8,
  y: i8,
) {
  line = Line { start: Point(F64(start.0), F64(start.1)), end: Point(F64(end.0), F64(end.1)) }
  var nearest = F64.infinity()
  for part in 0..=1000 {
    point = line.start * (F64(1000 - part) / 1000.0) + line.end * (F64(part) / 1000.0)
    nearest = min(nearest, (point.x - F64(x)).hypot(point.y - F64(y)))
  }

  // The nearest point may be midway between two that were tried.
  missed = nearest - line.distance_to(Point(F64(x), F64(y)))
  expect -1e-9 <= missed <= line.length() / 2000.0 + 1e-9
}

test "lines coincide only if they share both ends" {
  expect level.coincides_with(each(level, Line { start: level.end, end: level.start }))
  expect not level.coincides_with(Line { ..level, end: Point(10.0, 0.001) })
  expect not level.coincides_with(Line { ..level, start: Point(0.001, 0.0) })
}
