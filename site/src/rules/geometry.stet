// Points, straight lines and tangents. The y axis points down, as it does on a screen.
import math { tau }

pub data Point { x: F64, y: F64 }
pub Point is vector

pub fn Point.new(x: F64, y: F64) -> Point { Point { x, y } }

pub fn Point.dot(self, other: Point) -> F64 { @x * other.x + @y * other.y }

// This is positive if `other` points clockwise of this direction.
pub fn Point.cross(self, other: Point) -> F64 { @x * other.y - @y * other.x }

pub fn Point.length(self) -> F64 { @dot(self).sqrt() }
pub fn Point.distance_to(self, other: Point) -> F64 { (other - self).length() }

// This direction after a quarter turn clockwise.
pub fn Point.turned(self) -> Point { Point(-@y, @x) }

// The same direction at a length of 1. Zero has no direction, so it's given one.
pub fn Point.unit(self) -> Point {
  length = @length()
  if length == 0.0 { Point(1.0, 0.0) } else { self * (1.0 / length) }
}

// The point that's `distance` nearer to the target, or the target if it's that close.
pub fn Point.toward(self, target: Point, distance: F64) -> Point {
  if @distance_to(target) <= distance { target } else { self + (target - self).unit() * distance }
}

// The nearest point that isn't inside a circle.
pub fn Point.outside(self, center: Point, radius: F64) -> Point {
  if @distance_to(center) >= radius { self } else { center + (self - center).unit() * radius }
}

// The same angle, brought to within half a turn of `guess`. The guess decides only how many whole
// turns are added, so none of its rounding gets into the result.
pub fn angle_near(radians: F64, guess: F64) -> F64 {
  radians + tau * ((guess - radians) / tau).round()
}

pub data Line { start: Point, end: Point }

pub fn Line.length(self) -> F64 { @start.distance_to(@end) }
pub fn Line.direction(self) -> Point { (@end - @start).unit() }
pub fn Line.point_at(self, fraction: F64) -> Point { @start + (@end - @start) * fraction }

// How far along the line its nearest point to `point` is, from 0 to 1.
pub fn Line.fraction_nearest(self, point: Point) -> F64 {
  along = @end - @start
  square = along.dot(along)
  if square == 0.0 { 0.0 } else { ((point - @start).dot(along) / square).clamp(0.0, 1.0) }
}

pub fn Line.distance_to(self, point: Point) -> F64 {
  @point_at(@fraction_nearest(point)).distance_to(point)
}

// Whether two lines have the same ends, in either order.
pub fn Line.coincides_with(self, other: Line) -> Bool {
  [@start, @end].all(end => min(end.distance_to(other.start), end.distance_to(other.end)) < 1e-6)
}

// Whether someone walking along the line has the point on their right.
pub fn Line.has_on_right(self, point: Point) -> Bool { (@end - @start).cross(point - @start) > 0.0 }

// The clockwise angle from this line's direction to the next one's, within half a turn of zero.
pub fn Line.angle_to(self, next: Line) -> F64 {
  (before, after) = (@end - @start, next.end - next.start)
  before.cross(after).atan2(before.dot(after))
}

// A point that's exactly on a line counts as left of it, so a stroke that pauses there crosses
// once.
pub fn Line.crosses(self, other: Line) -> Bool {
  @has_on_right(other.start) != @has_on_right(other.end)
    and other.has_on_right(@start) != other.has_on_right(@end)
}

// How far along the line it meets one that it crosses, from 0 to 1.
pub fn Line.fraction_crossing(self, other: Line) -> F64 {
  across = other.end - other.start
  (other.start - @start).cross(across) / (@end - @start).cross(across)
}

// The line that leaves one circle and arrives at another. A circle with a positive radius is on the
// line's right, and one with a negative radius is on its left.
pub fn tangent(from: Point, from_radius: F64, to: Point, to_radius: F64) -> Line {
  between = to - from
  offset = to_radius - from_radius
  length = (between.dot(between) - offset * offset).sqrt()
  right = (between * length - between.turned() * offset).unit().turned()
  Line { start: from - right * from_radius, end: to - right * to_radius }
}
