// Pegs, and the places where they may stand. All lengths are in the board's own units.
import ./geometry { Point }

pub const board_width = 900.0
pub const board_height = 600.0

// How near a peg's center may come to the edge of the board.
pub const margin = 30.0

// How near two pegs' centers may come. It leaves room to thread the band between them.
pub const spacing = 44.0

// From a peg's center to the middle of a band that's wrapped around it.
pub const wrap_radius = 14.0

// The middle of the band never comes nearer than this to a peg's center.
pub const solid_radius = 13.9

// The claim that the band is clear of every peg means only as much as that radius does.
claim solid_radius > 0.99 * wrap_radius

pub data Peg { key id: Int, center: Point }

pub fn Peg.is_among(self, pegs: [Peg]) -> Bool { pegs.any(peg => peg.id == @id) }

pub fn is_on_board(point: Point) -> Bool {
  margin <= point.x <= board_width - margin and margin <= point.y <= board_height - margin
}

pub fn nearest_on_board(point: Point) -> Point {
  Point(point.x.clamp(margin, board_width - margin), point.y.clamp(margin, board_height - margin))
}

pub fn nearest_within(pegs: [Peg], point: Point, reach: F64) -> Peg? {
  nearest = try pegs.min_by(peg => peg.center.distance_to(point))
  if nearest.center.distance_to(point) <= reach { nearest } else { none }
}
