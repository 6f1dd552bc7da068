// The holes that lid.stet draws, and which of them each peg is given.
import ./geometry { Point }
import ./peg { Peg, spacing }

// Those that are drawn nearer to the edge are beyond where a peg may stand.
const holes = list_holes()

fn list_holes() -> List<Point> {
  var found = List<Point>()
  for x in 45..=855 by 30 {
    for y in 45..=555 by 30 { found.push(Point(F64(x), F64(y))) }
  }

  found
}

pub fn is_hole(place: Point) -> Bool { holes.has(place) }

fn has_room(hole: Point, taken: [Peg]) -> Bool {
  taken.all(peg => peg.center.distance_to(hole) >= spacing)
}

fn nearest_hole(place: Point, taken: [Peg]) -> Point {
  holes
      .filter(hole => has_room(hole, taken))
      .min_by(hole => (hole.distance_to(place), hole.x, hole.y))
    else panic("a peg crowds 9 holes at most, and there are 504")
}

// Gives each peg that's moving a hole, in the order of their numbers.
pub fn choose_holes(moving: [Peg], staying: [Peg]) -> List<Peg> {
  var taken: List<Peg> = staying
  for peg in moving.sorted_by(it => it.id) {
    taken.push(Peg { id: peg.id, center: nearest_hole(peg.center, taken) })
  }

  taken[staying.size..]
}
