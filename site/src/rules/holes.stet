// The holes that lid.stet draws, and which of them each peg is given.
import ./geometry { Point }
import ./peg { Peg, spacing }

// Those that are drawn nearer to the edge are beyond where a peg may stand.
const holes = list_holes()

fn list_holes() -> List<Point> {
  var found = List<Point>()
  for x in 45..=855 by 30 {
    for y in 45..=555 by 30 { found.push(Point(F64(x), F64(y))) }
  }

  found
}

pub fn is_hole(place: Point) -> Bool { holes.has(place) }

fn has_room(hole: Point, taken: [Peg]) -> Bool {
  taken.all(peg => peg.center.distance_to(hole) >= spacing)
}

// Whether a peg at `place` would rather have the first hole than the second.
fn prefers(place: Point, first: Point, second: Point) -> Bool {
  (to_first, to_second) = (first.distance_to(place), second.distance_to(place))
  if to_first != to_second { return to_first < to_second }
  if first.x != second.x { first.x < second.x } else { first.y < second.y }
}

spec fn is_nearest_with_room(chosen: Point, place: Point, taken: [Peg]) -> Bool {
  (any hole in holes { identical(hole, chosen) })
    and has_room(chosen, taken)
    and every hole in holes { not (has_room(hole, taken) and prefers(place, hole, chosen)) }
}

fn nearest_hole(place: Point, taken: [Peg]) -> Point {
  claim is_nearest_with_room(result, place, taken)

  free = holes.filter(hole => has_room(hole, taken))
  var nearest = free.first() else panic("a peg crowds 9 holes at most, and there are 504")
  for done, hole in free {
    invariant any it in free { identical(it, nearest) }
    invariant every it in free[..done] { not prefers(place, it, nearest) }

    if prefers(place, hole, nearest) { nearest = hole }
  }

  nearest
}

fn by_number(pegs: [Peg]) -> List<Peg> { pegs.sorted_by(peg => peg.id) }

// Gives each peg that's moving a hole, in the order of their numbers.
pub fn choose_holes(moving: [Peg], staying: [Peg]) -> List<Peg> {
  claim result.size == moving.size
  claim every peg in result {
    peg.is_among(moving) and any hole in holes { identical(hole, peg.center) }
  }

  claim every i, peg in by_number(moving) {
    result[i].id == peg.id
      and is_nearest_with_room(result[i].center, peg.center, staying + result[..i])
  }

  var taken: List<Peg> = staying
  for peg in by_number(moving) {
    taken.push(Peg { id: peg.id, center: nearest_hole(peg.center, taken) })
  }

  taken[staying.size..]
}
