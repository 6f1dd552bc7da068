// Takes one peg through a crowd. It goes around the pegs that are staying, and shoves others aside.
import ./board { Board }
import ./peg { Peg, nearest_on_board, spacing }
import ./settling { step }
import ./sliding { moves_only, step_pegs }
import ./way { Way }
import ./wayfinding { corners_between }

// A peg that's squeezed out from between two others goes further than they do, and has to fit in a
// step even then.
const shoving_stride = step / 2.0

// Pegs that still overlap after this many shoves are jammed.
const most_shoves = 60

// Takes a peg to its `place`, or as far as the crowd lets it go. This is none if it's shut off,
// or if the band won't stretch that far. Only the `moving` pegs may be shoved.
pub fn thread(start: Board, place: Peg, moving: [Peg]) -> Way? {
  proved require place.is_among(moving)
  claim if result is some(way) { way.starts_on(start) }
  claim if result is some(way) { moves_only(start, way.end(), moving) }

  var peg = try start.peg(place.id)
  staying = start.pegs.filter(it => not it.is_among(moving))
  var crowd = start.pegs.filter(it => it.id != peg.id and it.is_among(moving))
  var way = Way(start)
  for corner in try corners_between(peg.center, place.center, staying, crowd) {
    invariant way.starts_on(start) and moves_only(start, way.end(), moving)
    invariant peg.id == place.id and crowd.all(it => it.is_among(moving))

    while peg.center != corner {
      invariant way.starts_on(start) and moves_only(start, way.end(), moving)
      invariant peg.id == place.id and crowd.all(it => it.is_among(moving))

      peg.center = peg.center.toward(corner, shoving_stride)
      moves = shove(edit crowd, [peg] + copy staying) else return way
      way.add(try step_pegs(way.end(), moves + [peg]))
    }
  }

  way
}

// Spreads out the crowd until every peg has room, and returns those that have moved. This is none
// if they can't get there in one step.
fn shove(edit crowd: List<Peg>, firm: [Peg]) -> List<Peg>? {
  claim crowd.size == old crowd.size and every i, peg in crowd { peg.id == (old crowd)[i].id }
  claim if result is some(moves) { moves.all(peg => peg.is_among(crowd)) }

  before = copy crowd
  for _ in 0..most_shoves {
    all = firm + copy crowd
    if crowd.all(peg => all.all(other => not overlaps(peg, other))) {
      is_near = crowd.size.all_below(i => crowd[i].center.distance_to(before[i].center) <= step)
      return if is_near { crowd.filter(peg => not before.has(peg)) } else { none }
    }

    for edit peg in crowd { peg = given_way(peg, all) }
  }

  none
}

fn overlaps(a: Peg, b: Peg) -> Bool { a.id != b.id and a.center.distance_to(b.center) < spacing }

// Each of two pegs that overlap goes half of the way, and a little more, so that they do get apart.
fn given_way(peg: Peg, all: [Peg]) -> Peg {
  var center = peg.center
  for other in all.filter(it => overlaps(peg, it)) {
    center += (peg.center.outside(other.center, spacing + 0.5) - peg.center) * 0.5
  }

  Peg { ..peg, center: nearest_on_board(center) }
}
