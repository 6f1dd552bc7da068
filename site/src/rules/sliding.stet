// Moves pegs a step at a time, and lets the band settle after each step.
import ./band { Band }
import ./board { Board }
import ./geometry { Line, Point }
import ./peg { Peg, nearest_on_board, spacing, wrap_radius }
import ./settling { settle, step }
import ./way { Way }

// A move that gains less than this on its target has come to rest against something.
pub const least_progress = 0.01

// Sliding around an obstacle lengthens a stride a little, and it has to fit in a step even then.
pub const stride = step - 0.5

// Slides a peg toward the target, around any pegs in its way, for as far as it can go.
pub fn slide_peg(take start: Board, id: Int, target: Point) -> Board {
  claim result.band.comes_from(start.band)

  // No other peg moves, and nor does the band where it goes around one.
  claim result.pegs.size == start.pegs.size
  claim every i, peg in start.pegs {
    result.pegs[i].id == peg.id and (peg.id == id or identical(result.pegs[i], peg))
  }

  claim before Band.follow(_, post, _, _) { post == :peg(id) }

  var board = start
  loop { board = slide_once(board, id, target) else break }
  board
}

// Slides each peg in turn a stride toward its place, until none can get any nearer.
pub fn slide_pegs(start: Board, places: [Peg]) -> Way {
  var way = Way(start)
  loop {
    size_before = way.boards.size
    for place in places {
      way.add(slide_once(way.end(), place.id, place.center) else continue)
    }

    if way.boards.size == size_before { return way }
  }
}

// Moves all the pegs in straight lines, so that they arrive together.
pub fn glide(start: Board, places: [Peg]) -> Way {
  claim result.starts_on(start)
  claim moves_only(start, result.end(), places)

  paths = places.filter_map(
    place => (place.id, Line { start: (try start.peg(place.id)).center, end: place.center })
  )
  longest = paths.map(((_, path)) => path.length()).max() else 0.0
  steps = (longest / stride).ceil().to_int_clamped()

  var way = Way(start)
  for done in 1..=steps {
    moves = paths.map(((id, path)) => Peg { id, center: path.point_at(F64(done) / F64(steps)) })

    // The last step goes to the very places, so that rounding doesn't leave a peg just short.
    way.add(step_pegs(way.end(), if done == steps { places } else { moves }) else break)
  }

  way
}

// One stride of a slide. This is none once the peg can get no nearer.
fn slide_once(board: Board, id: Int, target: Point) -> Board? {
  peg = try board.peg(id)
  center = next_place(board.pegs, peg, target)
  if not gains_on(target, peg.center, center) { return none }
  step_pegs(board, [Peg { id, center }])
}

pub fn gains_on(target: Point, from: Point, to: Point) -> Bool {
  if to == target {
    from != target
  } else {
    to.distance_to(target) < from.distance_to(target) - least_progress
  }
}

// Where one stride toward the target takes a peg.
pub fn next_place(pegs: [Peg], moving: Peg, target: Point) -> Point {
  var place = moving.center.toward(target, stride)
  for other in pegs {
    if other.id != moving.id { place = place.outside(other.center, spacing + 0.001) }
  }

  nearest_on_board(place)
}

// Whether every peg is still there, and only those that are named in `moves` may have moved.
pub spec fn moves_only(before: Board, after: Board, moves: [Peg]) -> Bool {
  after.pegs.size == before.pegs.size and every i, peg in before.pegs {
    after.pegs[i].id == peg.id
      and (moves.any(move => move.id == peg.id) or identical(after.pegs[i], peg))
  }
}

// Moves some pegs up to one step toward their new places. This is none if that would break a rule.
pub fn step_pegs(board: Board, moves: [Peg]) -> Board? {
  claim if result is some(next) { next.band.comes_from(board.band) }

  // It keeps every peg, and moves only those that it's asked to.
  claim if result is some(next) {
    next.pegs.size == board.pegs.size and every i, peg in board.pegs {
      next.pegs[i].id == peg.id
        and (moves.any(move => move.id == peg.id) or identical(next.pegs[i], peg))
    }
  }

  var pegs = copy board.pegs, band = copy board.band
  for edit peg in pegs {
    move = moves.first_where(it => it.id == peg.id) else continue
    peg.center = peg.center.toward(move.center, step)
    band.follow(:peg(peg.id), peg.center, wrap_radius)
  }

  settle(edit band, pegs)
  Board.of(pegs, band)
}
