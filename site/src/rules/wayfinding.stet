// Finds a track for a peg to its hole. It follows a grid that's twice as fine as the holes, and so
// runs through the middle of each gap between two pegs that are in them.
import ./geometry { Line, Point }
import ./peg { Peg, is_on_board, spacing }

const grid = 15.0

data Track { corners: List<Point>, cost: F64 }

fn Track.end(self) -> Point { @corners[@corners.size - 1] }
fn is_cheaper(a: Track, b: Track) -> Bool { a.cost < b.cost }

// The corners of a short track that's clear of the `firm` pegs, and that goes between the `movable`
// ones where it can. This is none if the firm pegs shut it off.
pub fn corners_between(from: Point, hole: Point, firm: [Peg], movable: [Peg]) -> List<Point>? {
  var tracks = Heap.of([Track { corners: [from], cost: 0.0 }], is_cheaper)
  var reached = Set<(Int, Int)>()
  loop {
    track = try tracks.pop(is_cheaper)
    if track.end() == hole { return track.corners }

    // The start is off the grid, so it doesn't count as reaching the nearest point that's on it.
    if track.corners.size > 1 and not reached.add(nearest_on_grid(track.end())) { continue }

    for next in grid_around(track.end()) {
      line = Line { start: track.end(), end: next }
      if reached.has(nearest_on_grid(next)) or not is_on_board(next) { continue }
      if firm.any(peg => line.distance_to(peg.center) < spacing) { continue }
      overlap = movable.sum(peg => max(spacing - next.distance_to(peg.center), 0.0))
      cost = track.cost + line.length() + overlap
      tracks.push(Track { corners: track.corners + [next], cost }, is_cheaper)
    }
  }
}

fn nearest_on_grid(place: Point) -> (Int, Int) {
  ((place.x / grid).round().to_int_clamped(), (place.y / grid).round().to_int_clamped())
}

fn grid_around(place: Point) -> List<Point> {
  (column, row) = nearest_on_grid(place)
  List.filled_by(9, i => Point(F64(column + i / 3 - 1), F64(row + i % 3 - 1)) * grid)
}
