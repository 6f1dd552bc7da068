import ./geometry { Point }
import ./peg { Peg }
import ./samples { triangle }
import ./sliding { glide }

fn toward(start: Board, x: F64) -> Way { glide(start, [Peg { id: 5, center: Point(x, 100.0) }]) }
fn places_along(way: Way) -> List<F64> { way.boards.map(board => board.pegs[4].center.x) }

test "two ways that are joined list the board where they meet once" {
  var way = toward(triangle(), 404.0)
  way.extend(toward(way.end(), 402.0))
  expect places_along(way) == [400.0, 402.0, 404.0, 402.0]
}

test "a way that goes nowhere ends where it starts, and adds nothing to another" {
  var way = Way(triangle())
  way.extend(Way(triangle()))
  expect not way.has_moved() and way.end() == triangle()
}
