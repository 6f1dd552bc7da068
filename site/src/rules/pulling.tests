import random
import ./crossings { expect_no_jumps, keeps_its_sides }
import ./layout
import ./recoil { let_go }
import ./samples { Spot, board_of, is_heard, pair_text, thicket, triangle, visits, windings }
import ./sliding { slide_peg }
import ./way { Way }

// Pulls the band, and checks that it jumps no peg at any step.
fn checked_pull(start: Board, target: Point) -> Board {
  var way = Way(start), passed = Set<Int>()
  loop {
    way.add(pull_once(way.end(), target, edit passed) else break)
  }

  expect_no_jumps(way.boards)

  held = pull(start, target)
  expect way.end() == held
  held
}

// Pinches a span near the path's first point, and pulls it along the rest.
fn pulled(start: Board, span_index: Int, path: [(F64, F64)]) -> Board {
  var board =
    pinch(start, span_index, Point(path[0].0, path[0].1)) else panic("it can't be pinched")
  expect_no_jumps([start, board])
  for (x, y) in path { board = checked_pull(board, Point(x, y)) }
  board
}

fn at_rest(held: Board) -> Board? {
  way = try let_go(held)
  expect way.boards[0] == held
  expect_no_jumps(way.boards)

  // It sounds as it comes to rest, whichever of these boards the last frame happened to show.
  for shown in way.boards[..way.boards.size - 1] { expect is_heard(shown, way.end()) }
  way.end()
}

fn visits_after(start: Board, span_index: Int, path: [(F64, F64)]) -> List<Int>? {
  visits(try at_rest(pulled(start, span_index, path)))
}

test "a span that's pulled and let go springs back" {
  expect visits_after(triangle(), 0, [(300.0, 200.0), (300.0, 140.0)]) == [1, 2, 3]
}

test "the band stays on a peg that it's left on, or carried over" {
  expect visits_after(triangle(), 0, [(400.0, 200.0), (400.0, each(110.0, 40.0))]) == [1, 5, 2, 3]
  expect visits_after(triangle(), 0, [(500.0, 200.0), (500.0, 300.0)]) == [1, -4, 2, 3]
}

test "carrying the band back over a peg takes it off again" {
  hooked = at_rest(pulled(triangle(), 0, [(400.0, 200.0), (400.0, 100.0)])) else panic("it's slack")
  path = [(340.0, 120.0), (340.0, 30.0), (400.0, 30.0), (400.0, 170.0)]
  expect visits_after(hooked, 0, path) == [1, 2, 3]
}

test "the band comes back over a peg even when both its strands are pressing on it" {
  board = board_of("350x500_450x500_400x100-1c180_2c180")
  path = [(400.0, 486.0), (400.0, 70.0), (400.0, 200.0)]
  expect visits(pulled(board, 0, path[..2])) == [1, 3, 3, 2]
  expect visits_after(board, 0, path[..2]) == [1, 3, 2]
  expect visits_after(board, 0, path) == [1, 2]
}

test "a band that's wound around a peg keeps its extra turn when a loop closes there" {
  wound = board_of("350x500_450x500_400x100-1c97_3c526_2c97")
  (span_index, x) = each((0, 340.0), (1, 460.0))
  held = pulled(wound, span_index, [(x, 200.0), (x, 40.0), (400.0, 40.0)])
  expect visits(held) == [1, 3, 3, 2]
  expect at_rest(held) == wound
}

test "a band that's led around a peg catches on it, and unwinds when it's let go" {
  path = [(300.0, 200.0), (300.0, 50.0), (500.0, 50.0), (500.0, 150.0)]
  expect visits(pulled(triangle(), 0, path[..2])) == [1, -5, 2, 3]

  // Both strands go around the peg, one on the way to the fingers and one on the way back.
  expect visits(pulled(triangle(), 0, path)) == [1, 5, -5, 2, 3]
  expect visits_after(triangle(), 0, path) == [1, 2, 3]
}

test "a held fold that jumps a peg is noticed, though it circles each peg as often as before" {
  around = pulled(triangle(), 0, [(300.0, 200.0), (300.0, 50.0), (500.0, 50.0), (500.0, 150.0)])
  direct = pulled(triangle(), 0, [(500.0, 200.0), (500.0, 150.0)])
  expect windings(around) == windings(direct)
  expect not keeps_its_sides(around, direct)
}

test "fingers that pass close by a peg lead both strands around it, and don't lift them over" {
  path = [(380.0, 200.0), (380.0, 80.0), (420.0, 80.0), (420.0, 150.0)]
  expect visits(pulled(triangle(), 0, path)) == [1, 5, -5, 2, 3]
}

test "a band that's left around one peg can't come to rest" {
  path = [(450.0, 280.0), (560.0, 240.0), (560.0, 300.0), (400.0, 300.0)]
  expect visits_after(board_of(pair_text), 0, path) is none
}

test "the fingers can't take the band where it would go slack" {
  closest = board_of("300x300_344x300-1c180_2c180")
  held = pulled(closest, 0, [(344.0, 286.0), (380.0, 326.0), (306.0, 268.0)])
  expect grip_on(held.band)?.fingers.post is some(:above(2))
  expect visits(checked_pull(held, Point(344.0, 200.0))) == [1]
}

test "the band can't be pinched twice" {
  expect pinch(pulled(triangle(), 0, [(300.0, 180.0)]), 2, Point(610.0, 300.0)) is none
}

// Returns the board at rest, after checking that the band got there without crossing a peg.
fn checked_release(start: Board, held: Board) -> Board {
  rested = at_rest(held) else {
    expect windings(held).count(winding => winding != 0) <= 1
    return start
  }

  expect windings(rested) == windings(held)

  // However tangled it is, it can be saved and opened again, exactly as it was.
  expect layout.read(layout.write(rested) else "") == rested
  rested
}

// Rounding once left a bend of 2e-16 here, and the board that was saved couldn't be opened.
test "a band that's let go against a peg that it only brushes doesn't hold on to it" {
  held = pinch(thicket(), 0, Point(450.0, 186.0)) else panic("it can't be pinched")
  expect visits(checked_release(thicket(), held)) == [1, 2, 3, 4]
}

test "wherever the band is let go, it springs back without crossing a peg" (
  span: u8,
  first: Spot,
  path: List<Spot>,
) {
  set_time_limit(300s)
  var board = pinch(thicket(), Int(span) % 4, first.point()) else panic("it can't be pinched")
  expect_no_jumps([thicket(), board])
  for spot in path { board = checked_pull(board, spot.point()) }
  _ = checked_release(thicket(), board)
}

test "in a long session, the band only changes sides at a peg that the fingers pass over" {
  set_time_limit(120s)
  var rng = random.new(each(0..8)), board = thicket()
  for _ in 0..25 {
    places = List.filled_by(5, _ => Point(250.0 + rng.float() * 400.0, 100.0 + rng.float() * 400.0))
    board = slide_peg(board, rng.below(9) + 1, places[0])
    var held = pinch(board, rng.below(board.band.contacts.size), places[1]) else {
      // A pinch beside a peg stretches the band a little, which one at its limit refuses.
      expect board.band.length() > 7997.0
      continue
    }

    expect_no_jumps([board, held])
    for target in places[2..] {
      from = grip_on(held.band)?.fingers.center else panic("the fingers have gone")
      before = windings(held)
      held = checked_pull(held, target)
      for i, winding in windings(held) {
        // Each step has excused only the peg that the fingers were above. This adds that they
        // don't stray far from the straight line to find one.
        is_near = Line { start: from, end: target }.distance_to(held.pegs[i].center) < 40.0
        expect winding == before[i] or is_near
      }
    }

    board = checked_release(board, held)
  }
}

// Random places are never exactly in line, but arrow keys and links can make pegs that are.
test "on a grid, where spans brush pegs exactly, the band still jumps none and can be saved" {
  set_time_limit(120s)
  var rng = random.new(each(0..100)), board = thicket()
  for _ in 0..6 {
    places =
      List.filled_by(4, _ => Spot { column: 2 * rng.below(11), row: 2 * rng.below(9) }.point())
    board = slide_peg(board, rng.below(9) + 1, places[0])
    var held =
      pinch(board, rng.below(board.band.contacts.size), places[1]) else panic("it can't be pinched")
    expect_no_jumps([board, held])
    for target in places[2..2 + rng.below(3)] { held = checked_pull(held, target) }
    board = checked_release(board, held)
  }
}
