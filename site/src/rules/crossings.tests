// Tells whether the band has jumped a peg between one board and the next.
//
// Picture a fence that runs from each peg to beyond the edge of the board. Walk along the band, and
// list the fences that you cross, leaving out any that you cross and then cross straight back.
// However the band moves, that list stays the same unless it passes through a peg. Unlike a count
// of windings, the list has an order, so it also shows two strands that jump together.
import ./band { Contact }
import ./board { Board }
import ./geometry { Point }
import ./peg { Peg }
import ./pulling { grip_on }
import ./samples { arcs, board_of, outline, windings }

// The fences are slanted, so that pegs which stand in a column don't share one.
const fence = Point(0.1379246, -1.0)

// Nothing may move further in a step. It's well under the 13.9 that the band keeps from a peg's
// center, so a peg's old and new places are on the same side of the old band.
const longest_step = 5.0

// A fence is listed by its peg's id, which is negative if it's crossed counterclockwise.
fn fences_crossed(ring: [Point], pegs: [Peg]) -> List<Int> {
  var crossed = List<Int>()
  for i, from in ring {
    to = ring[(i + 1) % ring.size]
    (start, end) = (fence.cross(from), fence.cross(to))
    var met = List<(F64, Int)>()
    for peg in pegs {
      place = fence.cross(peg.center)
      if (start > place) == (end > place) { continue }
      fraction = (place - start) / (end - start)

      // A fence starts just off its peg's center, since a walk may start right on it.
      if fence.dot(from + (to - from) * fraction - peg.center) > 1e-6 {
        met.push((fraction, if end > place { peg.id } else { -peg.id }))
      }
    }

    for (_, id) in met.sorted_by(it => it.0) { crossed.push(id) }
  }

  without_returns(crossed)
}

fn without_returns(crossed: [Int]) -> List<Int> {
  var kept = List<Int>()
  for id in crossed {
    if kept.last() == -id { _ = kept.pop() } else { kept.push(id) }
  }

  kept
}

// A walk around a band that nobody is holding may start anywhere, so its two ends can cancel too.
fn trimmed(crossed: [Int]) -> List<Int> {
  var (start, end) = (0, crossed.size)
  while start < end and crossed[start] == -crossed[end - 1] { (start, end) = (start + 1, end - 1) }
  crossed[start..end]
}

fn is_same_loop(before: Board, after: Board) -> Bool {
  was = trimmed(fences_crossed(outline(before), after.pegs))
  now = trimmed(fences_crossed(outline(after), after.pegs))
  (was.size + 1).any_below(start => now == was[start..] + was[..start])
}

fn fingers_on(board: Board) -> Contact? { board.band.contacts.first_where(it => not it.is_peg()) }

// A fold that ends in the fingers would cancel itself out. So this walk goes from `base` to the
// fingers, around the band and back, and has one strand at each end of its list.
fn crossed_from(base: Point, board: Board) -> List<Int> {
  grip = grip_on(board.band) else panic("nobody is holding the band")
  all = arcs(board)
  around = (all[grip.index + 1..] + all[..grip.index]).flat_map(arc => arc)
  fingers = grip.fingers.center
  fences_crossed([base, fingers, grip.away.start] + around + [grip.into.end, fingers], board.pegs)
}

// As the fingers rise over a peg or come down from it, each of the two strands that they hold may
// cross that peg once, right at the fingers. No other strand may, and no other peg is excused.
fn is_same_but_for_lift(before: Board, after: Board, peg: Peg) -> Bool {
  (was, now) = (crossed_from(peg.center, before), crossed_from(peg.center, after))
  choices: List<List<Int>> = [[], [peg.id], [-peg.id]]
  choices.any(first => choices.any(last => without_returns(first + was + last) == now))
}

pub fn keeps_its_sides(before: Board, after: Board) -> Bool {
  (some(was), some(now)) =
    (fingers_on(before), fingers_on(after)) else return is_same_loop(before, after)
  for fingers in [was, now] {
    if fingers.post is :above(id) {
      return is_same_but_for_lift(before, after, after.peg(id) else panic("there's no such peg"))
    }
  }

  crossed_from(now.center, before) == crossed_from(now.center, after)
}

// The lists are only worth comparing if nothing has gone far enough to get around a peg.
fn is_small_step(before: Board, after: Board) -> Bool {
  if before.pegs.map(peg => peg.id) != after.pegs.map(peg => peg.id) { return false }
  for i, peg in before.pegs {
    if peg.center.distance_to(after.pegs[i].center) > longest_step { return false }
  }

  match (fingers_on(before), fingers_on(after)) {
    (none, none) => true

    // The fingers get above a peg only from right beside it, and come down right beside it.
    (some(was), some(now)) => was.center.distance_to(now.center)
      <= if was.post == now.post { longest_step } else { 25.0 }

    // A whole fold doesn't come or go with the fingers.
    else => before.band.length().is_near(after.band.length(), 20.0)
  }
}

pub fn expect_no_jumps(boards: [Board]) {
  for i in 1..boards.size {
    expect is_small_step(boards[i - 1], boards[i])
    expect keeps_its_sides(boards[i - 1], boards[i])
  }
}

test "one strand that jumps a peg is noticed" {
  pegs = "200x200_600x200_600x500_400x200"
  outside = board_of("{pegs}-1c143_4a16_2c90_3c127")
  expect not keeps_its_sides(board_of("{pegs}-1c143_2c90_3c127"), outside)
  expect keeps_its_sides(board_of("{pegs}-2c90_3c127_1c143_4a16"), outside)
}

// The band goes around pegs 1 and 2, and both its strands pass above peg 3, or both below it.
test "a fold that jumps a peg is noticed, though it circles each peg as often as before" {
  above = board_of("100x300_700x300_400x305-1c180_2c180_3a4")
  below = board_of("100x300_700x300_400x305-1c180_3a12_2c180_3c2")
  expect windings(above) == windings(below)
  expect not keeps_its_sides(above, below)
}
