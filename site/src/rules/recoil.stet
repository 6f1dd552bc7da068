// When the fingers let go, the band springs back, and catches on any pegs in its way.
import ./band { Band, Contact, Span }
import ./board { Board }
import ./peg { Peg, nearest_within }
import ./pulling { Grip, clear_of, finger_room, grip_on, step_pinch }
import ./settling { settle, step }
import ./sliding { stride }
import ./way { Way }

// This is more than it takes for the longest band to unwind completely.
const most_strides = 5000

// The way ends where the band comes to rest. This is none if it can't, as when it's left around
// just one peg.
pub fn let_go(held: Board) -> Way? {
  claim if result is some(way) { way.end().band.find_fingers() is none }
  claim if result is some(way) { way.starts_on(held) }

  // Only the bend that the fingers made moves.
  claim if result is some(way) {
    every board in way.boards { identical(board.pegs, held.pegs) }
  }

  claim before Band.follow(_, post, _, _) { post is not :peg(_) }

  var way = Way(held)
  for _ in 0..most_strides {
    board = way.end()
    grip = grip_on(board.band) else return way
    way.add(try recoil(board, grip))
  }

  none
}

fn recoil(board: Board, grip: Grip) -> Board? {
  claim if result is some(moved) { moved.band.comes_from(board.band) }

  if peg_to_land_on(board, grip) is some(peg) { return land_on(board, grip, peg) }
  if is_nearly_straight(grip) { return straighten(board, grip) }

  // Both spans pull equally hard, so the bend moves along the line that's midway between them.
  force = grip.away.direction() - grip.into.direction()
  step_pinch(board, grip, clear_of(board.pegs, grip.fingers.center + force.unit() * stride))
}

// That's the peg below the fingers, or else one that they've come up against inside the bend.
fn peg_to_land_on(board: Board, grip: Grip) -> Peg? {
  if grip.fingers.post is :above(id) { return board.peg(id) }
  peg = try nearest_within(board.pegs, grip.fingers.center, finger_room + 0.001)
  if grip.encloses(peg) { peg } else { none }
}

fn is_nearly_straight(grip: Grip) -> Bool {
  grip.before.post != grip.after.post
    and Span.between(grip.before, grip.after).line.distance_to(grip.fingers.center) <= stride
}

fn straighten(board: Board, grip: Grip) -> Board? {
  claim if result is some(moved) { moved.band.comes_from(board.band) }

  var band = board.band
  if not band.unhand(grip.index) { return none }
  settle(edit band, board.pegs)
  board.with_band(band)
}

// Either strand may be touching the peg already, and then no new contact is needed.
fn land_on(board: Board, grip: Grip, peg: Peg) -> Board? {
  claim if result is some(moved) { moved.band.comes_from(board.band) }

  var band = board.band
  match [grip.before, grip.after].count(contact => contact.post == :peg(peg.id)) {
    0 => band.hand_over(grip.index, Contact.on(peg, grip.turn(), grip.bend()))
    1 => return straighten(board, grip)
    else => if not band.close_loop(grip.index, grip.bend()) { return none }
  }

  settle(edit band, board.pegs)
  board.with_band(band)
}
