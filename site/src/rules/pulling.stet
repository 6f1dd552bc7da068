// The player's fingers pinch a span, and become a contact of their own. The band catches and slips
// as they move, and they can lift it over the top of a peg.
import ./band { Band, Contact, Turn }
import ./board { Board }
import ./geometry { Line, Point }
import ./peg { Peg, nearest_within, wrap_radius }
import ./settling { settle, step }
import ./sliding { gains_on, stride }

// A pinch stays this far from the center of every peg. Above one, the band is held this wide open.
pub const finger_room = wrap_radius + step

// These are how far from a peg's center the fingers rise to pass over it, and come down again.
const lift_radius = finger_room + 1.0
const landing_radius = finger_room + 7.0

// The fingers' contact, with the spans and the contacts on either side of it.
pub data Grip {
  index: Int,
  fingers: Contact,
  before: Contact,
  after: Contact,
  into: Line,
  away: Line,
}

pub fn grip_on(band: Band) -> Grip? {
  index = try band.find_fingers()
  spans = band.spans()
  Grip {
    index,
    fingers: band.contacts[index],
    before: band.contacts[band.before(index)],
    after: band.contacts[band.after(index)],
    into: spans[band.before(index)].line,
    away: spans[index].line,
  }
}

// A pinch has no width to wind around, so its bend and its turn are read from its spans.
pub fn Grip.bend(self) -> F64 {
  if @fingers.post == :pinch { @into.angle_to(@away).abs() } else { @fingers.bend }
}

pub fn Grip.turn(self) -> Turn {
  if @fingers.post != :pinch { return @fingers.turn }
  if @into.angle_to(@away) > 0.0 { :clockwise } else { :counterclockwise }
}

// Whether the peg is on the inside of the bend that the fingers make.
pub fn Grip.encloses(self, peg: Peg) -> Bool {
  [@into, @away].all(line => line.has_on_right(peg.center) == (@turn() == :clockwise))
}

fn Grip.hangs_from(self, peg: Peg) -> Bool {
  @before.post == :peg(peg.id) or @after.post == :peg(peg.id)
}

// Pinches a span at its nearest point to `point`. This is none if the band is being held already.
pub fn pinch(board: Board, span_index: Int, point: Point) -> Board? {
  claim if result is some(held) {
    held.band.comes_from(board.band) and identical(held.pegs, board.pegs)
  }

  if board.band.find_fingers() is not none { return none }
  line = board.band.spans()[span_index].line
  center = clear_of(board.pegs, line.point_at(line.fraction_nearest(point)))

  var band = copy board.band
  band.split(span_index, Contact { post: :pinch, center, radius: 0.0, turn: :clockwise })
  settle(edit band, board.pegs)
  board.with_band(band)
}

// Carries the fingers toward the target, for as far as they can go.
pub fn pull(take start: Board, target: Point) -> Board {
  claim result.band.comes_from(start.band)

  // Only the fingers move.
  claim identical(result.pegs, start.pegs)
  claim before Band.follow(_, post, _, _) { post is not :peg(_) }

  var board = start, passed = Set<Int>()
  loop { board = pull_once(board, target, edit passed) else break }
  board
}

// Takes one stride, rises above a peg or comes down. This is none once the fingers can get no
// nearer. Lifting the band may lose a little ground, so to be sure of ending, it isn't lifted again
// at a peg that it has `passed`.
fn pull_once(board: Board, target: Point, edit passed: Set<Int>) -> Board? {
  claim if result is some(moved) { moved.band.comes_from(board.band) }

  grip = try grip_on(board.band)
  if grip.fingers.post is :above(id) {
    if grip.fingers.center.distance_to(target) <= landing_radius { return none }
    passed.add(id)
    return come_down(board, grip, id, target)
  }

  if peg_ahead(board, grip, target) is some(peg)
      and not passed.has(peg.id)
      and lift_over(board, grip, peg) is some(lifted) {
    return lifted
  }

  next = clear_of(board.pegs, grip.fingers.center.toward(target, stride))
  if not gains_on(target, grip.fingers.center, next) { return none }
  step_pinch(board, grip, next)
}

pub fn clear_of(pegs: [Peg], point: Point) -> Point {
  peg = nearest_within(pegs, point, finger_room) else return point
  point.outside(peg.center, finger_room)
}

pub fn step_pinch(board: Board, grip: Grip, target: Point) -> Board? {
  claim if result is some(moved) { moved.band.comes_from(board.band) }

  var band = copy board.band
  carry(edit band, grip.fingers, board.pegs, target, 0.0)
  board.with_band(band)
}

fn peg_ahead(board: Board, grip: Grip, target: Point) -> Peg? {
  here = grip.fingers.center
  peg = try nearest_within(board.pegs, here, lift_radius)
  if (peg.center - here).dot(target - here) > 0.0 { peg } else { none }
}

// The fingers move above the peg and spread the band wider than it, while other pegs catch as
// usual. If the band is hanging from that peg, the spreading has to straighten it there first. So
// this is none for a band that's wound too far around.
fn lift_over(board: Board, grip: Grip, peg: Peg) -> Board? {
  claim if result is some(moved) { moved.band.comes_from(board.band) }

  others = board.pegs.filter(other => other.id != peg.id)
  var band = copy board.band
  if not grip.hangs_from(peg) {
    carry(edit band, grip.fingers, others, peg.center, 0.0)
  } else if not grip.encloses(peg) {
    return none
  }

  pinched = try grip_on(band)
  fingers = Contact {
    ..pinched.fingers,
    post: :above(peg.id),
    turn: pinched.turn(),
    bend: pinched.bend(),
  }

  band.hand_over(pinched.index, fingers)
  carry(edit band, fingers, others, peg.center, finger_room)
  if (try grip_on(band)).hangs_from(peg) { none } else { board.with_band(band) }
}

// Brings the band down beside the peg, and each of its strands falls on the side that it lies over.
fn come_down(board: Board, grip: Grip, peg_id: Int, target: Point) -> Board? {
  claim if result is some(moved) { moved.band.comes_from(board.band) }

  others = board.pegs.filter(other => other.id != peg_id)
  fingers = Contact { ..grip.fingers, post: :pinch }
  var band = copy board.band
  band.hand_over(grip.index, fingers)
  carry(edit band, fingers, others, fingers.center.toward(target, landing_radius), 0.0)
  settle(edit band, board.pegs)
  board.with_band(band)
}

// Takes the fingers to a new place and width, in small steps.
fn carry(edit band: Band, fingers: Contact, pegs: [Peg], center: Point, radius: F64) {
  claim band.comes_from(old band)
  claim before Band.follow(_, post, _, _) { post == fingers.post }

  path = Line { start: fingers.center, end: center }
  widening = radius - fingers.radius
  steps = ((path.length() + widening.abs()) / step).ceil().to_int_clamped(low: 1)
  for done in 1..=steps {
    fraction = F64(done) / F64(steps)
    band.follow(fingers.post, path.point_at(fraction), fingers.radius + widening * fraction)
    settle(edit band, pegs)
  }
}
