// The band is a ring of contacts, with a straight span from each to the next. Only this file can
// change that ring, and each of its methods claims what it does to the order of the contacts.
import ./geometry { Line, Point, angle_near, tangent }
import ./peg { Peg, wrap_radius }
import ./route {
  catches, closes_loop, hands_over, held_while_bent, is_lawful, may_become, releases, route_of,
  runs_straight_past,
}

// What the band bends around: a peg, a pinch of the fingers, or fingers that are holding it open
// above a peg.
pub type Post = peg(id: Int) | pinch | above(id: Int)

// Which way the band turns as it goes around a post.
pub table Turn     | sign: F64 {
  clockwise        | 1.0
  counterclockwise | -1.0
}

// `bend` is the angle that the band turns through here, in radians. It passes a full turn if the
// band is wound around the post, and falls to zero when the band runs straight past.
pub data Contact { post: Post, center: Point, radius: F64, turn: Turn, bend: F64 = 0.0 }

pub fn Contact.on(peg: Peg, turn: Turn, bend: F64 = 0.0) -> Contact {
  Contact { post: :peg(peg.id), center: peg.center, radius: wrap_radius, turn, bend }
}

pub fn Contact.is_peg(self) -> Bool { @post is :peg(_) }

// A straight stretch of the band.
pub data Span { from: Post, to: Post, line: Line }

pub fn Span.between(from: Contact, to: Contact) -> Span {
  line = tangent(from.center, from.radius * from.turn.sign, to.center, to.radius * to.turn.sign)
  Span { from: from.post, to: to.post, line }
}

// `history` has every ring of contacts that this band has been, and ends with the present one. Only
// proofs can read it, so it's never stored.
pub type Band { pub readonly contacts: List<Contact>, history: ProofOnly<List<List<Contact>>> }
  claim @contacts.size >= 2
  claim @history.size > 0 and identical(@history[@history.size - 1], @contacts)
  // No contact has ever been released while the band was bending around it.
  claim is_lawful(@history)
  claim every method { @comes_from(old self) }

pub Band is Equal {
  fn equals(self, other: Band) -> Bool { @contacts == other.contacts }
}

// Whether this is the earlier band, after any number of the changes that route.stet allows. A band
// that was built afresh or put back from a copy doesn't count, since it lacks that history.
pub spec fn Band.comes_from(self, earlier: Band) -> Bool {
  earlier.history.size <= @history.size
    and every i in 0..earlier.history.size { identical(@history[i], earlier.history[i]) }
}

// If a band has left a peg, then at some time in between it had stopped bending around that peg.
pub proof fn leaves_only_when_straight(earlier: Band, later: Band, peg_id: Int) {
  require later.comes_from(earlier), earlier.touches(peg_id), not later.touches(peg_id)

  spec (from, to) = (earlier.history.size - 1, later.history.size - 1)
  claim any i in from..to { runs_straight_past(later.history[i], peg_id) }

  if every i in from..to { not runs_straight_past(later.history[i], peg_id) } {
    held_while_bent(later.history, from, to, peg_id)
  }
}

// Each contact's bend need only be within half a turn of the truth.
pub fn Band.through(take contacts: List<Contact>) -> Band? {
  claim (result is none) == (contacts.size < 2)
  claim if result is some(band) { band.route() == route_of(contacts) }

  if contacts.size < 2 { return none }
  ring = measured(contacts)
  Band { history: proof_only([ring]), contacts: ring }
}

pub spec fn Band.route(self) -> [(Post, Turn)] { route_of(@contacts) }

pub spec fn Band.has_slack_contact(self) -> Bool {
  any contact in @contacts { contact.post is :peg(_) and contact.bend <= 0.0 }
}

pub fn Band.after(self, index: Int) -> Int {
  if index + 1 == @contacts.size { 0 } else { index + 1 }
}

pub fn Band.before(self, index: Int) -> Int {
  if index == 0 { @contacts.size - 1 } else { index - 1 }
}

pub fn Band.spans(self) -> List<Span> {
  // The band is one closed loop: a span leaves each contact, and ends where the next span starts.
  claim result.size == @contacts.size
  claim every i in 0..result.size { result[i].from == @contacts[i].post }
  claim every i in 1..result.size { result[i - 1].to == result[i].from }
  claim result[result.size - 1].to == result[0].from

  spans_of(@contacts)
}

fn spans_of(ring: [Contact]) -> List<Span> {
  List.filled_by(
    ring.size,
    i => Span.between(ring[i], ring[if i + 1 == ring.size { 0 } else { i + 1 }]),
  )
}

pub fn Band.length(self) -> F64 {
  @spans().sum(span => span.line.length()) + @contacts.sum(contact => contact.radius * contact.bend)
}

pub fn Band.touches(self, peg_id: Int) -> Bool {
  @contacts.any(contact => contact.post == :peg(peg_id))
}

// The place of the contact that the fingers make, if they're holding the band.
pub fn Band.find_fingers(self) -> Int? { @contacts.find_where(contact => not contact.is_peg()) }

// Pegs are often exactly in line, and rounding may then leave a bend of up to about 1e-14 in a
// straight band. So a bend that's less than this is measured as none.
pub const least_bend = 1e-9

// The spans give each bend only up to whole turns. Things move a little at a time, so the true one
// is the nearest to the last.
fn measured(take ring: List<Contact>) -> List<Contact> {
  claim route_of(result) == route_of(ring)

  spans = spans_of(ring)
  for i, span in spans {
    arriving = spans[if i == 0 { spans.size - 1 } else { i - 1 }]
    angle = arriving.line.angle_to(span.line) * ring[i].turn.sign
    bend = angle_near(angle, ring[i].bend)
    ring[i].bend = if bend.abs() < least_bend { 0.0 } else { bend }
  }

  ring
}

// Every change to the ring is made here.
fn Band.become(edit self, take ring: List<Contact>) {
  proved require ring.size >= 2, may_become(@contacts, route_of(ring))
  claim @route() == route_of(ring)

  @contacts = measured(ring)
  @history = proof_only(@history + [@contacts])
}

// Moves a post a little way, and the band with it.
pub fn Band.follow(edit self, post: Post, center: Point, radius: F64) {
  claim @route() == old @route()

  @become(@contacts.map(it => if it.post == post { Contact { ..it, center, radius } } else { it }))
}

// Splits a span in two, at a new contact.
pub fn Band.split(edit self, span_index: Int, contact: Contact) {
  require 0 <= span_index < @contacts.size
  claim @route()
    == old @route()[..span_index + 1]
      + [(contact.post, contact.turn)]
      + old @route()[span_index + 1..]

  var ring = @contacts
  ring.insert(span_index + 1, contact)
  prove catches(@contacts, route_of(ring), span_index + 1)
  @become(ring)
}

// Releases a peg that the band has stopped bending around, which joins the spans on either side.
// Returns the place that its contact had, or none if there's no such peg.
pub fn Band.slip(edit self) -> Int? {
  claim if result is none { identical(self, old self) }
  claim (result is none) == (old @contacts.size == 2 or not (old self).has_slack_contact())
  claim if result is some(i) {
    (old @contacts)[i].bend <= 0.0 and @route() == (old @route()).without(i)
  }

  if @contacts.size == 2 { return none }
  index = try @contacts.find_where(contact => contact.is_peg() and contact.bend <= 0.0)
  @release(index)
  index
}

// Puts another contact in the place of the fingers', such as the peg that they leave the band on.
pub fn Band.hand_over(edit self, index: Int, contact: Contact) {
  require 0 <= index < @contacts.size, not @contacts[index].is_peg()
  claim @route()
    == (old @route())[..index] + [(contact.post, contact.turn)] + (old @route())[index + 1..]

  var ring = @contacts
  ring[index] = contact
  @become(ring)
}

// Takes the fingers out of the ring. Returns false if there would be no ring left.
pub fn Band.unhand(edit self, index: Int) -> Bool {
  require 0 <= index < @contacts.size, not @contacts[index].is_peg()
  claim result == (old @contacts.size > 2)
  claim if result { @route() == (old @route()).without(index) }
  claim if not result { identical(self, old self) }

  if @contacts.size == 2 { return false }
  @release(index)
  true
}

// Where the band goes from a peg to the fingers and straight back to that peg, closing the loop
// leaves one contact that bends as far as all three did. Returns false if no ring would be left.
pub fn Band.close_loop(edit self, index: Int, extra_bend: F64) -> Bool {
  require 0 <= index < @contacts.size, not @contacts[index].is_peg()
  require @contacts[@before(index)].post == @contacts[@after(index)].post
  spec second = (old self).after(index)
  claim result == (old @contacts.size > 3)
  claim if result {
    @route() == (old @route()).without(max(index, second)).without(min(index, second))
  }

  claim if not result { identical(self, old self) }

  if @contacts.size <= 3 { return false }
  (kept, merged) = (@before(index), @after(index))
  var ring = @contacts
  ring[kept].bend += extra_bend + ring[merged].bend
  _ = ring.remove(max(index, merged))
  _ = ring.remove(min(index, merged))
  @become(ring)
  true
}

fn Band.release(edit self, index: Int) {
  require 0 <= index < @contacts.size, @contacts.size > 2
  proved require not @contacts[index].is_peg() or @contacts[index].bend <= 0.0
  claim @route() == (old @route()).without(index)

  var ring = @contacts
  _ = ring.remove(index)
  @become(ring)
}
