// The band is a ring of contacts, with a straight span from each to the next. Only this file can
// change that ring, and each of its methods claims what it does to the order of the contacts.
import ./geometry { Line, Point, shortest_angle, tangent }
import ./peg { Peg, wrap_radius }

// What the band bends around: a peg, a pinch of the fingers, or fingers that are holding it open
// above a peg.
pub type Post = peg(id: Int) | pinch | above(id: Int)

// Which way the band turns as it goes around a post.
pub table Turn     | sign: F64 {
  clockwise        | 1.0
  counterclockwise | -1.0
}

// `bend` is the angle that the band turns through here, in radians. It passes a full turn if the
// band is wound around the post, and falls to zero when the band runs straight past.
pub data Contact { post: Post, center: Point, radius: F64, turn: Turn, bend: F64 = 0.0 }

pub fn Contact.on(peg: Peg, turn: Turn, bend: F64 = 0.0) -> Contact {
  Contact { post: :peg(peg.id), center: peg.center, radius: wrap_radius, turn, bend }
}

pub fn Contact.is_peg(self) -> Bool { @post is :peg(_) }

// A straight stretch of the band.
pub data Span { from: Post, to: Post, line: Line }

pub fn Span.between(from: Contact, to: Contact) -> Span {
  line = tangent(from.center, from.radius * from.turn.sign, to.center, to.radius * to.turn.sign)
  Span { from: from.post, to: to.post, line }
}

pub type Band { pub readonly contacts: List<Contact> }
  claim @contacts.size >= 2

// Each contact's bend need only be within half a turn of the truth.
pub fn Band.through(take contacts: List<Contact>) -> Band? {
  if contacts.size < 2 { return none }
  var band = Band { contacts }
  band.measure_bends()
  band
}

// The posts, in the order that the band visits them.
pub spec fn Band.route(self) -> [Post] { @contacts.map(contact => contact.post) }

spec fn without(route: [Post], index: Int) -> [Post] { route[..index] + route[index + 1..] }

pub fn Band.after(self, index: Int) -> Int {
  if index + 1 == @contacts.size { 0 } else { index + 1 }
}

pub fn Band.before(self, index: Int) -> Int {
  if index == 0 { @contacts.size - 1 } else { index - 1 }
}

pub fn Band.spans(self) -> List<Span> {
  // The band is one closed loop: a span leaves each contact, and ends where the next span starts.
  claim result.size == @contacts.size
  claim every i in 0..result.size { result[i].from == @contacts[i].post }
  claim every i in 1..result.size { result[i - 1].to == result[i].from }
  claim result[result.size - 1].to == result[0].from

  List.filled_by(@contacts.size, i => Span.between(@contacts[i], @contacts[@after(i)]))
}

pub fn Band.length(self) -> F64 {
  @spans().sum(span => span.line.length()) + @contacts.sum(contact => contact.radius * contact.bend)
}

pub fn Band.touches(self, peg_id: Int) -> Bool {
  @contacts.any(contact => contact.post == :peg(peg_id))
}

// The place of the contact that the fingers make, if they're holding the band.
pub fn Band.find_fingers(self) -> Int? { @contacts.find_where(contact => not contact.is_peg()) }

// The spans give each bend only up to whole turns. Things move a little at a time, so the true one
// is the nearest to the last.
fn Band.measure_bends(edit self) {
  claim @route() == old @route()

  spans = @spans()
  for i in 0..@contacts.size {
    angle = spans[@before(i)].line.angle_to(spans[i].line) * @contacts[i].turn.sign
    @contacts[i].bend += shortest_angle(angle - @contacts[i].bend)
  }
}

// Moves a post a little way, and the band with it.
pub fn Band.follow(edit self, post: Post, center: Point, radius: F64) {
  claim @route() == old @route()

  @contacts =
    @contacts.map(it => if it.post == post { Contact { ..it, center, radius } } else { it })
  @measure_bends()
}

// Splits a span in two, at a new contact.
pub fn Band.split(edit self, span_index: Int, contact: Contact) {
  require 0 <= span_index < @contacts.size
  claim @route() == old @route()[..span_index + 1] + [contact.post] + old @route()[span_index + 1..]

  @contacts.insert(span_index + 1, contact)
  @measure_bends()
}

// Releases a peg that the band has stopped bending around, which joins the spans on either side.
// Returns the place that its contact had, or none if there's no such peg.
pub fn Band.slip(edit self) -> Int? {
  claim if result is none { identical(self, old self) }
  claim if result is some(i) {
    (old @contacts)[i].bend <= 0.0 and @route() == without(old @route(), i)
  }

  if @contacts.size == 2 { return none }
  index = try @contacts.find_where(contact => contact.is_peg() and contact.bend <= 0.0)
  @remove(index)
  @measure_bends()
  index
}

// Puts another contact in the place of the fingers', such as the peg that they leave the band on.
pub fn Band.hand_over(edit self, index: Int, contact: Contact) {
  require 0 <= index < @contacts.size, not @contacts[index].is_peg()
  claim @route() == (old @route())[..index] + [contact.post] + (old @route())[index + 1..]

  @contacts[index] = contact
  @measure_bends()
}

// Takes the fingers out of the ring. Returns false if there would be no ring left.
pub fn Band.unhand(edit self, index: Int) -> Bool {
  require 0 <= index < @contacts.size, not @contacts[index].is_peg()
  claim if result { @route() == without(old @route(), index) }
  claim if not result { identical(self, old self) }

  if @contacts.size == 2 { return false }
  @remove(index)
  @measure_bends()
  true
}

// Where the band goes from a peg to the fingers and straight back to that peg, closing the loop
// leaves one contact that bends as far as all three did. Returns false if no ring would be left.
pub fn Band.close_loop(edit self, index: Int, extra_bend: F64) -> Bool {
  require 0 <= index < @contacts.size, not @contacts[index].is_peg()
  require @contacts[@before(index)].post == @contacts[@after(index)].post
  spec second = (old self).after(index)
  claim if result {
    @route() == without(without(old @route(), max(index, second)), min(index, second))
  }

  claim if not result { identical(self, old self) }

  if @contacts.size <= 3 { return false }
  (kept, merged) = (@before(index), @after(index))
  @contacts[kept].bend += extra_bend + @contacts[merged].bend
  @remove(max(index, merged))
  @remove(min(index, merged))
  @measure_bends()
  true
}

fn Band.remove(edit self, index: Int) {
  require 0 <= index < @contacts.size, @contacts.size > 2
  claim @route() == without(old @route(), index)

  _ = @contacts.remove(index)
}
