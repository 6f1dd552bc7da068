// Says how a band's ring of contacts may change. Only proofs use this, so none of it runs.
import ./band { Contact, Post, Turn }

// The posts in the order that the band visits them, each with the way that it goes around.
pub spec fn route_of(ring: [Contact]) -> [(Post, Turn)] {
  ring.map(contact => (contact.post, contact.turn))
}

// These are all the changes that there are. Each leaves the other contacts in the same order, and
// on the same sides of their posts.
pub spec fn may_become(ring: [Contact], next: [(Post, Turn)]) -> Bool {
  next == route_of(ring)
    or (any i in 0..next.size { catches(ring, next, i) })
    or any i in 0..ring.size {
      releases(ring, next, i) or hands_over(ring, next, i) or closes_loop(ring, next, i)
    }
}

pub spec fn catches(ring: [Contact], next: [(Post, Turn)], index: Int) -> Bool {
  require 0 <= index < next.size

  next.without(index) == route_of(ring)
}

// The fingers may let go at any time, but a peg only once the band has stopped bending around it.
pub spec fn releases(ring: [Contact], next: [(Post, Turn)], index: Int) -> Bool {
  require 0 <= index < ring.size

  (ring[index].post is not :peg(_) or ring[index].bend <= 0.0)
    and next == route_of(ring).without(index)
}

// Another contact takes the place of the fingers.
pub spec fn hands_over(ring: [Contact], next: [(Post, Turn)], index: Int) -> Bool {
  require 0 <= index < ring.size

  ring[index].post is not :peg(_)
    and next.size == ring.size
    and next.without(index) == route_of(ring).without(index)
}

// The fingers let go between two contacts on one peg, which become one.
pub spec fn closes_loop(ring: [Contact], next: [(Post, Turn)], index: Int) -> Bool {
  require 0 <= index < ring.size

  first = if index == 0 { ring.size - 1 } else { index - 1 }
  second = if index == ring.size - 1 { 0 } else { index + 1 }
  ring.size > 3
    and ring[index].post is not :peg(_)
    and ring[first].post == ring[second].post
    and next == route_of(ring).without(max(index, second)).without(min(index, second))
}

pub spec fn is_lawful(history: [[Contact]]) -> Bool {
  every i in 1..history.size { may_become(history[i - 1], route_of(history[i])) }
}

pub spec fn holds(ring: [Contact], peg_id: Int) -> Bool {
  any contact in ring { contact.post == :peg(peg_id) }
}

pub spec fn runs_straight_past(ring: [Contact], peg_id: Int) -> Bool {
  any contact in ring { contact.post == :peg(peg_id) and contact.bend <= 0.0 }
}

// However many changes there are, a peg holds the band for as long as the band bends around it.
pub proof fn held_while_bent(history: [[Contact]], from: Int, to: Int, peg_id: Int) {
  require is_lawful(history), 0 <= from <= to < history.size, holds(history[from], peg_id)
  require every i in from..to { not runs_straight_past(history[i], peg_id) }
  claim holds(history[to], peg_id)

  if from < to {
    held_while_bent(history, from, to - 1, peg_id)
    one_change_keeps(history[to - 1], history[to], peg_id)
  }
}

proof fn one_change_keeps(ring: [Contact], next: [Contact], peg_id: Int) {
  require may_become(ring, route_of(next)),
    holds(ring, peg_id),
    not runs_straight_past(ring, peg_id)
  claim holds(next, peg_id)
}
