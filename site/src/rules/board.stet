// A board is some pegs and the band around them. Other files propose changes, and `Board.of`
// refuses any that would break a rule, so every Board anywhere in the page keeps them all.
import ./band { Band, Contact, Span, least_bend }
import ./geometry { Point }
import ./peg { Peg, is_on_board, solid_radius, spacing, wrap_radius }

pub const most_pegs = 20

// The band won't stretch further than this, which is about three times around the board.
pub const longest_band = 8000.0

// The claims about pitch need these too. A loop around the two closest pegs is 176 long, a pinch
// stays 9 along the band from a peg, and the board's diagonal is 1,082. So they stop only fingers
// that hold the band off a single peg, and bring it so near that it would go slack.
pub const shortest_band = 170.0
pub const shortest_span = 1.0
pub const longest_span = 1100.0

pub type Board { pub readonly pegs: List<Peg>, pub readonly band: Band }
  // The band never passes through a peg.
  claim every span in @band.spans() {
    every peg in @pegs { is_clear(span, peg) }
  }
  // It touches only pegs that are really there, and that it's bending around.
  claim every contact in @band.contacts { is_supported(contact, @pegs) }
  // Each of those bends is far more than rounding could leave in a straight band.
  claim every contact in @band.contacts { not contact.is_peg() or contact.bend >= 1e-9 }
  claim have_room(@pegs)
  // Its lengths are ones at which a shorter span is proved to sound higher.
  claim shortest_band <= @band.length() <= longest_band
  claim every span in @band.spans() { shortest_span <= span.line.length() <= longest_span }

fn is_clear(span: Span, peg: Peg) -> Bool { span.line.distance_to(peg.center) >= solid_radius }

fn is_supported(contact: Contact, pegs: [Peg]) -> Bool {
  :peg(id) = contact.post else return true
  contact.bend >= least_bend
    and contact.radius == wrap_radius
    and pegs.has(Peg { id, center: contact.center })
}

fn are_apart(a: Peg, b: Peg) -> Bool { a.id != b.id and a.center.distance_to(b.center) >= spacing }

fn have_room(pegs: [Peg]) -> Bool {
  pegs.size <= most_pegs
    and pegs.all(peg => is_on_board(peg.center))
    and pegs.size.all_below(i => pegs[..i].all(earlier => are_apart(earlier, pegs[i])))
}

pub fn Board.of(take pegs: List<Peg>, take band: Band) -> Board? {
  claim if result is some(board) { identical(board.pegs, pegs) and identical(board.band, band) }

  // No board is refused that keeps the rules.
  claim (result is not none)
    == (have_room(pegs)
      and shortest_band <= band.length() <= longest_band
      and (every span in band.spans() { shortest_span <= span.line.length() <= longest_span })
      and (every contact in band.contacts { is_supported(contact, pegs) })
      and (every span in band.spans() {
        every peg in pegs { is_clear(span, peg) }
      }))

  if not have_room(pegs) or not (shortest_band <= band.length() <= longest_band) { return none }
  if not band.contacts.all(contact => is_supported(contact, pegs)) { return none }
  spans = band.spans()
  if not spans.all(span => shortest_span <= span.line.length() <= longest_span) { return none }
  if not spans.all(span => pegs.all(peg => is_clear(span, peg))) { return none }
  Board { pegs, band }
}

pub fn Board.peg(self, id: Int) -> Peg? { @pegs.first_where(peg => peg.id == id) }

// Whether two boards are the same, apart from rounding and from which contact their bands list
// first.
pub fn Board.looks_like(self, other: Board) -> Bool {
  (ours, theirs) = (@band.contacts, other.band.contacts)
  if @pegs != other.pegs or ours.size != theirs.size { return false }
  ours.size.any_below(
    shift => ours.size.all_below(i => are_alike(ours[i], theirs[(i + shift) % ours.size]))
  )
}

fn are_alike(a: Contact, b: Contact) -> Bool {
  a.post == b.post and a.turn == b.turn and a.bend.is_near(b.bend, 0.001)
}

pub fn Board.with_band(self, take band: Band) -> Board? { Board.of(copy @pegs, band) }

// The place on a coarse grid that's furthest from the pegs and the band.
pub fn Board.roomiest_place(self) -> Point {
  spans = @band.spans()
  var best = Point(0.0, 0.0), most_room = 0.0
  for x in 90..=810 by 30 {
    for y in 90..=510 by 30 {
      place = Point(F64(x), F64(y))
      distances = @pegs.map(peg => peg.center.distance_to(place) - spacing + solid_radius)
        + spans.map(span => span.line.distance_to(place))
      if distances.min() is some(room) and room > most_room { (best, most_room) = (place, room) }
    }
  }

  best
}

// The new peg is the last in the list. This is none if there's no room for it.
pub fn Board.with_peg(self, center: Point) -> Board? {
  claim if result is some(board) { identical(board.band, @band) }
  claim if result is some(board) {
    board.pegs.size == @pegs.size + 1
      and identical(board.pegs[..@pegs.size], @pegs)
      and identical(board.pegs[@pegs.size].center, center)
  }

  var id = 1
  while @peg(id) is not none { id += 1 }
  Board.of(@pegs + [Peg { id, center }], @band)
}

// This is none for a peg that holds the band, since the band is still bending around it.
pub fn Board.without_peg(self, id: Int) -> Board? {
  claim if result is some(board) { identical(board.band, @band) }
  claim if @band.touches(id) { result is none }

  // No other peg goes with it.
  claim if result is some(board) {
    every peg in @pegs { board.pegs.any(it => identical(it, peg)) == (peg.id != id) }
  }

  Board.of(@pegs.filter(peg => peg.id != id), @band)
}
