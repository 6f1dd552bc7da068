// Writes a board as a short text, to save or to put in a link, and reads it back.
//
// "100x100_400x100-1c180_2c180" has two pegs, and a band that turns clockwise through about 180
// degrees around the first and then the second. An "a" in place of the "c" turns the other way.
import ./band { Band, Contact }
import ./board { Board, longest_band, most_pegs }
import ./geometry { Point }
import ./peg { Peg, is_on_board }

// Fingers aren't part of a layout, so this is none while they hold the band.
pub fn write(board: Board) -> Text? {
  var contacts = List<Text>()
  for contact in board.band.contacts {
    place = try board.pegs.find_where(peg => contact.post == :peg(peg.id))
    letter = if contact.turn == :clockwise { "c" } else { "a" }
    contacts.push("{place + 1}{letter}{contact.bend.to_degrees().to_fixed(0)}")
  }

  pegs = board.pegs.map(peg => "{peg.center.x}x{peg.center.y}")
  "{pegs.join("_")}-{contacts.join("_")}"
}

// The text may come from anyone, so this is none unless it describes a board that keeps the rules.
pub fn read(text: Str) -> Board? {
  (peg_texts, some(contact_texts)) = text.cut('-') else return none

  var pegs = List<Peg>()
  for part in peg_texts.split('_') {
    pegs.push(Peg { id: pegs.size + 1, center: try read_point(part) })
  }

  var contacts = List<Contact>()
  for part in contact_texts.split('_') { contacts.push(try read_contact(part, pegs)) }

  // Earlier releases could save a band that was held by a peg which it ran straight past.
  var band = try Band.through(contacts)
  if band.contacts.any(contact => contact.bend < 0.0) { return none }
  while band.slip() is not none {}
  Board.of(pegs, band)
}

// The board with its pegs numbered afresh, so that a save or a link gives back just the same. They
// keep their numbers unless one has been taken out. Nobody may be holding the band.
pub fn renumbered(board: Board) -> Board {
  in_order = Board.of(board.pegs.sorted_by(peg => peg.id), board.band) else panic("no peg moved")
  text = write(in_order) else panic("nobody is holding the band")
  read(text) else panic("a layout reads back")
}

fn read_point(text: Str) -> Point? {
  (x, some(y)) = text.cut('x') else return none
  Point(try x.to_float(), try y.to_float())
}

fn read_contact(text: Str, pegs: [Peg]) -> Contact? {
  is_clockwise = text.has('c')
  (number, some(degrees)) = text.cut(if is_clockwise { 'c' } else { 'a' }) else return none
  peg = try pegs.get((try number.parse_digits(10)) - 1)
  bend = F64(try degrees.parse_digits(10)).to_radians()
  Contact.on(peg, if is_clockwise { :clockwise } else { :counterclockwise }, bend)
}
