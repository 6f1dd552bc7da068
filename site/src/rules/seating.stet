// Seats the pegs in the holes. They slide there, so the band catches and slips on the way.
import ./board { Board, lead_on_from }
import ./holes { choose_holes, is_hole }
import ./peg { Peg }
import ./sliding { step_pegs }
import ./threading { thread }
import ./tuner { glide }

// Returns each board along the way. A peg that can't get to its hole is left where it was.
pub fn seat(start: Board) -> List<Board> {
  claim lead_on_from(start, result)

  var staying = start.pegs.filter(peg => is_hole(peg.center))
  loop {
    moving = start.pegs.filter(peg => not staying.has(peg))
    places = choose_holes(moving, staying)
    boards = carry(start, places, staying)
    stuck = places.first_where(it => not boards[boards.size - 1].pegs.has(it))
      else return if moving.is_empty() { boards } else { straightened(boards) }

    // That frees its hole and may crowd another, so the rest choose again.
    staying.push(start.peg(stuck.id) else panic("only the board's pegs are given holes"))
  }
}

// A peg that has been jammed, or shoved out of its hole, tries again in the next round.
const most_rounds = 8

// The pegs go straight there together if they can, and otherwise one at a time. The last to choose
// have furthest to go, so they leave before the others close in around them.
fn carry(start: Board, places: [Peg], staying: [Peg]) -> List<Board> {
  straight = glide(start, places)
  if places.all(it => straight[straight.size - 1].pegs.has(it)) { return straight }

  var boards: List<Board> = [start]
  for _ in 0..most_rounds {
    size_before = boards.size
    for place in reverse places {
      if thread(boards[boards.size - 1], place, staying) is some(path) { boards.extend(path[1..]) }
    }

    if boards.size == size_before { break }
  }

  boards
}

// Holes are often exactly in line, and rounding may then leave a bend this small in a straight
// band.
const least_bend = 1e-9

// This is half the depth at which a span catches on a peg, so it makes no new contact.
const nudge = 0.0005

// Lets the band slip off each peg that it runs straight past, as it would if nothing were rounded.
fn straightened(take boards: List<Board>) -> List<Board> {
  for _ in 0..boards[boards.size - 1].band.contacts.size {
    boards.push(slip_straight_contact(boards[boards.size - 1]) else break)
  }

  boards
}

// Backs a peg away from the band, too little to see, and puts it back.
fn slip_straight_contact(board: Board) -> Board? {
  index = try board.band.contacts.find_where(contact => contact.bend < least_bend)
  contact = board.band.contacts[index]
  :peg(id) = contact.post else return none
  away = (contact.center - board.band.spans()[index].line.start).unit()
  backed = try step_pegs(board, [Peg { id, center: contact.center + away * nudge }])
  step_pegs(backed, [Peg { id, center: contact.center }])
}

// The numbers of the pegs that aren't in a hole, from the lowest.
pub fn unseated(board: Board) -> List<Int> {
  board.pegs.filter(peg => not is_hole(peg.center)).map(peg => peg.id).sorted()
}
