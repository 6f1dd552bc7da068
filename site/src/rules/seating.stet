// Seats the pegs in the holes. They slide there, so the band catches and slips on the way.
import ./board { Board, lead_on_from }
import ./holes { choose_holes, is_hole }
import ./peg { Peg }
import ./tuner { glide }

// Returns each board along the way. A peg that can't get to its hole is left where it was.
pub fn seat(start: Board) -> List<Board> {
  claim lead_on_from(start, result)

  var staying = start.pegs.filter(peg => is_hole(peg.center))
  loop {
    moving = start.pegs.filter(peg => not staying.has(peg))
    places = choose_holes(moving, staying)
    boards = carry(start, places)
    stuck = places.first_where(it => not boards[boards.size - 1].pegs.has(it)) else return boards

    // That frees its hole and may crowd another, so the rest choose again.
    staying.push(start.peg(stuck.id) else panic("only the board's pegs are given holes"))
  }
}

// The pegs go together for as long as nothing stops any of them, and then one at a time.
fn carry(start: Board, places: [Peg]) -> List<Board> {
  var boards = glide(start, places)
  for place in places { boards.extend(glide(boards[boards.size - 1], [place])[1..]) }
  boards
}

// The numbers of the pegs that aren't in a hole, from the lowest.
pub fn unseated(board: Board) -> List<Int> {
  board.pegs.filter(peg => not is_hole(peg.center)).map(peg => peg.id).sorted()
}
