// Boards that several tests use.
import ./board { Board }
import ./layout

// The band goes around pegs 1, 2 and 3, with spans of 400, 300 and 500. Peg 4 stands loose inside
// it, and peg 5 above its top span.
pub const triangle_text = "200x200_600x200_600x500_500x300_400x100-1c143_2c90_3c127"

// The band goes around pegs 1 and 2 alone.
pub const pair_text = "300x300_500x300-1c180_2c180"

pub fn board_of(text: Str) -> Board { layout.read(text) else panic("not a board") }
pub fn triangle() -> Board { board_of(triangle_text) }

// The pegs that the band visits, in order. One that it goes around counterclockwise is negative.
pub fn visits(board: Board) -> List<Int> {
  board.band.contacts.filter_map(contact => {
    :peg(id) = contact.post else return none
    if contact.turn == :clockwise { id } else { -id }
  })
}
