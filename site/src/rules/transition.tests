import ./crossings { expect_no_jumps }
import ./samples { board_of, dragged_shape, pair_text, triangle, visits }
import ./geometry { Point }
import ./sliding { slide_peg }

fn slide_between(from: Board, to: Board) -> List<Board>? {
  var transition = Transition(Ends { from: Frozen.of(from), to: Frozen.of(to) })
  while not transition.is_worked_out() { transition.add_leg() }
  transition.slide()?.boards
}

test "the band catches on a peg that slides into it, and slips off on the way back" {
  dented = slide_peg(triangle(), 5, Point(400.0, 210.0))
  (from, to) = each((triangle(), copy dented), (copy dented, triangle()))
  boards = slide_between(from, to) else panic("nothing is in the way")
  expect visits(from) != visits(to) and visits(boards[legs]) == visits(to)
  expect boards[legs / 2].pegs[4].center == Point(400.0, 155.0)
  expect_no_jumps(boards)
}

test "there's no slide if the pegs differ in number, would collide, or would lace the band otherwise" {
  expect slide_between(triangle(), board_of(pair_text)) is none
  expect slide_between(board_of(pair_text), board_of("500x300_300x300-1c180_2c180")) is none
  hooked = board_of("200x200_600x200_600x500_500x300_400x100-1c116_5c53_2c63_3c127")
  expect slide_between(triangle(), hooked) is none
}

test "the legs arrive just where one long glide does" (seed: u16) {
  (from, to) = (dragged_shape(seed, 1), dragged_shape(seed, 3))
  arrives = glide(from, to.pegs).end().looks_like(to)
  expect (slide_between(from, to) is not none) == arrives
}
