import ./geometry { Point }
import ./samples { Spot, thicket, triangle }
import ./sliding { slide_peg }

// The band is 1200 + 28π long, so a wave travels at 3500 × √1127.96, which is 117,548.
expect frequencies(triangle().band).map(it => it.to_fixed(1)) == ["146.9", "195.9", "117.5"]

test "pulling a peg raises the span that's across from it" {
  pulled = slide_peg(triangle(), 2, Point(700.0, 150.0))
  expect frequencies(pulled.band)[2] > frequencies(triangle().band)[2] * 1.06
}

test "on any board, the shorter of two spans sounds higher" (moves: List<(u8, Spot)>) {
  var board = thicket()
  for (number, spot) in moves { board = slide_peg(board, Int(number) % 9 + 1, spot.point()) }

  lengths = board.band.spans().map(span => span.line.length())
  sounds = frequencies(board.band)
  for i, length in lengths {
    for j, other in lengths {
      if length + 1e-9 < other { expect sounds[i] > sounds[j] }
    }
  }
}
