import ./pulling { pinch, pull }
import ./samples { Spot, board_of, thicket, triangle }
import ./sliding { slide_peg }
import ./spelling { Spelling }

fn names(strings: [BandString]) -> Text {
  strings.map(string => string.note.name(Spelling.plain())).join(" ")
}

// The spans are 400, 300 and 500 long.
expect names(strings_of(triangle().band)) == "D3 G3 B♭2"
expect names(from_lowest(strings_of(triangle().band))) == "B♭2 D3 G3"

expect note_numbers(strings_of(triangle().band)) == [50, 55, 46]
expect chord_of(triangle().band).symbol(Spelling.plain()) == "Gm/B♭"

test "turns that lie on top of each other are one string, but equal spans side by side are two" {
  twice_around = strings_of(board_of("300x300_500x300-1c180_2c180_1c180_2c180").band)
  expect distinct(twice_around) == twice_around[..2]
}

// The synthesizer finds a ringing string by its id, so a shared one would retune it to another's
// pitch.
test "in a tangle, strings share an id only if they have the same pitch" (
  moves: List<(u8, Spot)>,
  pulled_to: Spot,
) {
  var board = thicket()
  for (number, spot) in moves { board = slide_peg(board, Int(number) % 9 + 1, spot.point()) }
  if pinch(board, 0, pulled_to.point()) is some(held) { board = pull(held, pulled_to.point()) }

  strings = strings_of(board.band)
  for one in strings {
    expect strings.all(other => other.id != one.id or other.hertz == one.hertz)
  }
}

test "a straight and a crossed span from one peg to another have different ids" {
  strings = strings_of(board_of("300x300_500x300-1c180_2c180_1c188_2a196").band)
  expect Set.of(strings.map(string => string.id)).size == 4
}
