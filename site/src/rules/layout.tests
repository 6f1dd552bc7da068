import ./samples { dragged_shape, triangle, triangle_text, visits }
import ./pitch { frequencies }

expect write(triangle()) == triangle_text
expect visits(triangle()) == [1, 2, 3]
expect triangle().band.spans().map(span => span.line.length().round()) == [400.0, 300.0, 500.0]

test "a band that's wound around a peg keeps its extra turn" {
  wound = "300x300_500x300-1a540_2a180"
  expect write(read(wound) else panic("it was refused")) == wound
}

test "a layout that breaks a rule is refused" {
  through_a_peg = "300x300_500x300_400x290-1c180_2c180"
  around_one_peg = "300x300-1c360"
  from_a_peg_to_itself = "300x300-1c180_1c180"
  bent_away_from_a_peg = "200x200_600x200_600x500_400x230-1c135_4c0_2c99_3c127"
  crowded = "300x300_340x300-1c180_2c180"
  off_the_board = "300x300_890x300-1c180_2c180"
  overstretched = "300x300_500x300-1c180_2c36180"
  expect read(each(through_a_peg, around_one_peg, from_a_peg_to_itself, bent_away_from_a_peg))
    is none
  expect read(each(crowded, off_the_board, overstretched)) is none
}

test "text that isn't a layout is refused" {
  expect read(
    each(
      "",
      "-",
      "hello",
      "300x300_500x300-1c180_3c180",
      "300x300_500x300-0c180_1c180",
      "NaNx300_500x300-1c180_2c180",
    )
  ) is none
}

test "a damaged layout never panics" (place: u8, damage: Text) {
  cut = Int(place) % triangle_text.size
  _ = read("{triangle_text[..cut]}{damage}{triangle_text[cut + 1..]}")
}

test "renumbering a tangle changes no frequency, and gives a board that reads back exactly" (
  seed: u16,
) {
  tangle = dragged_shape(seed, 3)
  board = tangle.pegs.filter_map(peg => tangle.without_peg(peg.id)).first() else tangle
  kept = renumbered(board)
  expect frequencies(kept.band) == frequencies(board.band)
  expect kept.pegs.map(peg => peg.center) == board.pegs.map(peg => peg.center)
  expect read(write(kept) else "") == kept
}

test "a peg that's taken out and put back keeps its number" {
  without = triangle().without_peg(4) else panic("peg 4 is loose")
  put_back = without.with_peg(triangle().pegs[3].center) else panic("there's room")
  expect renumbered(put_back) == triangle()
}
