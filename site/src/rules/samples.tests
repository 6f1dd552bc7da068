// Boards that several tests use.
import random
import ./board { Board }
import ./geometry { Point }
import ./holes { choose_holes }
import ./layout
import ./note { Note }
import ./peg { Peg, nearest_on_board, spacing }
import ./pitch
import ./shapes { Shape }
import ./sliding { slide_peg }
import ./song { Song }
import ./strings { strings_of, struck }

// The band goes around pegs 1, 2 and 3, with spans of 400, 300 and 500. Peg 4 stands loose inside
// it, and peg 5 above its top span.
pub const triangle_text = "200x200_600x200_600x500_500x300_400x100-1c143_2c90_3c127"

// The band goes around pegs 1 and 2 alone.
pub const pair_text = "300x300_500x300-1c180_2c180"

pub fn board_of(text: Str) -> Board { layout.read(text) else panic("not a board") }
pub fn triangle() -> Board { board_of(triangle_text) }

// The pegs that the band visits, in order. One that it goes around counterclockwise is negative.
pub fn visits(board: Board) -> List<Int> {
  board.band.contacts.filter_map(contact => {
    :peg(id) = contact.post else return none
    if contact.turn == :clockwise { id } else { -id }
  })
}

// The note of each span, in the band's order. This doesn't go by the strings that the tuner reads.
pub fn notes_of(board: Board) -> List<Note> { pitch.frequencies(board.band).map(Note.nearest) }
pub fn numbers_of(board: Board) -> List<Int> { notes_of(board).map(note => note.number) }

pub fn is_heard(before: Board, after: Board) -> Bool {
  not struck(strings_of(before.band), strings_of(after.band)).is_empty()
}

// Nine pegs close together, so that a few random moves make a tangle. Many are exactly in line.
pub fn thicket() -> Board {
  board_of(
    "350x200_550x200_550x400_350x400_450x300_450x200_300x300_600x300_450x450-1c90_2c90_3c90_4c90"
  )
}

// One of the shapes, after some of its pegs have been dragged at random.
pub fn dragged_shape(seed: u16, drags: Int) -> Board {
  var rng = random.new(seed)
  var board = Shape.all[rng.below(Shape.all.size)].board()
  for _ in 0..drags {
    target = Point(30.0 + rng.float() * 840.0, 30.0 + rng.float() * 540.0)
    board = slide_peg(board, rng.below(board.pegs.size) + 1, target)
  }

  board
}

pub fn three_shapes() -> Song {
  var song = Song()
  for (shape, beats) in [(Shape.shoebox, 2), (Shape.triangle, 3), (Shape.star, 1)] {
    expect song.add(shape.board(), beats: beats)
  }

  song
}

// A place in or around the thicket, for a test to generate.
pub data Spot { column: Int where 0 <= it <= 20, row: Int where 0 <= it <= 16 }

pub fn Spot.point(self) -> Point { Point(200.0 + 25.0 * F64(@column), 100.0 + 25.0 * F64(@row)) }

// Points along the band at each contact, worked out by swinging around its post through its bend.
pub fn arcs(board: Board) -> List<List<Point>> {
  spans = board.band.spans()
  List.filled_by(spans.size, i => {
    contact = board.band.contacts[i]
    spoke = spans[board.band.before(i)].line.end - contact.center

    // A chord of one radian stays more than 12 from a peg's center.
    parts = contact.bend.abs().ceil().to_int_clamped(low: 1)
    points = List.filled_by(parts + 1, part => {
      angle = contact.turn.sign * contact.bend * F64(part) / F64(parts)
      contact.center + spoke * angle.cos() + spoke.turned() * angle.sin()
    })

    // The arc has to end where the next span starts, or the loop isn't closed.
    expect points[parts].distance_to(spans[i].line.start) < 1e-6
    points
  })
}

pub fn outline(board: Board) -> List<Point> { arcs(board).flat_map(arc => arc) }

// How many times the band circles each peg. This can compare boards that are any number of steps
// apart, but misses two strands that jump a peg together. crossings.tests finds those.
pub fn windings(board: Board) -> List<Int> {
  points = outline(board)
  board.pegs.map(peg => {
    var angle = 0.0
    for i, point in points {
      (from, to) = (point - peg.center, points[(i + 1) % points.size] - peg.center)
      angle += from.cross(to).atan2(from.dot(to))
    }

    (angle.to_degrees() / 360.0).round().to_int_clamped()
  })
}

// Pegs that lean on each other somewhere on the board, of which at least `seated` are in holes.
pub fn huddle(seed: u16, count: Int, seated: Int) -> Board {
  var rng = random.new(seed)
  middle = Point(30.0 + rng.float() * 840.0, 30.0 + rng.float() * 540.0)
  var centers = List<Point>(), reach = 0.0
  while centers.size < count {
    angle = rng.float() * 6.2832
    var center = nearest_on_board(middle + Point(angle.cos(), angle.sin()) * reach)
    if centers.size < seated { center = choose_holes([Peg { id: 1, center }], [])[0].center }
    if centers.all(other => other.distance_to(center) >= spacing) { centers.push(center) }
    reach += 0.02
  }

  rng.shuffle(edit centers)
  with_short_band(centers)
}

// The band goes around the first two of these pegs that it can.
pub fn with_short_band(centers: [Point]) -> Board {
  text = centers.map(center => "{center.x}x{center.y}").join("_")
  for i in 1..=centers.size {
    for j in 1..i {
      if layout.read("{text}-{i}c180_{j}c180") is some(board) { return board }
    }
  }

  panic("no two pegs can hold the band")
}
