// Finds a clear place for the label of each span.
import ../rules/board { Board }
import ../rules/geometry { Point }
import ../rules/peg { Peg, board_height, board_width, nearest_on_board }
import ../rules/strings { BandString, distinct, strings_of }

const thread_length = 36.0

// A label that's this far from everything else is as well placed as it can be.
const enough_room = 28.0

// The chord's name is written here.
const middle = Point(board_width / 2.0, board_height / 2.0)

// A label stands at `place`, and is tied by a thread to `knot`, on its string.
pub data Tag { string: BandString, knot: Point, place: Point }

// Each label goes beside the middle of its span, unless there's more room elsewhere along it.
pub fn tags_on(board: Board) -> List<Tag> {
  strings = distinct(strings_of(board.band))
  var tags = List<Tag>()
  for string in strings {
    best = choices_for(string).min_by(tag => -room_at(tag.place, board.pegs, strings, tags))
    tags.push(best else panic("a string has places beside it"))
  }

  tags
}

fn choices_for(string: BandString) -> List<Tag> {
  aside = string.span.line.direction().turned() * thread_length
  [0.5, 0.35, 0.65, 0.2, 0.8].flat_map(fraction => {
    knot = string.span.line.point_at(fraction)
    [knot - aside, knot + aside].map(place => Tag { string, knot, place: nearest_on_board(place) })
  })
}

fn room_at(place: Point, pegs: [Peg], strings: [BandString], tags: [Tag]) -> F64 {
  var room = min(enough_room, middle.distance_to(place) - 2.0 * enough_room)
  for string in strings { room = min(room, string.span.line.distance_to(place)) }
  for peg in pegs {
    room = min(room, peg.center.distance_to(place) - enough_room / 2.0)
  }

  for tag in tags { room = min(room, tag.place.distance_to(place) - enough_room) }
  room
}
