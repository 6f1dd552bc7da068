// Works out how the band is drawn.
import ../rules/band { Band, Contact }
import ../rules/board { Board }
import ../rules/geometry { Line, Point }
import ../rules/note { Note }
import ../rules/peg { Peg, nearest_on_board, solid_radius }
import ../rules/strings { strings_of }
import ../state/ringing { Wave }

// Notes that are a fifth apart get neighboring colors, so a sweet chord looks calm.
pub fn hue_of(note: Note) -> Int { (note.number * 7 + 3).floor_mod(12) * 30 }

fn coordinates(point: Point) -> Text { "{point.x.to_fixed(1)} {point.y.to_fixed(1)}" }

// The whole band, as one closed SVG path, with each ringing span caught in mid-swing.
pub fn band_path(board: Board, waves: Map<Int, Wave>) -> Text {
  strings = strings_of(board.band)
  var path = "M {coordinates(strings[0].span.line.start)}"
  for i, string in strings {
    line = string.span.line
    if waves.get(string.id) is some(wave) {
      // The real swing is too quick to see, so it's slowed, though higher notes are still faster.
      swing = (wave.seconds * 12.0 * string.hertz.ln()).cos()
      path += curve(line, wave, swing * sway(line, wave, board.pegs), line.end)
    } else {
      path += " L {coordinates(line.end)}"
    }

    path += arc_around(board.band.contacts[board.band.after(i)], line.end)
  }

  path + " Z"
}

// The blur that a ringing span makes.
pub fn blur_path(line: Line, wave: Wave, pegs: [Peg]) -> Text {
  width = sway(line, wave, pegs)
  "M {coordinates(line.start)}{curve(line, wave, width, line.end)}{curve(line, wave, -width, line.start)}"
}

// How far a span swings to each side. It stops short of any peg that's standing beside it.
fn sway(line: Line, wave: Wave, pegs: [Peg]) -> F64 {
  var width = min(16.0, line.length() / 10.0)
  for peg in pegs {
    is_beside = 0.001 < line.fraction_nearest(peg.center) < 0.999
    if is_beside {
      width = min(width, line.distance_to(peg.center) - solid_radius)
    }
  }

  width * wave.strength
}

// A quadratic curve bulges half as far as its control point.
fn curve(line: Line, wave: Wave, bulge: F64, end: Point) -> Text {
  control =
    line.point_at(wave.fraction.clamp(0.25, 0.75)) + line.direction().turned() * (2.0 * bulge)
  " Q {coordinates(control)} {coordinates(end)}"
}

// An SVG arc is ambiguous from half a turn on, so a long one is drawn in pieces.
fn arc_around(contact: Contact, start: Point) -> Text {
  if contact.radius == 0.0 { return "" }
  spoke = start - contact.center
  pieces = (contact.bend / 2.6).ceil().to_int_clamped()

  var path = ""
  for piece in 1..=pieces {
    angle = contact.turn.sign * contact.bend * F64(piece) / F64(pieces)
    end = contact.center + spoke * angle.cos() + spoke.turned() * angle.sin()
    sweep = if contact.turn == :clockwise { 1 } else { 0 }
    path += " A {contact.radius} {contact.radius} 0 0 {sweep} {coordinates(end)}"
  }

  path
}
