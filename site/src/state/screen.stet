// On a phone the box stands on end, so that its pegs are large enough to touch. The rules never
// know, since x and y just change places on the way to the screen and back.
import ../rules/geometry { Point }
import ../rules/peg { board_height, board_width }

const phone_query = "(max-width: 600px) and (orientation: portrait)"

var is_upright = Window.matches_media(phone_query)

pub live size = flipped(Point(board_width, board_height))

// As an SVG transform. It's its own inverse, so a second one turns a label's text the right way.
pub live flip = if @is_upright { "matrix(0 1 1 0 0 0)" } else { "scale(1)" }

pub fn flipped(point: Point) -> Point {
  if @is_upright { Point(point.y, point.x) } else { point }
}

task follow_window {
  loop {
    await Window.wait_for(["resize"])
    @is_upright = Window.matches_media(phone_query)
  }
}
