// After anything moves, the band slips off some pegs and catches on others.
import ./band { Band, Contact }
import ./peg { Peg, wrap_radius }

// Nothing moves further than this before the band settles. It's far less than a peg's radius, so a
// span that meets a peg is caught while it's still on the side that it came from.
pub const step = 3.0

// A span that only brushes a peg isn't caught, or rounding would have it catch and slip forever.
const catch_radius = wrap_radius - 0.001

// One step changes a few contacts at most. A board refuses a band that hasn't settled by this many.
const most_changes = 64

spec fn is_pressed(band: Band, pegs: [Peg]) -> Bool {
  any span in band.spans() {
    any peg in pegs { span.line.distance_to(peg.center) < catch_radius }
  }
}

pub fn settle(edit band: Band, pegs: [Peg]) {
  claim band.comes_from(old band)

  // It only slips and catches, so it can't free a contact by moving its post.
  claim never uses Band.follow

  // A band that bends around all its pegs, and that no other is pressing, stays as it is.
  claim if not (old band).has_slack_contact() and not is_pressed(old band, pegs) {
    identical(band, old band)
  }

  for _ in 0..most_changes {
    if band.slip() is none and not catch_on_peg(edit band, pegs) { return }
  }
}

// Bends the band around a peg that's pressing into a span. Returns false if none is.
fn catch_on_peg(edit band: Band, pegs: [Peg]) -> Bool {
  for index, span in band.spans() {
    peg = pegs.first_where(it => span.line.distance_to(it.center) < catch_radius) else continue
    is_on_right = span.line.has_on_right(peg.center)
    band.split(index, Contact.on(peg, if is_on_right { :clockwise } else { :counterclockwise }))
    return true
  }

  false
}
