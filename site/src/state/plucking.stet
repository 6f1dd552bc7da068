// The player's own plucks, which may come while the song is sliding the pegs.
import ../rules/strings { BandString }
import ./ringing
import ./spotlight
import ./stage

// A slide is finished first, so that the note isn't sour.
pub fn pluck(string: BandString, strength: F64 = 0.7, fraction: F64 = 0.35) {
  plucked = if spotlight.finish_slide() { after_slide(string, fraction) } else { string }
  ringing.pluck(plucked, strength: strength, fraction: fraction)
}

// If the string has split or joined on the way, this is the nearest to where it was plucked.
fn after_slide(string: BandString, fraction: F64) -> BandString {
  place = string.span.line.point_at(fraction)
  stage.in_band_order.min_by(it => (it.id != string.id, it.span.line.distance_to(place)))
    else panic("a band has spans")
}
