// What a span sounds like. As on any string, its frequency is the speed of a wave divided by twice
// its length, and that speed comes from the tension that all the spans share.
import ./band { Band }

// This is shorter than a loop around the two closest pegs, so the band is never slack.
pub const rest_length = 160.0

// This puts a middling span of a middling band near middle C.
const speed_factor = 3500.0

pub fn tension(band_length: F64) -> F64 { band_length - rest_length }

pub fn hertz(band_length: F64, span_length: F64) -> F64 {
  speed_factor * tension(band_length).sqrt() / (2.0 * span_length)
}

// The frequency of each span, in the band's order.
pub fn frequencies(band: Band) -> List<F64> {
  // All the spans share one tension.
  claim identical(result, band.spans().map(span => hertz(band.length(), span.line.length())))

  band_length = band.length()
  band.spans().map(span => hertz(band_length, span.line.length()))
}

// In these two, the ranges take in every band and span that fits on a board. Lengths have to differ
// by a thousandth of a unit, which leaves room for rounding.
pub proof fn shorter_sounds_higher(band_length: F64, shorter: F64, longer: F64) {
  require 170.0 <= band_length <= 8000.0, 1.0 <= shorter <= 1100.0, 1.0 <= longer <= 1100.0
  require shorter + 0.001 <= longer
  claim hertz(band_length, shorter) > hertz(band_length, longer)
}

pub proof fn stretching_raises_every_span(looser: F64, tighter: F64, span_length: F64) {
  require 170.0 <= looser <= 8000.0, 170.0 <= tighter <= 8000.0, 1.0 <= span_length <= 1100.0
  require looser + 0.001 <= tighter
  claim hertz(tighter, span_length) > hertz(looser, span_length)
}
