// What a span sounds like. As on any string, its frequency is the speed of a wave divided by twice
// its length, and that speed comes from the tension that all the spans share.
import ./band { Band }
import ./board { longest_band, longest_span, shortest_band, shortest_span }

// This is shorter than a loop around the two closest pegs, so the band is never slack.
pub const rest_length = 160.0

// This puts a middling span of a middling band near middle C.
const speed_factor = 3500.0

pub fn tension(band_length: F64) -> F64 { band_length - rest_length }

pub fn hertz(band_length: F64, span_length: F64) -> F64 {
  speed_factor * tension(band_length).sqrt() / (2.0 * span_length)
}

// The frequency of each span, in the band's order.
pub fn frequencies(band: Band) -> List<F64> {
  // All the spans share one tension.
  claim identical(result, band.spans().map(span => hertz(band.length(), span.line.length())))

  band_length = band.length()
  band.spans().map(span => hertz(band_length, span.line.length()))
}

// Lengths that are closer than this may be given the same frequency by rounding.
pub const least_difference = 1e-9

// Every Board's lengths are within the ranges that these require.
pub proof fn shorter_sounds_higher(band_length: F64, shorter: F64, longer: F64) {
  require shortest_band <= band_length <= longest_band
  require shortest_span <= shorter <= longest_span, shortest_span <= longer <= longest_span
  claim if shorter + least_difference <= longer {
    hertz(band_length, shorter) > hertz(band_length, longer)
  }

  claim if shorter <= longer { hertz(band_length, shorter) >= hertz(band_length, longer) }
}

pub proof fn stretching_raises_every_span(looser: F64, tighter: F64, span_length: F64) {
  require shortest_band <= looser <= longest_band, shortest_band <= tighter <= longest_band
  require shortest_span <= span_length <= longest_span, looser + least_difference <= tighter
  claim hertz(tighter, span_length) > hertz(looser, span_length)
}

pub proof fn every_span_has_a_pitch(band_length: F64, span_length: F64) {
  require shortest_band <= band_length <= longest_band, shortest_span <= span_length <= longest_span
  claim 5.0 <= hertz(band_length, span_length) <= 155_000.0
}
