// The orders in which the page can pick the strings by itself.
import ./strings { BandString }

pub table Pattern | title: Str {
  rippling        | "Up and down"
  folk            | "Fingerpicking"
  circling        | "Around the band"
}

// The strings are given in the band's order.
pub fn Pattern.string_at(self, beat: Size, strings: [BandString]) -> BandString {
  require strings.size >= 2

  rising = strings.sorted_by(string => string.hertz)
  top = strings.size - 1
  match self {
    :circling => strings[beat % strings.size]
    :rippling => rising[top - (beat % (2 * top) - top).abs()]

    // A thumb rocks between the two lowest strings, and the fingers answer from the highest down.
    :folk if beat % 2 == 0 => rising[beat / 2 % 2]
    :folk => rising[top - beat / 2 % 4 % max(top - 1, 1)]
  }
}
