// The orders in which the page can pick the strings by itself.
import ./strings { BandString, from_lowest }

pub table Pattern | title: Str {
  rippling        | "Up and down"
  folk            | "Fingerpicking"
  circling        | "Around the band"
}

// `note_index` counts the notes since the pattern began. The strings are given in the band's order.
pub fn Pattern.string_at(self, note_index: Size, strings: [BandString]) -> BandString {
  require from_lowest(strings).size >= 2

  rising = from_lowest(strings)
  top = rising.size - 1
  match self {
    :circling => strings[note_index % strings.size]
    :rippling => rising[top - (note_index % (2 * top) - top).abs()]

    // A thumb rocks between the two lowest strings, and the fingers answer from the highest down.
    :folk if note_index % 2 == 0 => rising[note_index / 2 % 2]
    :folk => rising[top - note_index / 2 % 4 % max(top - 1, 1)]
  }
}

// Apart from going around the band, what's played depends only on the strings that the keys show.
pub proof fn plays_the_keys(
  pattern: Pattern,
  note_index: Size,
  one: [BandString],
  other: [BandString],
) {
  require pattern != :circling, from_lowest(one).size >= 2
  require identical(from_lowest(one), from_lowest(other))
  claim identical(pattern.string_at(note_index, one), pattern.string_at(note_index, other))
  claim any key in from_lowest(one) { identical(key, pattern.string_at(note_index, one)) }
}
