// The band as an instrument, in which each span is a string with a note.
import ./band { Band, Contact, Span }
import ./note { Note }
import ./pitch

// `id` stays the same for as long as the span runs between the same sides of the same two posts, so
// a string can go on ringing while it's retuned, or while others split and join.
pub data BandString { id: Int, span: Span, hertz: F64, note: Note }

pub fn BandString.length(self) -> F64 { @span.line.length() }

pub fn BandString.ends_at(self, peg_id: Int) -> Bool {
  @span.from == :peg(peg_id) or @span.to == :peg(peg_id)
}

pub fn BandString.is_between_pegs(self) -> Bool { @span.from is :peg(_) and @span.to is :peg(_) }

pub fn strings_of(band: Band) -> List<BandString> {
  (spans, frequencies) = (band.spans(), pitch.frequencies(band))
  List.filled_by(spans.size, i => BandString {
    id: end_id(band.contacts[i]) * 1000 + end_id(band.contacts[band.after(i)]),
    span: spans[i],
    hertz: frequencies[i],
    note: Note.nearest(frequencies[i]),
  })
}

// Where several turns of the band lie on top of each other, the player sees and plays one string.
pub fn distinct(strings: [BandString]) -> List<BandString> {
  var kept = List<BandString>()
  for string in strings {
    if not kept.any(other => other.span.line.coincides_with(string.span.line)) { kept.push(string) }
  }

  kept
}

fn end_id(contact: Contact) -> Int {
  :peg(id) = contact.post else return 0
  if contact.turn == :clockwise { 2 * id } else { 2 * id + 1 }
}
