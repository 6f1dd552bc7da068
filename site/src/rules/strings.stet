// The band as an instrument, in which each span is a string with a note.
import ./band { Band, Contact, Span }
import ./board { Board }
import ./chord { Chord }
import ./note { Note }
import ./pitch { least_difference }

// `id` stays the same for as long as the span runs between the same sides of the same two posts, so
// a string can go on ringing while it's retuned, or while others split and join.
pub data BandString { id: Int, span: Span, hertz: F64, note: Note }

pub fn BandString.length(self) -> F64 { @span.line.length() }

pub fn BandString.ends_at(self, peg_id: Int) -> Bool {
  @span.from == :peg(peg_id) or @span.to == :peg(peg_id)
}

pub fn BandString.is_between_pegs(self) -> Bool { @span.from is :peg(_) and @span.to is :peg(_) }

pub fn strings_of(band: Band) -> List<BandString> {
  // Each span is one string, with the pitch of its own length and the note of that pitch.
  claim identical(result.map(string => string.span), band.spans())
  claim every string in result {
    identical(string.hertz, pitch.hertz(band.length(), string.length()))
      and string.note == Note.nearest(string.hertz)
  }

  (spans, frequencies) = (band.spans(), pitch.frequencies(band))
  List.filled_by(spans.size, i => BandString {
    id: end_id(band.contacts[i]) * 1000 + end_id(band.contacts[band.after(i)]),
    span: spans[i],
    hertz: frequencies[i],
    note: Note.nearest(frequencies[i]),
  })
}

// A band's notes as numbers, with one for each of its strings, in their order.
pub fn note_numbers(strings: [BandString]) -> List<Int> {
  strings.map(string => string.note.number)
}

pub fn chord_of(band: Band) -> Chord {
  Chord.of(note_numbers(strings_of(band))) else panic("a band has notes")
}

// Whether two bands have the same spans, each with the same note.
pub fn have_same_notes(one: Band, other: Band) -> Bool { notes_by_id(one) == notes_by_id(other) }

fn notes_by_id(band: Band) -> List<(Int, Int)> {
  strings_of(band).map(string => (string.id, string.note.number)).sorted()
}

// How far out the worst string is, as its key shows it.
pub fn worst_cents(band: Band) -> Int {
  claim every string in strings_of(band) { string.note.cents.abs() <= result }
  claim any string in strings_of(band) { string.note.cents.abs() == result }

  strings_of(band).map(string => string.note.cents.abs()).max() else panic("a band has spans")
}

pub proof fn shorter_strings_sound_higher(board: Board) {
  spec strings = strings_of(board.band)
  claim every one in strings {
    every other in strings {
      (if one.length() <= other.length() { one.hertz >= other.hertz })
        and if one.length() + least_difference <= other.length() { one.hertz > other.hertz }
    }
  } by {
    pitch.shorter_sounds_higher(board.band.length(), one.length(), other.length())
  }

  // None is zero, infinite or not a number, which would silence the synthesizer.
  claim every string in strings { 5.0 <= string.hertz <= 155_000.0 } by {
    pitch.every_span_has_a_pitch(board.band.length(), string.length())
  }
}

// Stretching the band raises each string that hasn't grown longer.
pub proof fn stretching_raises_every_string(looser: Board, tighter: Board) {
  require looser.band.length() + least_difference <= tighter.band.length()
  claim every was in strings_of(looser.band) {
    every now in strings_of(tighter.band) {
      if now.length() <= was.length() { now.hertz > was.hertz }
    }
  } by {
    pitch.stretching_raises_every_span(looser.band.length(), tighter.band.length(), was.length())
    pitch.shorter_sounds_higher(tighter.band.length(), now.length(), was.length())
  }
}

spec fn stands_for(kept: BandString, string: BandString) -> Bool {
  identical(kept, string) or kept.span.line.coincides_with(string.span.line)
}

// Where several turns of the band lie on top of each other, the player sees and plays one string.
pub fn distinct(strings: [BandString]) -> List<BandString> {
  // It invents no string, and leaves out only those that lie under one that it keeps.
  claim every string in result {
    any given in strings { identical(given, string) }
  }

  claim every string in strings {
    any kept in result { stands_for(kept, string) }
  }

  // None that it keeps lies on an earlier one.
  claim every later in 0..result.size {
    every earlier in 0..later {
      not result[earlier].span.line.coincides_with(result[later].span.line)
    }
  }

  var kept = List<BandString>()
  for string in strings {
    if not kept.any(other => other.span.line.coincides_with(string.span.line)) { kept.push(string) }
  }

  kept
}

// The strings as the keys and a strum play them.
pub fn from_lowest(strings: [BandString]) -> List<BandString> {
  claim is_permutation(result, distinct(strings))
  claim if strings.all(string => string.hertz > 0.0) {
    every i in 1..result.size { result[i - 1].hertz <= result[i].hertz }
  }

  distinct(strings).sorted_by(string => string.hertz)
}

// The strings that sound as the band changes, which are those that have formed between two pegs.
pub fn struck(before: [BandString], after: [BandString]) -> List<BandString> {
  formed = more_common_in(after, before).filter(string => string.is_between_pegs())
  is_held = not after.all(string => string.is_between_pegs())
  if is_held or not formed.is_empty() { return distinct(formed) }

  // None forms if the band snaps onto a peg that it's touching, so that peg's strings sound.
  gone = more_common_in(before, after)
  distinct(after.filter(string => gone.any(it => it.span.from is :peg(id) and string.ends_at(id))))
}

// Turns of the band that lie on top of each other share an id, so they have to be counted.
fn more_common_in(these: [BandString], those: [BandString]) -> List<BandString> {
  these.filter(
    string => these.count(it => it.id == string.id) > those.count(it => it.id == string.id)
  )
}

fn end_id(contact: Contact) -> Int {
  :peg(id) = contact.post else return 0
  if contact.turn == :clockwise { 2 * id } else { 2 * id + 1 }
}
