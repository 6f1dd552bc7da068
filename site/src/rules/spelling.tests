fn scale_of(tonic: Int) -> Text {
  [0, 2, 4, 5, 7, 9, 11].map(step => Spelling.of_key(tonic).name_of(tonic + step)).join(" ")
}

test scale_of {
  0  => "C D E F G A B"
  1  => "D♭ E♭ F G♭ A♭ B♭ C"
  2  => "D E F♯ G A B C♯"
  3  => "E♭ F G A♭ B♭ C D"
  4  => "E F♯ G♯ A B C♯ D♯"
  5  => "F G A B♭ C D E"
  6  => "F♯ G♯ A♯ B C♯ D♯ E♯"
  7  => "G A B C D E F♯"
  8  => "A♭ B♭ C D♭ E♭ F G"
  9  => "A B C♯ D E F♯ G♯"
  10 => "B♭ C D E♭ F G A"
  11 => "B C♯ D♯ E F♯ G♯ A♯"
}

expect List.filled_by(13, i => Spelling.plain().with_octave(60 + i)).join(" ")
  == "C4 C♯4 D4 E♭4 E4 F4 F♯4 G4 A♭4 A4 B♭4 B4 C5"

expect Spelling.using([Name(:b, sharps: 1)]).with_octave(60) == "B♯3"
expect Spelling.using([Name(:c, sharps: -1)]).with_octave(59) == "C♭4"

fn spelled(notes: [Int], tonic: Int) -> Text {
  chord = Chord.of(notes) else panic("any notes have a chord")
  names = Spelling.of_band(chord, tonic)
  "{chord.symbol(names)}: {notes.map(note => names.with_octave(note)).join(" ")}"
}

test spelled {
  [56, 60, 64], 0      => "A♭aug: A♭3 C4 E4"
  [52, 56, 60], 0      => "Eaug: E3 G♯3 B♯3"
  [53, 56, 59], 0      => "Fdim: F3 A♭3 C♭4"
  [59, 63, 66], 5      => "B: B3 D♯4 F♯4"
  [54, 58, 61], 0      => "F♯: F♯3 A♯3 C♯4"
  [54, 58, 61], 1      => "G♭: G♭3 B♭3 D♭4"
  [51, 54, 58], 0      => "E♭m: E♭3 G♭3 B♭3"
  [51, 54, 57], 0      => "D♯dim: D♯3 F♯3 A3"
  [59, 63, 67], 0      => "Baug: B3 D♯4 G4"
  [48, 51, 54, 57], 0  => "Cdim7: C3 E♭3 G♭3 A3"
  [52, 56, 58, 59], 4  => "E: E3 G♯3 B♭3 B3"
  [52, 56, 58, 59], 11 => "E: E3 G♯3 A♯3 B3"
  [52, 56], 0          => "E·A♭: E3 A♭3"
  [52, 56], 4          => "E·G♯: E3 G♯3"
}

// The model counts fifths from C, and not letters, so that G is 1, F♯ is 6 and G♭ is -6.
const plain_fifths = [0, 7, 2, -3, 4, -1, 6, 1, -4, 3, -2, 5]
const key_fifths = [0, -5, 2, -3, 4, -1, 6, 1, -4, 3, -2, 5]
const interval_fifths = [0, -5, 2, -3, 4, -1, -6, 1, 8, 3, -2, 5]

fn sharps_at(fifths: Int) -> Int { (fifths + 1).floor_div(7) }
fn sounds_as(fifths: Int, note: Int) -> Bool { (7 * fifths - note) % 12 == 0 }

fn built_on(root: Int, kind: Kind) -> List<Int> {
  kind.steps.map(
    step => root + if kind == :diminished7 and step == 9 { -9 } else { interval_fifths[step] }
  )
}

fn model_fifths(notes: [Int], chord: Chord, tonic: Int) -> List<Int> {
  scale = List.filled_by(7, i => key_fifths[tonic] - 1 + i)
  if notes.all(note => scale.any(it => sounds_as(it, note))) { return scale }
  if chord.kind == :single { return [] }

  root = plain_fifths[chord.root]
  usual = built_on(root, chord.kind)
  other = built_on(root - 12 * sharps_at(root), chord.kind)
  is_simpler = other.sum(it => sharps_at(it).abs()) < usual.sum(it => sharps_at(it).abs())
  (if is_simpler { other } else { usual }).filter(it => sharps_at(it).abs() < 2)
}

fn model_name(chosen: [Int], note: Int) -> Text {
  fifths = chosen.first_where(it => sounds_as(it, note)) else plain_fifths[note % 12]
  "{Char("FCGDAEB"[(fifths + 1).floor_mod(7)])}{["♭", "", "♯"][sharps_at(fifths) + 1]}"
}

// The note that a musician would play from a name such as "B♯3".
fn read_back(name: Str) -> Int? {
  natural = (try "C.D.EF.G.A.B".find(name[0])) + 12 * ((try name[name.size - 1].to_digit(10)) + 1)
  if name.contains("♯") { natural + 1 } else if name.contains("♭") { natural - 1 } else { natural }
}

test "in every key, any notes are spelled as the model says, and read back as themselves" {
  set_time_limit(120s)
  bass = 48 + each(0..12)
  for others in 0..2048 {
    steps = List.filled_by(11, i => i + 1).filter(step => ((others >> (step - 1)) & 1) == 1)
    notes = [bass] + steps.map(step => bass + step)
    chord = Chord.of(notes) else panic("any notes have a chord")
    for tonic in 0..12 {
      (names, chosen) = (Spelling.of_band(chord, tonic), model_fifths(notes, chord, tonic))
      for note in notes {
        expect names.name_of(note) == model_name(chosen, note)
        expect read_back(names.with_octave(note)) == note
      }
    }
  }
}
