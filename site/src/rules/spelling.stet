// Chooses between the names that one sound can have, such as G♯ and A♭. A tone is a note in no
// particular octave, counted in semitones above C.
import ./chord { Chord, Kind }

table Letter | text: Str | tone: Int {
  c          | "C"       | 0
  d          | "D"       | 2
  e          | "E"       | 4
  f          | "F"       | 5
  g          | "G"       | 7
  a          | "A"       | 9
  b          | "B"       | 11
}

// `sharps` is negative for flats.
data Name { letter: Letter, sharps: Int }

fn Name.new(letter: Letter, sharps: Int = 0) -> Name { Name { letter, sharps } }

fn Name.tone(self) -> Int { (@letter.tone + @sharps).floor_mod(12) }

fn Name.text(self) -> Text {
  require -1 <= @sharps <= 1

  "{@letter.text}{["♭", "", "♯"][@sharps + 1]}"
}

// The name that's so many letters higher, and sounds so many semitones higher.
fn Name.up(self, letters: Int, semitones: Int) -> Name {
  letter = Letter.all[(Int(@letter) + letters).floor_mod(7)]
  Name { letter, sharps: (@tone() + semitones - letter.tone + 6).floor_mod(12) - 6 }
}

// What each tone is called when no key or chord says otherwise.
const plain_names: List<Name> = [
  Name(:c),
  Name(:c, sharps: 1),
  Name(:d),
  Name(:e, sharps: -1),
  Name(:e),
  Name(:f),
  Name(:f, sharps: 1),
  Name(:g),
  Name(:a, sharps: -1),
  Name(:a),
  Name(:b, sharps: -1),
  Name(:b),
]

fn major_scale(tonic: Int) -> List<Name> {
  // The key of C♯ would have seven sharps, so it's known as D♭.
  first = if tonic == 1 { Name(:d, sharps: -1) } else { plain_names[tonic] }

  // Every major scale has the steps that the white keys have from C.
  Letter.all.map(letter => first.up(Int(letter), letter.tone))
}

// How many letters above a chord's root its note is, from how many semitones.
table letters_up(kind: Kind, step: Int) -> Int {
  _            | 0     => 0
  _            | 1..=2 => 1
  _            | 3..=4 => 2
  _            | 5     => 3
  _            | 6..=8 => 4
  :diminished7 | 9     => 6
  _            | 9     => 5
  _            | _     => 6
}

// This leaves out the chord's added notes, and has none for notes that make no chord.
fn names_in(chord: Chord) -> List<Name> {
  if chord.kind == :single { return [] }

  // A black key can also be named from the letter on its other side. The first wins a tie.
  plain = plain_names[chord.root]
  roots = [plain, plain.up(plain.sharps, 0)]
  choices =
    roots.map(root => chord.kind.steps.map(step => root.up(letters_up(chord.kind, step), step)))
  choices.min_by(names => names.sum(name => name.sharps.abs())) else panic("a root has a name")
}

pub type Spelling { names: List<Name> }
  // Each tone has one name, which means that tone and has no double sharp or flat.
  claim @names.size == 12
  claim every tone, name in @names { name.tone() == tone and -1 <= name.sharps <= 1 }

pub fn Spelling.plain() -> Spelling { Spelling { names: plain_names } }

// The other tones keep their plain names, as does any that's given a double sharp or flat.
fn Spelling.using(chosen: [Name]) -> Spelling {
  Spelling {
    names: List.filled_by(12, tone => {
      chosen.first_where(name => name.tone() == tone and -1 <= name.sharps <= 1)
        else plain_names[tone]
    }),
  }
}

// `tonic` is the tone that the key starts on.
pub fn Spelling.of_key(tonic: Int) -> Spelling { Spelling.using(major_scale(tonic)) }

// The band's notes are spelled by the key if they're all in its scale, or else by their chord.
pub fn Spelling.of_band(chord: Chord, tonic: Int) -> Spelling {
  scale = major_scale(tonic)
  is_in_key = (chord.kind.steps + chord.added).all(
    step => scale.any(name => name.tone() == (chord.root + step) % 12)
  )

  Spelling.using(if is_in_key { scale } else { names_in(chord) })
}

// A note's name without its octave, such as "G♯".
pub fn Spelling.name_of(self, number: Int) -> Text { @names[number.floor_mod(12)].text() }

// The octave follows the letter, so B♯3 sounds as C4.
pub fn Spelling.with_octave(self, number: Int) -> Text {
  // Whoever reads the letter, its sign and the octave gets that very note.
  spec name = @names[number.floor_mod(12)]
  claim any octave: Int {
    result == "{name.text()}{octave}"
      and 12 * (octave + 1) + name.letter.tone + name.sharps == number
  }

  natural = number - @names[number.floor_mod(12)].sharps
  "{@name_of(number)}{natural.floor_div(12) - 1}"
}
