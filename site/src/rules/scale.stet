// The six chords that most songs in a major key are made of.
import ./chord { Chord, Kind }

pub table Degree | numeral: Str | step: Int | triad: Kind | seventh: Kind {
  first          | "I"          | 0         | :major      | :major7
  second         | "ii"         | 2         | :minor      | :minor7
  third          | "iii"        | 4         | :minor      | :minor7
  fourth         | "IV"         | 5         | :major      | :major7
  fifth          | "V"          | 7         | :major      | :dominant7
  sixth          | "vi"         | 9         | :minor      | :minor7
}

// `tonic` is the key's first note, in semitones above C.
pub fn Degree.chord_in(self, tonic: Int, has_seventh: Bool) -> Chord {
  root = (tonic + @step).floor_mod(12)
  Chord { root, kind: if has_seventh { @seventh } else { @triad }, bass: root }
}
