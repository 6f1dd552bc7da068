fn scale_of(tonic: Int) -> Text {
  [0, 2, 4, 5, 7, 9, 11].map(step => Spelling.of_key(tonic).name_of(tonic + step)).join(" ")
}

test scale_of {
  0  => "C D E F G A B"
  1  => "D♭ E♭ F G♭ A♭ B♭ C"
  2  => "D E F♯ G A B C♯"
  3  => "E♭ F G A♭ B♭ C D"
  4  => "E F♯ G♯ A B C♯ D♯"
  5  => "F G A B♭ C D E"
  6  => "F♯ G♯ A♯ B C♯ D♯ E♯"
  7  => "G A B C D E F♯"
  8  => "A♭ B♭ C D♭ E♭ F G"
  9  => "A B C♯ D E F♯ G♯"
  10 => "B♭ C D E♭ F G A"
  11 => "B C♯ D♯ E F♯ G♯ A♯"
}

expect List.filled_by(13, i => Spelling.plain().with_octave(60 + i)).join(" ")
  == "C4 C♯4 D4 E♭4 E4 F4 F♯4 G4 A♭4 A4 B♭4 B4 C5"

expect Spelling.using([Name(:b, sharps: 1)]).with_octave(60) == "B♯3"
expect Spelling.using([Name(:c, sharps: -1)]).with_octave(59) == "C♭4"
