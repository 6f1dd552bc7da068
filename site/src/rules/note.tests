import ./spelling { Spelling }

expect Note.nearest(440.0) == Note { number: 69, cents: 0 }
expect Note.nearest(446.0) == Note { number: 69, cents: 23 }
expect Note.nearest(256.0) == Note { number: 60, cents: -38 }

expect [246.9, 261.6, 277.2, 116.5].map(hertz => Note.nearest(hertz).name(Spelling.plain()))
  == ["B3", "C4", "C♯4", "B♭2"]

expect hertz_of(57) == 220.0
expect Note.nearest(441.0).is_in_tune() and not Note.nearest(438.0).is_in_tune()

test "a frequency's note is the nearest one, and its cents make up the difference" {
  // This climbs ten octaves from A0 by multiplying, so it shares no logarithm with the code.
  var hertz = 27.5
  for cents in 0..12_000 {
    note = Note.nearest(hertz)
    expect (note.number - 21) * 100 + note.cents == cents and note.cents.abs() <= 50
    hertz *= 1.0005777895065548
  }
}
