// The notes of the piano, numbered in semitones as MIDI does, so that middle C is 60.
import ./spelling { Spelling }

const concert_a = 69.0
const concert_hertz = 440.0

// A frequency as a note number, with a fraction if it falls between two notes.
pub fn height_of(hertz: F64) -> F64 { concert_a + 12.0 * (hertz / concert_hertz).log2() }

pub fn hertz_of(number: Int) -> F64 { concert_hertz * ((F64(number) - concert_a) / 12.0).exp2() }

// `cents` is how sharp the sound is, in hundredths of a semitone.
pub data Note { number: Int, cents: Int }

pub fn Note.nearest(hertz: F64) -> Note {
  height = height_of(hertz)
  cents = (height - height.round()) * 100.0
  Note { number: height.round().to_int_clamped(), cents: cents.round().to_int_clamped() }
}

pub fn Note.name(self, names: Spelling) -> Text { names.with_octave(@number) }

// Few people can hear an error of five cents.
pub fn Note.is_in_tune(self) -> Bool { @cents.abs() <= 5 }
