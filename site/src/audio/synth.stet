// Makes the sound of plucked rubber, sample by sample. A ringing span is a sum of harmonics, each
// of which is a point that spirals in toward zero, so its pitch is exact and can slide while it
// rings.
import math { pi, tau }

const harmonic_count = 14
const most_voices = 32

// A harmonic that's weaker than this can't be heard.
const silence = 0.0001

// These rates are per second. A stopped span fades quickly, but not so quickly that it clicks.
const stopped_fade_rate = 60.0
const glide_rate = 45.0

// `strength` and `fraction`, which is how far along the span it's plucked, are from 0 to 1. `pan`
// is from 0 on the left to 1 on the right.
pub data Pluck { id: Int, hertz: F64, strength: F64, fraction: F64, pan: F64 }

// `retune` lists the frequency of every span by its id. One that it leaves out has gone, and stops.
pub type Command = pluck(Pluck) | retune(Map<Int, F64>)

data Harmonic { multiple: F64, x: F64, y: F64 = 0.0 }

data Voice {
  id: Int,
  hertz: F64,
  wanted_hertz: F64,
  pan: F64,
  harmonics: List<Harmonic>,
  is_stopped: Bool = false,
}

pub type Synth { sample_rate: F64, voices: List<Voice> = [] }

pub fn Synth.new(sample_rate: F64) -> Synth { Synth { sample_rate } }

pub fn Synth.obey(edit self, command: Command) {
  match command {
    :pluck(pluck) => @start(pluck)
    :retune(frequencies) => for edit voice in @voices {
      if frequencies.get(voice.id) is some(hertz) {
        voice.wanted_hertz = hertz
      } else {
        voice.is_stopped = true
      }
    }
  }
}

fn Synth.start(edit self, pluck: Pluck) {
  for edit voice in @voices {
    if voice.id == pluck.id { voice.is_stopped = true }
  }

  if @voices.size == most_voices { _ = @voices.remove(0) }
  @voices.push(Voice {
    id: pluck.id,
    hertz: pluck.hertz,
    wanted_hertz: pluck.hertz,
    pan: pluck.pan,
    harmonics: List.filled_by(harmonic_count, i => harmonic_of(pluck, F64(i + 1))),
  })
}

// As on a real string, a pluck near the middle is round and one near an end is bright.
fn harmonic_of(pluck: Pluck, multiple: F64) -> Harmonic {
  from_end = min(pluck.fraction, 1.0 - pluck.fraction).clamp(0.12, 0.42)
  share = (multiple * pi * from_end).sin() / (pi * from_end).sin().sqrt()
  Harmonic { multiple, x: 0.3 * pluck.strength * share / multiple.pow(1.8 - 0.5 * pluck.strength) }
}

// Fills a silent block with left and right samples in turn.
pub fn Synth.fill(edit self, edit block: [F32]) {
  for edit voice in @voices { voice.add_to(edit block, @sample_rate) }
  @voices.retain(voice => not voice.harmonics.is_empty())

  // However many spans are ringing, the sum bends softly and never clips.
  for edit sample in block { sample = F32(F64(sample).tanh()) }
}

fn Voice.add_to(edit self, edit block: [F32], sample_rate: F64) {
  frames = block.size / 2
  @hertz += (@wanted_hertz - @hertz) * (1.0 - (-glide_rate * F64(frames) / sample_rate).exp())
  (left, right) = ((@pan * pi / 2.0).cos(), (@pan * pi / 2.0).sin())

  // A harmonic above half the sample rate would be heard as a false, lower note.
  hertz = @hertz
  @harmonics.retain(it => it.x.hypot(it.y) > silence and it.multiple * hertz < sample_rate / 2.0)

  for edit harmonic in @harmonics {
    fade = if @is_stopped { stopped_fade_rate } else { fade_rate(hertz, harmonic.multiple) }
    (angle, shrink) = (tau * hertz * harmonic.multiple / sample_rate, (-fade / sample_rate).exp())
    (along, across) = (shrink * angle.cos(), shrink * angle.sin())
    for frame in 0..frames {
      x = harmonic.x * along - harmonic.y * across
      harmonic.y = harmonic.x * across + harmonic.y * along
      harmonic.x = x
      block[2 * frame] += F32(harmonic.y * left)
      block[2 * frame + 1] += F32(harmonic.y * right)
    }
  }
}

// Rubber soaks up high frequencies, so a note starts bright and mellows as it dies.
fn fade_rate(hertz: F64, multiple: F64) -> F64 { 0.6 + multiple * (0.8 + hertz / 600.0) }
