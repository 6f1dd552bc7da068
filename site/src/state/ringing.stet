// Plucks strings, and keeps track of the ones that can still be seen to quiver.
import ../audio/speaker { Speaker }
import ../audio/synth { Pluck }
import ../rules/peg { board_width }
import ../rules/strings { BandString, struck }

// `strength` dies away from 1 at most, and `fraction` is how far along the string it was plucked.
pub data Wave { strength: F64, fraction: F64, seconds: F64 = 0.0 }

// These are kept by the ids of their strings.
pub var waves = Map<Int, Wave>()

pub fn loudness_of(string: BandString) -> F64 { @waves.get(string.id)?.strength else 0.0 }

pub fn pluck(string: BandString, strength: F64 = 0.7, fraction: F64 = 0.35) {
  @waves[string.id] = Wave { strength, fraction }
  pan = 0.2 + 0.6 * string.span.line.point_at(0.5).x / board_width
  Speaker.send(:pluck(Pluck { id: string.id, hertz: string.hertz, strength, fraction, pan }))
}

// Retunes whatever is ringing, and sounds each string that the change has struck.
pub fn follow(before: [BandString], after: [BandString], twang: F64) {
  frequencies = Map.of(after, string => (string.id, string.hertz))
  @waves.retain((id, _) => frequencies.has(id))
  Speaker.send(:retune(frequencies))

  if twang == 0.0 { return }
  for string in struck(before, after) { pluck(string, strength: twang) }
}

pub fn damp() { follow([], [], 0.0) }

// A dragged peg's strings sound softly at each new note, so that the player can tune by ear.
pub fn creak(before: [BandString], after: [BandString], peg_id: Int) {
  for string in after {
    earlier = before.first_where(it => it.id == string.id) else continue
    has_just_sounded = @waves.get(string.id) is some(wave) and wave.seconds < 0.15
    if string.ends_at(peg_id)
        and string.note.number != earlier.note.number
        and not has_just_sounded {
      pluck(string, strength: 0.22)
    }
  }
}

task fade {
  run while not @waves.is_empty()

  var last_frame = await Window.next_frame()
  loop {
    now = await Window.next_frame()
    seconds = (now - last_frame) / 1000.0
    last_frame = now
    for _, edit wave in @waves {
      wave.seconds += seconds
      wave.strength *= (-2.2 * seconds).exp()
    }

    @waves.retain((_, wave) => wave.strength > 0.02)
  }
}
