const rate = 16_000

fn plucked(hertz: F64, id: Int = 1) -> Command {
  :pluck(Pluck { id, hertz, strength: 1.0, fraction: 0.5, pan: 0.5 })
}

// The left channel of the next second.
fn listen(edit synth: Synth) -> List<F64> {
  var heard = List<F64>()
  while heard.size < rate {
    var block = List.filled(256, F32(0.0))
    synth.fill(edit block)
    for i in 0..256 by 2 { heard.push(F64(block[i])) }
  }

  heard
}

fn cycles(samples: [F64]) -> Int {
  List.filled_by(samples.size - 1, i => samples[i] < 0.0 <= samples[i + 1]).count(rises => rises)
}

fn peak(samples: [F64]) -> F64 { samples.map(sample => sample.abs()).max() else 0.0 }

test "a span sounds at its frequency, and follows it when it's retuned" {
  var synth = Synth(F64(rate))
  synth.obey(plucked(220.0))
  expect (cycles(listen(edit synth)) - 220).abs() <= 1

  // The glide takes about a forty-fifth of a second, which costs one cycle.
  synth.obey(:retune(Map.of([1], id => (id, 265.0))))
  expect (cycles(listen(edit synth)) - 264).abs() <= 1
}

test "a note is loud at first, and fades to nothing" {
  var synth = Synth(F64(rate))
  synth.obey(plucked(220.0))
  expect peak(listen(edit synth)) > 0.2
  for _ in 0..5 { _ = listen(edit synth) }
  expect peak(listen(edit synth)) == 0.0 and synth.voices.is_empty()
}

test "a span that has gone stops within a fifth of a second" {
  var synth = Synth(F64(rate))
  synth.obey(plucked(220.0))
  synth.obey(:retune(Map.of([2], id => (id, 220.0))))
  expect peak(listen(edit synth)[rate / 5..]) == 0.0
}

test "a hundred plucks at once don't clip" {
  var synth = Synth(F64(rate))
  for id in 0..100 { synth.obey(plucked(100.0 + F64(id), id: id)) }
  expect synth.voices.size == 32
  expect 0.5 < peak(listen(edit synth)) <= 1.0
}

test "a note that's too high to play is silent, and not a lower one" {
  var synth = Synth(F64(rate))
  synth.obey(plucked(15_000.0))
  expect peak(listen(edit synth)) == 0.0
}

fn samples_in_ten_cycles(pluck: Pluck) -> Int {
  var synth = Synth(F64(rate)), count = 1
  synth.obey(:pluck(pluck))
  heard = listen(edit synth)
  while cycles(heard[..count]) < 10 { count += 1 }
  count
}

test "a longer span that's plucked hard doesn't sound higher than a shorter one" {
  longer = Pluck { id: 1, hertz: 220.0, strength: 1.0, fraction: 0.5, pan: 0.5 }
  shorter = Pluck { ..longer, hertz: 221.0, strength: 0.35 }
  expect samples_in_ten_cycles(shorter) < samples_in_ten_cycles(longer)
}

type Period = Int where 10 <= it <= 200
type Percent = Int where 0 <= it <= 100

test "however a span is plucked, it keeps to its own frequency from the first cycle" (
  period: Period,
  force: Percent,
  place: Percent,
) {
  var synth = Synth(F64(rate))
  (strength, fraction) = (0.2 + 0.008 * F64(force), F64(place) / 100.0)
  synth.obey(:pluck(Pluck { id: 1, hertz: F64(rate) / F64(period), strength, fraction, pan: 0.5 }))
  heard = listen(edit synth)

  // Each cycle is above zero a quarter of the way through, below it at three, and ends on it.
  for end in period - 1..rate / 4 by period {
    expect heard[end - 3 * period / 4] > 0.0 and heard[end - period / 4] < 0.0
    expect heard[end].abs() < 1e-5
  }
}
