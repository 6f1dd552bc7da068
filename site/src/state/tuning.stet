// Has the tuner slide the pegs, to the nearest notes or to a chord of the player's key.
import widgets/toasts
import ../rules/board { Board }
import ../rules/chord { Chord }
import ../rules/scale { Degree }
import ../rules/tuner
import ./bench
import ./picking

pub var tonic = 0
pub var has_sevenths = false

pub fn set_tonic(chosen: Int) { @tonic = chosen }
pub fn set_sevenths(is_on: Bool) { @has_sevenths = is_on }

pub fn chord_on(degree: Degree) -> Chord { degree.chord_in(@tonic, @has_sevenths) }

pub fn tune_up() {
  if bench.is_held { return }
  found = tuner.tune(bench.resting, :nearest_notes)
  slide_through(found)
  if found is not none and not bench.is_in_tune {
    toasts.show("That's as close as this shape can get.")
  }
}

pub fn tune_to(degree: Degree) {
  if bench.is_held { return }
  chord = chord_on(degree)
  if bench.resting.band.contacts.size < chord.kind.steps.size {
    toasts.show(
      "{chord.symbol()} needs {chord.kind.steps.size} spans. Hook the band on another peg."
    )
    return
  }

  slide_through(tuner.retune(bench.resting, bench.home, :chord(chord.root, chord.kind)))
}

fn slide_through(take found: List<Board>?) {
  boards = found else {
    toasts.show("The pegs can't get there. Untangle the band a little, or give it more room.")
    return
  }

  bench.keep(boards, milliseconds: 260.0, is_by_tuner: true)
  if not picking.is_playing { picking.strum() }
}
