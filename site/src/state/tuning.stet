// Slides the pegs into tune, to a chord of the player's key, or into the holes.
import ../rules/chord { Chord }
import ../rules/scale { Degree }
import ../rules/seating { seat, unseated }
import ../rules/song { Settings, Tonic }
import ../rules/spelling { Spelling }
import ../rules/strings { have_same_notes, strings_of }
import ../rules/tour { Tour }
import ../rules/tuner { Goal }
import ../rules/way { Way }
import ./bench
import ./changes
import ./notices
import ./picking
import ./spotlight
import ./stage

const out_of_reach = "The pegs can't get there. Untangle the band a little, or give it more room."
const falls_short = "That's as close as this shape can get."

const notes_changed =
  "The notes have changed, since the old ones were out of reach. Undo brings them back."

pub live tonic = bench.settings.tonic
pub var has_sevenths = false

// The first spells the pads. The second spells the band's notes, wherever they're shown.
pub live key_names = Spelling.of_key(@tonic)
pub live band_names = Spelling.of_band(stage.harmony else panic("a band has notes"), @tonic)

// This looks ahead to where moving pegs will stop, so that it doesn't flicker between two chords.
pub live is_in_tune = strings_of(
  if changes.is_held { stage.shown_board.band } else { spotlight.lit_or_own_board.band }
).all(string => string.note.is_in_tune())

pub fn set_tonic(chosen: Tonic) {
  bench.set_settings(Settings { ..bench.settings, tonic: chosen })
}

pub fn set_sevenths(is_on: Bool) { @has_sevenths = is_on }

pub fn chord_of_pad(degree: Degree) -> Chord { degree.chord_in(@tonic, @has_sevenths) }

pub fn tune_up() {
  if not changes.begin() { return }
  var toured = bench.tour_so_far
  way = toured.tune_up() else return notices.say(out_of_reach)
  is_kept = have_same_notes(bench.own_board.band, toured.board().band)
  slide_and_strum(way, toured)

  // A second message would replace the first, so there's just one.
  if not is_kept {
    notices.say(if @is_in_tune { notes_changed } else { "{notes_changed} {falls_short}" })
  } else if not @is_in_tune {
    notices.say(falls_short)
  }
}

pub fn press_pad(degree: Degree) {
  if not changes.begin() { return }
  chord = chord_of_pad(degree)
  var toured = bench.tour_so_far
  way = toured.tune_to_chord(Goal(chord.root, chord.kind)) else return notices.say(why_not(chord))
  slide_and_strum(way, toured)
  if not @is_in_tune { notices.say(falls_short) }
}

// Spans that the tuner has joined would split again, so they aren't what's missing.
fn why_not(chord: Chord) -> Text {
  needed = chord.kind.steps.size
  if [bench.own_board, bench.tour_so_far.home].any(board => board.band.contacts.size >= needed) {
    return out_of_reach
  }

  "{chord.symbol(@key_names)} needs {needed} spans. Hook the band on another peg."
}

// The pads take this for a change by hand, so it starts a new tour.
pub fn seat_pegs() {
  if not changes.begin() { return }
  slide_and_strum(seat(bench.own_board), none)

  left = unseated(bench.own_board).map(id => "{id}")
  last = left.last() else return
  notices.say(
    if left.size == 1 {
      "Peg {last} can't get to a hole. Give it more room, or slacken the band."
    } else {
      "Pegs {left[..left.size - 1].join(", ")} and {last} can't get to holes. Give them more room, or slacken the band."
    }
  )
}

fn slide_and_strum(take way: Way, take toured: Tour?) {
  changes.keep(way, milliseconds: 260.0, toured: toured)
  if not picking.is_playing { picking.strum() }
}
