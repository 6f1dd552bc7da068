// What page tests use to hear what the page plays.
import ../audio/speaker { Speaker }
import ../audio/synth { Command }
import ../rules/note { Note }
import ../rules/spelling { Spelling }

pub data SilentSpeaker {}

pub SilentSpeaker is Speaker {
  fn send(self, _command: Command) {}
}

// The frequency of each pluck so far.
pub fn plucks() -> List<F64> {
  Speaker.send.calls.filter_map(call => {
    :pluck(pluck) = call.args.command else return none
    some(pluck.hertz)
  })
}

// The same, to the nearest hertz.
pub fn heard() -> List<Int> { plucks().filter_map(hertz => hertz.round().to_int()) }

// The same by name, after the first few. One that's out of tune has a "?" after its name.
pub fn notes_since(start: Int) -> Text {
  plucks()[start..]
    .map(Note.nearest)
    .map(note => "{note.name(Spelling.plain())}{if note.is_in_tune() { "" } else { "?" }}")
    .join(" ")
}
