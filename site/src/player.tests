// What page tests use to act as a player, and to hear what the page plays.
import ./audio/speaker { Speaker }
import ./audio/synth { Command }

pub data SilentSpeaker {}

pub SilentSpeaker is Speaker {
  fn send(self, _command: Command) {}
}

// The frequency of each pluck so far, to the nearest hertz.
pub fn heard() -> List<Int> {
  Speaker.send.calls.filter_map(call => {
    :pluck(pluck) = call.args.command else return none
    pluck.hertz.round().to_int()
  })
}
