// A double click changes the pegs only if neither of its taps plucked, since otherwise the player
// is only playing. Its event can't tell, as it doesn't say where its first press was, or that it
// was on a label or made by a finger.

var presses_since_pluck = 0

pub live were_both_silent = @presses_since_pluck >= 2

pub fn count_press() { @presses_since_pluck += 1 }

// Only a gesture's pluck counts, and not the song's or a key's.
pub fn count_pluck() { @presses_since_pluck = 0 }
