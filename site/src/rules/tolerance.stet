// How near its note a span has to get, for the pads and for Tune up alike.

// Tuning stops once no span is more cents out than this.
pub const exact_cents = 2

// It settles for this in a tangle, where spans share so many pegs that they can't all be exact.
pub const passable_cents = 30

// An attempt is given up after this many steps without getting any closer.
pub const patience = 40
