// What both comparisons with a plain version draw their inputs from.

import fifoscore { Mode, allow_cycle_repeats, strict, tolerate_underflow }

// There are few values and little room, so that values repeat and the queue often fills.
pub type Small = Int where 0 <= it <= 3

// What a testbench asks of the queue at one edge.
pub data Stimulus { push: Small?, pop: Bool }

pub fn mode_for(may_underflow: Bool, may_repeat: Bool) -> Mode {
  tolerance = if may_underflow { tolerate_underflow() } else { strict }
  if may_repeat { tolerance.plus(allow_cycle_repeats()) } else { tolerance }
}
