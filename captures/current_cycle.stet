// Remembers what the lines of one cycle need to know of each other.

import ./cells { Cells }
import ./row { Row }

// The cycle of the latest event line, which is none before the first.
pub type CurrentCycle {
  pub readonly number: Int? = none,
  // Whether a good pop has come since the number last changed.
  pub readonly has_good_pop: Bool = false,
}

pub fn CurrentCycle.new() -> CurrentCycle { CurrentCycle {} }

// Reads the next event line, and moves to its cycle.
pub fn CurrentCycle.read(edit self, cells: Cells, latency: Int) -> Row {
  // A line that repeats the cycle is the rest of a split edge, whose flags have been shown already.
  is_repeat = @number == cells.cycle
  if not is_repeat { self = CurrentCycle { number: cells.cycle } }

  // A late value is found by its cycle, so only one pop in a cycle can have one.
  row = Row.read(cells, is_repeat, is_value_taken: @has_good_pop and latency > 0)

  // Only a good pop needs a value, and none has its value yet when it's read, even at latency 0.
  if row.awaits_value { @has_good_pop = true }
  row
}
