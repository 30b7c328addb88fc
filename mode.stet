// The opt-outs that a check of a trace or a capture may have.

import ./promises/trace_rules { Design }

// Importers can't build one, or reach the constants below. So each opt-out has one marked function
// in fifoscore.stet as its only source, and to forbid that function is to forbid the opt-out.
pub type Mode { pub readonly tolerates_underflow: Bool, pub readonly allows_cycle_repeats: Bool }

pub const strict: Mode = Mode { tolerates_underflow: false, allows_cycle_repeats: false }

// Only those marked functions may use these.
internal const with_underflow: Mode = Mode { ..strict, tolerates_underflow: true }
internal const with_cycle_repeats: Mode = Mode { ..strict, allows_cycle_repeats: true }

// Returns a mode with the opt-outs of both. It adds none of its own, so it needn't be marked.
pub fn Mode.plus(self, other: Mode) -> Mode {
  claim result.tolerates_underflow == (@tolerates_underflow or other.tolerates_underflow)
  claim result.allows_cycle_repeats == (@allows_cycle_repeats or other.allows_cycle_repeats)

  Mode {
    tolerates_underflow: @tolerates_underflow or other.tolerates_underflow,
    allows_cycle_repeats: @allows_cycle_repeats or other.allows_cycle_repeats,
  }
}

internal spec fn Mode.design(self, capacity: Int) -> Design {
  Design { capacity, may_underflow: @tolerates_underflow, may_repeat_cycle: @allows_cycle_repeats }
}
