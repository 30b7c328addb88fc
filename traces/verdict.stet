// What a replay reports.

pub type Verdict<T> = passed(Summary) | failed(Mismatch<T>)

pub data Summary {
  events: Int = 0,
  // The most values that the queue held, and the cycle whose push first got it there. That's none
  // if it never held any.
  peak: Size = 0,
  peak_cycle: Int? = none,
  // How many values were still in the queue when the trace ended.
  remaining: Size = 0,
  // How many underflow pops were tolerated. It's always 0 in strict mode.
  underflows: Int = 0,
  // How many events had the cycle of the event before them. It's always 0 in strict mode.
  cycle_repeats: Int = 0,
  // How many values resets threw away.
  dropped: Int = 0,
}

// The first event that the model disagrees with.
pub data Mismatch<T> {
  // The event's position in the trace, from 0. It tells apart events that share a cycle.
  index: Int,
  cycle: Int,
  fault: Fault<T>,
  // What the model held just before the event, oldest first.
  contents: List<T>,
}

// Each case holds what the trace showed. What it should have shown follows from the contents.
pub type Fault<T> =
  // The event's cycle is earlier than this one, which is that of the event before it.
  | earlier_than(Int)
  // The event has the cycle of the event before it, and the mode doesn't allow that.
  | repeated_cycle
  | wrong_empty(Bool)
  | wrong_full(Bool)
  | wrong_count(Int)
  // A pop returned this, and not the oldest value.
  | wrong_value(T)
  // A pop on an empty queue was flagged as an underflow, and the mode doesn't tolerate that.
  | underflow
  // A pop on an empty queue returned this as if it were good.
  | unflagged_underflow(T)
  // A pop was flagged as an underflow, though the queue wasn't empty.
  | false_underflow
  // A full queue accepted this.
  | overflow(T)
  // A queue with room refused this.
  | false_refusal(T)

Verdict<T: Shown> is Shown {
  fn text(self) -> Text {
    match self {
      :passed(summary) => "passed: {summary}"
      :failed(mismatch) => "FAILED: {mismatch}"
    }
  }
}

Summary is Shown {
  fn text(self) -> Text {
    var line = "{@events.with_noun("event", "events")}, peak occupancy {@peak}"
    if @peak_cycle is some(cycle) { line.add(" at cycle {cycle}") }
    line.add(", {@remaining} left in the queue")
    if @underflows > 0 {
      line.add(", {@underflows.with_noun("underflow", "underflows")} tolerated")
    }

    if @cycle_repeats > 0 {
      line.add(", {@cycle_repeats.with_noun("cycle repeat", "cycle repeats")} allowed")
    }

    if @dropped > 0 {
      line.add(", {@dropped.with_noun("value", "values")} dropped by reset")
    }

    line
  }
}

Mismatch<T: Shown> is Shown {
  fn text(self) -> Text {
    "cycle {@cycle} (event {@index}): {@fault}; the model held {@contents}"
  }
}

Fault<T: Shown> is Shown {
  fn text(self) -> Text {
    match self {
      :earlier_than(cycle) => "the trace goes back from cycle {cycle}"
      :repeated_cycle => "the trace repeats this cycle"
      :wrong_empty(flag) => "the empty flag was {flag}"
      :wrong_full(flag) => "the full flag was {flag}"
      :wrong_count(count) => "the count was {count}"
      :wrong_value(value) => "a pop returned {as_item(value)}, which isn't the oldest value"
      :underflow => "an empty queue was popped"
      :unflagged_underflow(value) =>
        "an empty queue returned {as_item(value)} with no underflow flag"
      :false_underflow => "a pop was flagged as an underflow, but the queue wasn't empty"
      :overflow(value) => "a full queue accepted {as_item(value)}"
      :false_refusal(value) => "a queue with room refused {as_item(value)}"
    }
  }
}

// Writes a value as a list writes its items, so that it can be compared with the model's contents.
// A Text gets quotes and escapes, without which a stray space or line ending would be lost in the
// message.
pub fn as_item<T: Shown>(value: T) -> Text {
  alone: [read T; 1] = [value]
  "{alone}".trim_prefix("[").trim_suffix("]")
}
