// What a correct queue's trace looks like, and what a verdict has to say about one. The claims are
// written in these terms, which are never compiled. They speak only of the trace and not of the
// model, so that a slip in one can't hide in the other.

import ../traces/trace { Event }
import ../traces/verdict { Fault, Mismatch, Summary, Verdict }

// The queue that a trace is judged against.
pub spec data Design { capacity: Int, may_underflow: Bool, may_repeat_cycle: Bool }

// Every value that the queue has accepted since its last reset, in order.
pub spec fn pushed<T: Copy>(events: [Event<T>]) -> [T] {
  claim result.size <= events.size

  last = events.last() else return []
  if last.reset { return [] }
  earlier = pushed(events[..events.size - 1])
  if last.push is some(:accepted(value)) { earlier + [value] } else { earlier }
}

// How many pops have returned a value as good since the last reset.
pub spec fn pop_count<T: Copy>(events: [Event<T>]) -> Int {
  claim result >= 0

  last = events.last() else return 0
  if last.reset { return 0 }
  pop_count(events[..events.size - 1]) + if last.pop is some(:returned(_)) { 1 } else { 0 }
}

pub spec fn occupancy<T: Copy>(events: [Event<T>]) -> Int {
  pushed(events).size - pop_count(events)
}

// How many values were waiting when a reset came, over all of the resets.
pub spec fn drop_count<T: Copy>(events: [Event<T>]) -> Int {
  last = events.last() else return 0
  before = events[..events.size - 1]
  drop_count(before) + if last.reset { occupancy(before) } else { 0 }
}

pub spec fn underflow_count<T: Copy>(events: [Event<T>]) -> Int {
  events.count(event => not event.reset and event.pop is some(:underflow(_)))
}

// How many events have the cycle of the event before them.
pub spec fn repeat_count<T: Copy>(events: [Event<T>]) -> Int {
  claim result >= 0

  last = events.last() else return 0
  before = events[..events.size - 1]
  repeat_count(before) + if before.last()?.cycle == last.cycle { 1 } else { 0 }
}

// Whether these are the values that have been pushed and not yet popped, oldest first.
pub spec fn leaves<T: Copy>(events: [Event<T>], contents: [T]) -> Bool {
  occupancy(events) >= 0 and identical(contents, pushed(events)[pop_count(events)..])
}

// Whether a correct queue could produce this event after those.
pub spec fn may_follow<T: Copy>(design: Design, before: [Event<T>], event: Event<T>) -> Bool {
  held = occupancy(before)
  is_in_order = match before.last() {
    none => true
    some(last) =>
      last.cycle < event.cycle or (last.cycle == event.cycle and design.may_repeat_cycle)
  }

  flags_match = (event.empty is none or event.empty == (held == 0))
    and (event.full is none or event.full == (held == design.capacity))
    and (event.count is none or (event.count is some(count) and count == held))

  pop_is_right = match event.pop {
    none => true
    some(:returned(value)) => held > 0 and identical(value, pushed(before)[pop_count(before)])
    some(:underflow(_)) => held == 0 and design.may_underflow
  }

  push_is_right = match event.push {
    none => true
    some(:accepted(_)) => held < design.capacity
    some(:refused(_)) => held == design.capacity
  }

  is_in_order and (event.reset or (flags_match and pop_is_right and push_is_right))
}

pub spec fn is_correct<T: Copy>(design: Design, events: [Event<T>]) -> Bool {
  every i, event in events { may_follow(design, events[..i], event) }
}

// Whether this is the highest that the occupancy has been.
pub spec fn peaks_at<T: Copy>(events: [Event<T>], peak: Int) -> Bool {
  (every n in 0..=events.size { occupancy(events[..n]) <= peak })
    and any n in 0..=events.size { occupancy(events[..n]) == peak }
}

// Whether this is the cycle of the first event to take the occupancy up to its peak. A queue that
// never held anything has no such cycle.
pub spec fn is_peak_cycle<T: Copy>(events: [Event<T>], peak: Int, peak_cycle: Int?) -> Bool {
  cycle = peak_cycle else return peak == 0
  any at, event in events {
    event.cycle == cycle
      and occupancy(events[..at + 1]) == peak
      and every n in 0..=at { occupancy(events[..n]) < peak }
  }
}

pub spec fn summarizes<T: Copy>(summary: Summary, design: Design, events: [Event<T>]) -> Bool {
  summary.events == events.size
    and summary.remaining == occupancy(events)
    and summary.underflows == underflow_count(events)
    and summary.cycle_repeats == repeat_count(events)
    and summary.dropped == drop_count(events)
    and peaks_at(events, summary.peak)
    and is_peak_cycle(events, summary.peak, summary.peak_cycle)
    and summary.peak <= design.capacity
}

// Whether the event really has this fault, with the very value or flag that the fault holds.
pub spec fn has_fault<T: Copy>(
  fault: Fault<T>,
  design: Design,
  before: [Event<T>],
  event: Event<T>,
) -> Bool {
  held = occupancy(before)
  match fault {
    :earlier_than(cycle) => before.last()?.cycle == cycle and event.cycle < cycle
    :repeated_cycle => before.last()?.cycle == event.cycle and not design.may_repeat_cycle
    _ if event.reset => false
    :wrong_empty(flag) => event.empty == flag and flag != (held == 0)
    :wrong_full(flag) => event.full == flag and flag != (held == design.capacity)
    :wrong_count(count) => event.count == count and count != held
    :wrong_value(value) => event.pop is some(:returned(got))
      and identical(got, value)
      and held > 0
      and not identical(value, pushed(before)[pop_count(before)])
    :underflow => event.pop is some(:underflow(_)) and held == 0 and not design.may_underflow
    :unflagged_underflow(value) =>
      event.pop is some(:returned(got)) and identical(got, value) and held == 0
    :false_underflow => event.pop is some(:underflow(_)) and held > 0
    :overflow(value) =>
      event.push is some(:accepted(got)) and identical(got, value) and held == design.capacity
    :false_refusal(value) =>
      event.push is some(:refused(got)) and identical(got, value) and held < design.capacity
  }
}

// Of several faults in one event, the one with the lowest rank is reported.
spec fn rank<T: Copy>(fault: Fault<T>) -> Int {
  match fault {
    :earlier_than(_) | :repeated_cycle => 0
    :wrong_empty(_) => 1
    :wrong_full(_) => 2
    :wrong_count(_) => 3
    :wrong_value(_) | :underflow | :unflagged_underflow(_) | :false_underflow => 4
    :overflow(_) | :false_refusal(_) => 5
  }
}

pub spec fn is_first_fault<T: Copy>(
  fault: Fault<T>,
  design: Design,
  before: [Event<T>],
  event: Event<T>,
) -> Bool {
  has_fault(fault, design, before, event) and every other: Fault<T> {
    if has_fault(other, design, before, event) { rank(fault) <= rank(other) }
  }
}

pub spec fn is_first_mismatch<T: Copy>(
  mismatch: Mismatch<T>,
  design: Design,
  events: [Event<T>],
) -> Bool {
  at = mismatch.index
  0 <= at < events.size
    and mismatch.cycle == events[at].cycle
    and is_correct(design, events[..at])
    and not may_follow(design, events[..at], events[at])
    and is_first_fault(mismatch.fault, design, events[..at], events[at])
    and leaves(events[..at], mismatch.contents)
}

pub spec fn is_right_verdict<T: Copy>(
  verdict: Verdict<T>,
  design: Design,
  events: [Event<T>],
) -> Bool {
  match verdict {
    :passed(summary) => is_correct(design, events) and summarizes(summary, design, events)
    :failed(mismatch) => is_first_mismatch(mismatch, design, events)
  }
}
