// The promises about traces that README.md calls proved, each stated of the real functions. This
// file is only here for its proofs, and the package's users can't import it.

part proofs/trace_promises

import ../fifoscore { Event, Mode, Model, Scoreboard, Verdict, replay }
import ./trace_rules {
  Design, drop_count, is_correct, is_right_verdict, leaves, occupancy, pop_count, pushed,
  repeat_count,
}

pub data Stimulus<T> { push: T?, pop: Bool }

spec fn strict_design(capacity: Int) -> Design {
  Design { capacity, may_underflow: false, may_repeat_cycle: false }
}

// Whether these events come at the start or just after a reset, and none of them is one. A trace
// with no resets is one such stretch.
spec fn is_stretch<T: Copy>(events: [Event<T>], start: Int, end: Int) -> Bool {
  0 <= start <= end <= events.size
    and (start == 0 or events[start - 1].reset)
    and every at in start..end { not events[at].reset }
}

// Any trace produced by driving the model passes.
pub fn replay_driven<T: Key + Copy + Owned>(
  capacity: Size,
  mode: Mode,
  stimuli: [Stimulus<T>],
) -> Verdict<T> {
  claim result is :passed(summary) and summary.events == stimuli.size

  spec design = mode.design(capacity)
  var model = Model<T>.new(capacity), events = List<Event<T>>()
  for at, stimulus in stimuli {
    invariant model.capacity == capacity and model.cycle == at and events.size == at
    invariant if events.last() is some(last) { last.cycle < at }
    invariant is_correct(design, events) and leaves(events, model.contents())

    events.push(model.drive(stimulus.push, stimulus.pop))
  }

  replay(capacity, events, mode)
}

// Counting from the last reset, the nth pop has to return the nth value that was accepted, whatever
// else is in the trace.
pub proof fn wrong_value_fails<T: Key + Copy + Owned>(
  capacity: Size,
  mode: Mode,
  events: [Event<T>],
  at: Size,
  value: T,
) {
  require at < events.size, not events[at].reset, events[at].pop == :returned(value)
  require pushed(events[..at]).get(pop_count(events[..at])) != value

  claim if replay(capacity, events, mode) returns verdict {
    verdict is :failed(mismatch) and mismatch.index <= at
  }
}

// Strict mode is what a caller gets by naming no mode.
pub proof fn empty_pop_fails_by_default<T: Key + Copy + Owned>(
  capacity: Size,
  events: [Event<T>],
  at: Size,
) {
  require at < events.size, not events[at].reset, events[at].pop is not none
  require occupancy(events[..at]) == 0

  claim if replay(capacity, events) returns verdict {
    verdict is :failed(mismatch) and mismatch.index <= at
  }
}

// Naming no mode gives no consent to repeated cycles either.
pub proof fn replay_is_strict_by_default<T: Key + Copy + Owned>(
  capacity: Size,
  events: [Event<T>],
) {
  claim if replay(capacity, events) returns verdict {
    is_right_verdict(verdict, strict_design(capacity), events)
  }
}

// A scoreboard is strict by default too, so no pop that passed can have met an empty queue.
pub fn observe_by_default<T: Key + Copy + Owned>(capacity: Size, events: [Event<T>]) -> Verdict<T> {
  claim is_right_verdict(result, strict_design(capacity), events)
  claim if result is :passed(summary) {
    summary.underflows == 0 and summary.cycle_repeats == 0 and every at, event in events {
      event.reset or event.pop is none or occupancy(events[..at]) > 0
    }
  }

  var board = Scoreboard<T>.new(capacity)
  for event in events { board.observe(event) }
  board.verdict()
}

// Without consent, no trace passes that has two events in one cycle.
pub proof fn pass_repeats_no_cycle<T: Key + Copy + Owned>(
  capacity: Size,
  mode: Mode,
  events: [Event<T>],
  earlier: Size,
  later: Size,
) {
  require not mode.allows_cycle_repeats, earlier < later < events.size

  claim if replay(capacity, events, mode) returns :passed(_) {
    events[earlier].cycle < events[later].cycle
  }

  spec design = mode.design(capacity)
  if is_correct(design, events) { cycles_rise(design, events, earlier, later) }
}

// Nor does one pass that took a value from a queue that was empty before that cycle, or gave one to
// a queue that was full. This goes by cycle numbers, and not by the order of the events.
pub proof fn pass_hides_nothing_in_a_cycle<T: Key + Copy + Owned>(
  capacity: Size,
  mode: Mode,
  events: [Event<T>],
  start: Size,
  at: Size,
) {
  require not mode.allows_cycle_repeats, start <= at, is_stretch(events, start, at + 1)

  spec held = held_before(events[start..], events[at].cycle)

  claim if replay(capacity, events, mode) returns :passed(_) {
    (events[at].pop is not some(:returned(_)) or held > 0)
      and (events[at].push is not some(:accepted(_)) or held < capacity)
  }

  spec design = mode.design(capacity)
  if is_correct(design, events) {
    held_before_is_occupancy(design, events, start, at, events.size)
  }
}

spec fn held_before<T: Copy>(events: [Event<T>], cycle: Int) -> Int {
  events.count(event => event.cycle < cycle and event.push is some(:accepted(_)))
    - events.count(event => event.cycle < cycle and event.pop is some(:returned(_)))
}

// Tolerance can't hide a lost value, or stale data that was passed off as good.
pub proof fn only_flagged_empty_pops_are_excused<T: Key + Copy + Owned>(
  capacity: Size,
  mode: Mode,
  events: [Event<T>],
  at: Size,
) {
  require at < events.size, not events[at].reset, events[at].pop is not none

  claim if replay(capacity, events, mode) returns :passed(_) {
    (events[at].pop is some(:underflow(_))) == (occupancy(events[..at]) == 0)
  }
}

// A suite that can't forbid the opt-outs can still tell from a pass that neither was needed.
pub proof fn pass_that_excused_nothing_is_strict<T: Key + Copy + Owned>(
  capacity: Size,
  mode: Mode,
  events: [Event<T>],
) {
  claim if replay(capacity, events, mode) returns :passed(summary)
      and summary.underflows == 0
      and summary.cycle_repeats == 0 {
    is_correct(strict_design(capacity), events)
  }

  // The claim can be proved without this, but only by a long search.
  if repeat_count(events) == 0 { no_event_repeats(events) }
}

// No trace passes if at any point it has overfilled the queue, or taken out more than it put in.
pub proof fn pass_stays_in_bounds<T: Key + Copy + Owned>(
  capacity: Size,
  mode: Mode,
  events: [Event<T>],
  start: Size,
  n: Size,
) {
  require is_stretch(events, start, n)

  spec accepted = events[start..n].count(event => event.push is some(:accepted(_)))
  spec returned = events[start..n].count(event => event.pop is some(:returned(_)))

  claim if replay(capacity, events, mode) returns :passed(summary) {
    0 <= accepted - returned <= summary.peak <= capacity
  }

  spec design = mode.design(capacity)
  counts_from_reset(events, start, n)
  prove accepted - returned == occupancy(events[..n])
  prove if n > 0 and is_correct(design, events) { occupancy(events[..n]) >= 0 }
}

// No trace passes whose pops skip, repeat, invent or reorder a value between two resets. This uses
// nothing from trace_rules.stet, so it would catch a slip there.
pub proof fn pass_delivers_in_order<T: Key + Copy + Owned>(
  capacity: Size,
  mode: Mode,
  events: [Event<T>],
  start: Size,
  end: Size,
) {
  require is_stretch(events, start, end)

  spec sent = events[start..end].filter_map(event => accepted_value(event))
  spec received = events[start..end].filter_map(event => returned_value(event))

  claim if replay(capacity, events, mode) returns :passed(summary) {
    received.size <= sent.size
      and received == sent[..received.size]
      and (end < events.size or received.size + summary.remaining == sent.size)
  }

  spec design = mode.design(capacity)
  if is_correct(design, events) { correct_delivers_in_order(design, events, start, end) }
}

spec fn accepted_value<T: Copy>(event: Event<T>) -> T? {
  if event.push is some(:accepted(value)) { value } else { none }
}

spec fn returned_value<T: Copy>(event: Event<T>) -> T? {
  if event.pop is some(:returned(value)) { value } else { none }
}

// After a reset, only values pushed since that reset can be popped as good. It needn't be the last
// reset before the pop.
pub proof fn pass_pops_nothing_from_before_a_reset<T: Key + Copy + Owned>(
  capacity: Size,
  mode: Mode,
  events: [Event<T>],
  reset_at: Size,
  at: Size,
  value: T,
) {
  require reset_at < at < events.size, events[reset_at].reset
  require not events[at].reset, events[at].pop == :returned(value)

  claim if replay(capacity, events, mode) returns :passed(_) {
    any since in reset_at + 1..at {
      not events[since].reset and events[since].push == :accepted(value)
    }
  }

  pushed_since_reset(events, reset_at, at)
}

// A reset can't hide a lost value from the summary. Each value that went in was popped, is still
// there or is counted as dropped, and only a reset drops any.
pub proof fn pass_accounts_for_every_value<T: Key + Copy + Owned>(
  capacity: Size,
  mode: Mode,
  events: [Event<T>],
) {
  claim if replay(capacity, events, mode) returns :passed(summary) {
    never_popped(events) == summary.remaining + summary.dropped
      and (summary.dropped == 0 or any event in events { event.reset })
  }

  drops_add_up(events)
}

spec fn never_popped<T: Copy>(events: [Event<T>]) -> Int {
  events.count(event => not event.reset and event.push is some(:accepted(_)))
    - events.count(event => not event.reset and event.pop is some(:returned(_)))
}

// Generic code is proved for each type that it's called with. So this calls every promise above,
// and through them all of the code for traces, and proved.stet calls it with each kind of value.
pub fn keep_promises<T: Key + Copy + Owned>(run: Run<T>) {
  Run { capacity, mode, stimuli, events, start, at } = run
  _ = replay_driven(capacity, mode, stimuli)
  _ = observe_by_default(capacity, events)

  // No proof needs these steps, but without them their lemmas would be proved for Int alone.
  proof {
    replay_is_strict_by_default(capacity, events)
    pass_that_excused_nothing_is_strict(capacity, mode, events)
    pass_accounts_for_every_value(capacity, mode, events)
    if is_stretch(events, start, at) and at < events.size and not events[at].reset {
      pass_delivers_in_order(capacity, mode, events, start, at)
      pass_stays_in_bounds(capacity, mode, events, start, at)
      if not mode.allows_cycle_repeats {
        pass_hides_nothing_in_a_cycle(capacity, mode, events, start, at)
        if at > 0 { pass_repeats_no_cycle(capacity, mode, events, 0, at) }
      }

      if events[at].pop is not none {
        only_flagged_empty_pops_are_excused(capacity, mode, events, at)
        if occupancy(events[..at]) == 0 { empty_pop_fails_by_default(capacity, events, at) }
      }

      if events[at].pop is some(:returned(value)) and start > 0 {
        pass_pops_nothing_from_before_a_reset(capacity, mode, events, start - 1, at, value)
      }

      if events[at].pop is some(:returned(value))
          and pushed(events[..at]).get(pop_count(events[..at])) != value {
        wrong_value_fails(capacity, mode, events, at, value)
      }
    }
  }
}

// Any inputs for those promises.
pub data Run<T> {
  capacity: Size,
  mode: Mode,
  stimuli: List<Stimulus<T>>,
  events: List<Event<T>>,
  start: Size,
  at: Size,
}
