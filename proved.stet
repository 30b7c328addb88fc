// The promises in SPEC.md, each stated of the real functions. This file is only here for its
// proofs, and the package's users can't import it.

must be proved

import ./fifoscore { Event, Mode, Model, Scoreboard, Verdict, replay }
import ./rules { Design, is_correct, is_right_verdict, leaves, occupancy, pop_count, pushed }

pub data Stimulus { push: Int?, pop: Bool }

// Any trace produced by driving the model passes.
pub fn replay_driven(capacity: Size, mode: Mode, stimuli: [Stimulus]) -> Verdict<Int> {
  claim result is :passed(summary) and summary.events == stimuli.size

  spec design = Design { capacity, may_underflow: mode.tolerates_underflow }
  var model = Model<Int>.new(capacity), events = List<Event<Int>>()
  for at, stimulus in stimuli {
    invariant model.capacity == capacity and model.cycle == at and events.size == at
    invariant if events.last() is some(last) { last.cycle < at }
    invariant is_correct(design, events) and leaves(events, model.contents())

    events.push(model.drive(stimulus.push, stimulus.pop))
  }

  replay(capacity, events, mode)
}

// The nth pop has to return the nth value that was accepted, whatever else is in the trace.
pub proof fn wrong_value_fails(
  capacity: Size,
  mode: Mode,
  events: [Event<Int>],
  at: Size,
  value: Int,
) {
  require at < events.size, events[at].pop == :returned(value)
  require pushed(events[..at]).get(pop_count(events[..at])) != value

  claim if replay(capacity, events, mode) returns verdict {
    verdict is :failed(mismatch) and mismatch.index <= at
  }
}

// Strict mode is what a caller gets by naming no mode.
pub proof fn empty_pop_fails_by_default(capacity: Size, events: [Event<Int>], at: Size) {
  require at < events.size, events[at].pop is not none, occupancy(events[..at]) == 0

  claim if replay(capacity, events) returns verdict {
    verdict is :failed(mismatch) and mismatch.index <= at
  }
}

// It's also what a scoreboard gets, so no pop that passed can have met an empty queue.
pub fn observe_by_default(capacity: Size, events: [Event<Int>]) -> Verdict<Int> {
  claim is_right_verdict(result, Design { capacity, may_underflow: false }, events)
  claim if result is :passed(summary) {
    summary.underflows == 0
      and every at, event in events { event.pop is none or occupancy(events[..at]) > 0 }
  }

  var board = Scoreboard<Int>.new(capacity)
  for event in events { board.observe(event) }
  board.verdict()
}

// Tolerance can't hide a lost value, or stale data that was passed off as good.
pub proof fn only_flagged_empty_pops_are_excused(
  capacity: Size,
  mode: Mode,
  events: [Event<Int>],
  at: Size,
) {
  require at < events.size, events[at].pop is not none

  claim if replay(capacity, events, mode) returns :passed(_) {
    (events[at].pop is some(:underflow(_))) == (occupancy(events[..at]) == 0)
  }
}

// No trace passes if at any point it has overfilled the queue, or taken out more than it put in.
pub proof fn pass_stays_in_bounds(capacity: Size, mode: Mode, events: [Event<Int>], n: Size) {
  require n <= events.size

  spec accepted = events[..n].count(event => event.push is some(:accepted(_)))
  spec returned = events[..n].count(event => event.pop is some(:returned(_)))

  claim if replay(capacity, events, mode) returns :passed(summary) {
    0 <= accepted - returned <= summary.peak <= capacity
  }

  spec design = Design { capacity, may_underflow: mode.tolerates_underflow }
  prove accepted - returned == occupancy(events[..n])
  prove if n > 0 and is_correct(design, events) { occupancy(events[..n]) >= 0 }
}

// The claims of generic code are proved for each type that it's called with.
pub fn replay_u64(capacity: Size, mode: Mode, events: [Event<u64>]) -> Verdict<u64> {
  replay(capacity, events, mode)
}

pub fn replay_text(capacity: Size, mode: Mode, events: [Event<Text>]) -> Verdict<Text> {
  replay(capacity, events, mode)
}
