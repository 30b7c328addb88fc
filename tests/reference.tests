// Compares whole verdicts with a plain version. It's written apart from trace_rules.stet, so it can
// catch a slip that the code and its claims share.

import fifoscore {
  Event, Fault, Mismatch, Model, Scoreboard, Summary, Verdict, allow_cycle_repeats, replay,
  tolerate_underflow,
}
import ./inputs { Small, Stimulus, mode_for }

fn driven(capacity: Size, stimuli: [Stimulus]) -> List<Event<Small>> {
  var model = Model<Small>.new(capacity)
  stimuli.map(stimulus => model.drive(stimulus.push, stimulus.pop))
}

fn plain_faults(
  capacity: Size,
  may_underflow: Bool,
  held: [Small],
  event: Event<Small>,
) -> List<Fault<Small>> {
  if event.reset { return [] }

  var faults = List<Fault<Small>>()
  is_empty = held.size == 0
  is_full = held.size == capacity
  if event.empty == not is_empty { faults.push(:wrong_empty(not is_empty)) }
  if event.full == not is_full { faults.push(:wrong_full(not is_full)) }
  if event.count is some(count) and count != held.size { faults.push(:wrong_count(count)) }

  match event.pop {
    some(:returned(value)) if is_empty => faults.push(:unflagged_underflow(value))
    some(:returned(value)) if value != held[0] => faults.push(:wrong_value(value))
    some(:underflow(_)) if not is_empty => faults.push(:false_underflow)
    some(:underflow(_)) if not may_underflow => faults.push(:underflow)
    else => {}
  }

  match event.push {
    some(:accepted(value)) if is_full => faults.push(:overflow(value))
    some(:refused(value)) if not is_full => faults.push(:false_refusal(value))
    else => {}
  }

  faults
}

fn plain_replay(
  capacity: Size,
  events: [Event<Small>],
  may_underflow: Bool = false,
  may_repeat: Bool = false,
) -> Verdict<Small> {
  var held = List<Small>(), sizes = List<Size>(), dropped = List<Small>()
  for index, event in events {
    var faults = plain_faults(capacity, may_underflow, held, event)
    if index > 0 and event.cycle < events[index - 1].cycle {
      faults.insert(0, :earlier_than(events[index - 1].cycle))
    }

    if not may_repeat and events[..index].last()?.cycle == event.cycle {
      faults.insert(0, :repeated_cycle)
    }

    if faults.first() is some(fault) {
      return :failed(Mismatch { index, cycle: event.cycle, fault, contents: held })
    }

    if event.reset {
      dropped.append(replace(edit held, []))
    } else {
      if event.pop is some(:returned(_)) { _ = held.remove(0) }
      if event.push is some(:accepted(value)) { held.push(value) }
    }

    sizes.push(held.size)
  }

  peak = sizes.max() else 0
  :passed(Summary {
    events: events.size,
    peak,
    peak_cycle: if peak > 0 { sizes.find(peak).map(at => events[at].cycle) } else { none },
    remaining: held.size,
    underflows: events.count(event => not event.reset and event.pop is some(:underflow(_))),
    cycle_repeats: events.size - Set.of(events.map(event => event.cycle)).size,
    dropped: dropped.size,
  })
}

fn expect_agreement(capacity: Size, events: [Event<Small>]) {
  for may_underflow in [false, true] {
    for may_repeat in [false, true] {
      expect replay(capacity, events, mode_for(may_underflow, may_repeat))
        == plain_replay(capacity, events, may_underflow, may_repeat)
    }
  }
}

test "a driven trace passes, with the plain version's summary" (
  capacity: Small,
  stimuli: List<Stimulus>,
) {
  events = driven(capacity, stimuli)
  expect replay(capacity, events) is :passed(_)
  expect_agreement(capacity, events)
}

test "a trace with resets passes if its pieces do, and drops what they leave" (
  capacity: Small,
  pieces: List<List<Stimulus>>,
) {
  var events = List<Event<Small>>(), left_over = 0
  for stimuli in pieces {
    piece = driven(capacity, stimuli)
    :passed(alone) = replay(capacity, piece) else panic("a driven trace failed")
    left_over += alone.remaining
    for event in piece { events.push(Event { ..event, cycle: events.size }) }
    events.push(Event { cycle: events.size, reset: true })
  }

  expect replay(capacity, events) is :passed(summary) and summary.dropped == left_over
  expect_agreement(capacity, events)
}

// A wholly random trace nearly always fails at once, so this spoils one part of a good one.
test "a spoiled trace gets the plain version's verdict" (
  capacity: Small,
  stimuli: List<Stimulus>,
  noise: Event<Small>,
) {
  events = driven(capacity, stimuli)
  for at, event in events {
    for spoiled in [
      Event { ..event, cycle: noise.cycle },
      Event { ..event, cycle: event.cycle - 1 },
      Event { ..event, reset: true },
      Event { ..event, push: noise.push },
      Event { ..event, pop: noise.pop },
      Event { ..event, empty: noise.empty, full: noise.full, count: noise.count },
      Event { ..noise, reset: false },
      Event { ..noise, reset: true },
    ] {
      expect_agreement(capacity, events[..at] + [spoiled] + events[at + 1..])
    }
  }
}

// An event from the model, in a new cycle or in that of the event before it, or one of any kind
// that the model takes no part in.
type Step = drive(Stimulus) | repeat(Stimulus) | underflow(Small) | noise(Event<Small>)

test "a scoreboard gives the plain version's verdict after every event" (
  capacity: Small,
  steps: List<Step>,
) {
  var model = Model<Small>.new(capacity), events = List<Event<Small>>()
  var by_default = Scoreboard<Small>.new(capacity)
  var tolerant = Scoreboard<Small>.new(capacity, tolerate_underflow())
  var consenting = Scoreboard<Small>.new(capacity, allow_cycle_repeats())
  var with_both = Scoreboard<Small>.new(capacity, tolerate_underflow().plus(allow_cycle_repeats()))
  for step in steps {
    event: Event<Small> = match step {
      :drive(stimulus) => model.drive(stimulus.push, stimulus.pop)
      :repeat(stimulus) => Event {
        ..model.drive(stimulus.push, stimulus.pop),
        cycle: events.last()?.cycle else 0,
      }
      :underflow(stale) => Event { cycle: model.drive().cycle, pop: :underflow(stale) }
      :noise(noise) => noise
    }

    events.push(event)
    by_default.observe(event)
    tolerant.observe(event)
    consenting.observe(event)
    with_both.observe(event)
    expect by_default.verdict() == plain_replay(capacity, events)
    expect tolerant.verdict() == plain_replay(capacity, events, may_underflow: true)
    expect consenting.verdict() == plain_replay(capacity, events, may_repeat: true)
    expect with_both.verdict()
      == plain_replay(capacity, events, may_underflow: true, may_repeat: true)
  }
}
