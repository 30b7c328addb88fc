fn push(cycle: Int, value: Int) -> Event<Int> { Event { cycle, push: :accepted(value) } }

fn pop(cycle: Int, value: Int) -> Event<Int> { Event { cycle, pop: :returned(value) } }

fn reset(cycle: Int) -> Event<Int> { Event { cycle, reset: true } }

// Fills a queue of two with some values, the last in cycle 0, and returns what's wrong with the
// event that follows.
fn fault_after(held: [Int], event: Event<Int>) -> Fault<Int>? {
  pushes = List.filled_by(held.size, at => push(at + 1 - held.size, held[at]))
  :failed(mismatch) = replay(2, pushes + [event]) else return none
  mismatch.fault
}

// --- Verdicts ---

test "a good trace reports its peak, and the cycle that first reached it" {
  events = [push(1, 7), push(2, 8), pop(5, 7), push(6, 9), pop(7, 8)]
  expect replay(4, events) == :passed(Summary { events: 5, peak: 2, peak_cycle: 2, remaining: 1 })
}

test "an empty trace passes" {
  expect replay<Int>(4, []) == :passed(Summary { events: 0, peak: 0, peak_cycle: none })
}

test "only the first mismatch is reported, with what the model held before it" {
  events = [push(1, 7), push(2, 8), pop(5, 8), pop(6, 7), pop(7, 0)]
  expect replay(4, events)
    == :failed(Mismatch { index: 2, cycle: 5, fault: :wrong_value(8), contents: [7, 8] })
}

test "of several faults in one event, the cycle comes first, then the flags, the pop and the push" {
  var event = Event { ..pop(-1, 8), push: :accepted(9), empty: true, full: false, count: 0 }
  expect fault_after([7, 8], event) == :earlier_than(0)
  event.cycle = 0
  expect fault_after([7, 8], event) == :repeated_cycle
  event.cycle = 1
  expect fault_after([7, 8], event) == :wrong_empty(true)
  event.empty = none
  expect fault_after([7, 8], event) == :wrong_full(false)
  event.full = none
  expect fault_after([7, 8], event) == :wrong_count(0)
  event.count = none
  expect fault_after([7, 8], event) == :wrong_value(8)
}

// A capture with CR LF line endings leaves a CR on whichever value is last on its line.
test "a wrong text is printed so that it can be told from the oldest value" {
  events: List<Event<Text>> = [
    Event { cycle: 1, push: :accepted("beef") },
    Event { cycle: 2, pop: :returned("beef\r") },
  ]

  expect "{replay(2, events)}"
    == `FAILED: cycle 2 (event 1): a pop returned "beef\x0d", which isn't the oldest value; the model held ["beef"]`
}

test "a scoreboard gives a verdict at any point, and never forgets a mismatch" {
  var board = Scoreboard<Text>.new(2)
  board.observe(Event { cycle: 1, push: :accepted("a") })
  expect board.verdict() is :passed(Summary { remaining: 1, .. })

  board.observe(Event { cycle: 2, pop: :returned("b") })
  board.observe(Event { cycle: 3, pop: :returned("a") })
  expect board.verdict() is :failed(Mismatch { cycle: 2, .. })
}

// --- Pushes, pops and flags ---

test "a pop on an empty queue fails, flagged or not" {
  expect fault_after([], pop(1, 7)) == :unflagged_underflow(7)
  expect fault_after([], Event { cycle: 1, pop: :underflow(7) }) == :underflow
}

test "an underflow flag fails if there was a value to pop" {
  expect fault_after([7], Event { cycle: 1, pop: :underflow(7) }) == :false_underflow
}

test "a push has to be refused exactly when the queue is full" {
  refusal = Event<Int> { cycle: 1, push: :refused(9) }
  expect fault_after([7, 8], push(1, 9)) == :overflow(9)
  expect fault_after([7, 8], refusal) is none
  expect fault_after([7], refusal) == :false_refusal(9)
}

test "each flag that was captured is checked" {
  expect fault_after([], Event { cycle: 1, empty: false }) == :wrong_empty(false)
  expect fault_after([7], Event { cycle: 1, empty: true }) == :wrong_empty(true)
  expect fault_after([7], Event { cycle: 1, full: true }) == :wrong_full(true)
  expect fault_after([7, 8], Event { cycle: 1, full: false }) == :wrong_full(false)
  expect fault_after([7], Event { cycle: 1, count: -1 }) == :wrong_count(-1)
  expect fault_after([7], Event { cycle: 1, empty: false, full: false, count: 1 }) is none
}

test "a push and a pop in one event both see the queue from before it" {
  both = Event<Int> { cycle: 1, push: :accepted(7), pop: :returned(7) }
  expect fault_after([], both) == :unflagged_underflow(7)
  expect fault_after([7], both) is none
  expect fault_after([7, 8], both) == :overflow(7)
}

// --- Cycle numbers ---

test "a cycle may be any number, but can't go back" {
  expect replay(1, [push(Int.min_value(), 7), pop(Int.max_value(), 7)]) is :passed(_)
  expect replay(1, [push(5, 7), pop(3, 7)])
    == :failed(Mismatch { index: 1, cycle: 3, fault: :earlier_than(5), contents: [7] })
}

test "an edge that's logged on two lines can't hide a pop on an empty queue" {
  expect "{replay(2, [push(5, 7), pop(5, 7)], each(strict, tolerate_underflow()))}"
    == "FAILED: cycle 5 (event 1): the trace repeats this cycle; the model held [7]"
}

test "an edge that's logged on two lines can't hide a push on a full queue" {
  expect "{replay(1, [push(1, 7), pop(2, 7), push(2, 8)])}"
    == "FAILED: cycle 2 (event 2): the trace repeats this cycle; the model held []"
}

test "a repeated cycle comes before its event's other faults, which consent doesn't excuse" {
  events = [Event<Int> { cycle: 0 }, Event<Int> { cycle: 0, count: 9 }]
  expect "{replay(2, events)}"
    == "FAILED: cycle 0 (event 1): the trace repeats this cycle; the model held []"
  expect "{replay(2, events, allow_cycle_repeats())}"
    == "FAILED: cycle 0 (event 1): the count was 9; the model held []"
}

test "a push and a pop in one event aren't a repeat" {
  events = [push(1, 7), Event { ..push(2, 8), pop: :returned(7) }]
  expect "{replay(2, events, allow_cycle_repeats())}"
    == "passed: 2 events, peak occupancy 1 at cycle 1, 1 left in the queue"
}

// --- Tolerance of underflow ---

test "a flagged pop on an empty queue is counted if underflow is tolerated, and fails by default" {
  events = [push(1, 7), pop(2, 7), Event<Int> { cycle: 3, pop: :underflow(each(7, 0)) }]
  expect replay(2, events, tolerate_underflow())
    == :passed(Summary { events: 3, peak: 1, peak_cycle: 1, underflows: 1 })
  expect replay(2, events) is :failed(Mismatch { cycle: 3, fault: :underflow, .. })

  var board = Scoreboard<Int>.new(2)
  for event in events { board.observe(event) }
  expect board.verdict() == replay(2, events, strict)
}

test "a tolerated underflow doesn't take the value that's pushed with it" {
  both = Event<Int> { cycle: 1, push: :accepted(7), pop: :underflow(7) }
  expect replay(2, [both, pop(2, 7)], tolerate_underflow()) is :passed(Summary { remaining: 0, .. })
}

test "tolerance of underflow excuses nothing else" {
  mode = tolerate_underflow()
  stale = Event<Int> { cycle: 2, pop: :underflow(7) }
  expect replay(2, [pop(1, 7)], mode) is :failed(Mismatch { fault: :unflagged_underflow(7), .. })
  expect replay(2, [push(1, 7), stale], mode) is :failed(Mismatch { fault: :false_underflow, .. })
  expect replay(2, [Event { ..stale, push: :refused(8) }], mode)
    is :failed(Mismatch { fault: :false_refusal(8), .. })
}

// --- Consent to repeated cycles ---

test "with consent, events that share a cycle are replayed in order" {
  events = [push(1, 7), pop(1, 7), push(2, 8), pop(3, 8), push(3, 9)]
  expect replay(1, events, allow_cycle_repeats())
    == :passed(Summary { events: 5, peak: 1, peak_cycle: 1, remaining: 1, cycle_repeats: 2 })
}

test "with consent, an edge that's logged on two lines passes, and its repeat is counted" {
  expect "{replay(2, [push(5, 7), pop(5, 7)], allow_cycle_repeats())}"
    == "passed: 2 events, peak occupancy 1 at cycle 5, 0 left in the queue, 1 cycle repeat allowed"
  expect "{replay(1, [push(1, 7), pop(2, 7), push(2, 8)], allow_cycle_repeats())}"
    == "passed: 3 events, peak occupancy 1 at cycle 1, 1 left in the queue, 1 cycle repeat allowed"
}

test "an edge that's split in two has its flags on the first event" {
  mode = allow_cycle_repeats()
  filled = [push(1, 7), Event { ..pop(2, 7), full: true }]
  expect replay(1, filled[..] + [push(2, 8)], mode)
    is :passed(Summary { peak: 1, remaining: 1, .. })
  expect replay(1, filled[..] + [Event { ..push(2, 8), full: true }], mode)
    is :failed(Mismatch { index: 2, fault: :wrong_full(true), .. })
}

test "a value that falls through an empty queue counts toward the peak" {
  expect replay(1, [Event { ..push(1, 7), empty: true }, pop(1, 7)], allow_cycle_repeats())
    == :passed(Summary { events: 2, peak: 1, peak_cycle: 1, cycle_repeats: 1 })
}

test "with consent, a cycle still can't go back" {
  events = [5, 5, 4].map(cycle => Event<Int> { cycle })
  expect "{replay(2, events, allow_cycle_repeats())}"
    == "FAILED: cycle 4 (event 2): the trace goes back from cycle 5; the model held []"
}

test "a trace that needs both opt-outs passes only with both" {
  events = [Event<Int> { cycle: 3, pop: :underflow(0) }, push(3, 7), push(3, 8), pop(4, 7)]
  tolerance = tolerate_underflow()
  consent = allow_cycle_repeats()
  expect "{replay(2, events, each(tolerance.plus(consent), consent.plus(tolerance)))}"
    == "passed: 4 events, peak occupancy 2 at cycle 3, 1 left in the queue, 1 underflow tolerated, 2 cycle repeats allowed"
  expect "{replay(2, events, each(consent, consent.plus(consent), strict.plus(consent)))}"
    == "FAILED: cycle 3 (event 0): an empty queue was popped; the model held []"
  expect "{replay(2, events, each(tolerance, tolerance.plus(tolerance), tolerance.plus(strict)))}"
    == "FAILED: cycle 3 (event 1): the trace repeats this cycle; the model held []"
}

// --- Resets ---

test "a reset throws away what the queue held, and a pass gives the total" {
  events = [push(1, 7), reset(2), push(3, 8), reset(4)]
  expect "{replay(2, events)}"
    == "passed: 4 events, peak occupancy 1 at cycle 1, 0 left in the queue, 2 values dropped by reset"
  expect replay(2, events) is :passed(Summary { dropped: 2, .. })
  expect "{replay(2, events[..] + [pop(5, 8)])}"
    == "FAILED: cycle 5 (event 4): an empty queue returned 8 with no underflow flag; the model held []"
}

test "a trace of nothing but resets passes" {
  expect "{replay(each(0, 2), [reset(1), reset(2)])}"
    == "passed: 2 events, peak occupancy 0, 0 left in the queue"
}

test "a reset's push, pop and flags are ignored" (noise: Event<Int>) {
  events = [push(1, 7), Event { ..noise, cycle: 2, reset: true }]
  expect replay(each(1, 2), events, each(strict, tolerate_underflow()))
    == :passed(Summary { events: 2, peak: 1, peak_cycle: 1, dropped: 1 })
}

test "a cycle can't go back at a reset, or after one" {
  expect replay(2, [push(5, 7), reset(0)])
    == :failed(Mismatch { index: 1, cycle: 0, fault: :earlier_than(5), contents: [7] })
  expect replay(2, [push(4, 7), reset(5), push(0, 8)])
    == :failed(Mismatch { index: 2, cycle: 0, fault: :earlier_than(5), contents: [] })
}

test "a reset shares its cycle only with consent, and doesn't clear the counts" {
  events = [Event { ..push(1, 7), pop: :underflow(0) }, reset(1), push(1, 8)]
  expect replay(2, events, tolerate_underflow())
    is :failed(Mismatch { index: 1, fault: :repeated_cycle, .. })
  expect "{replay(2, events, tolerate_underflow().plus(allow_cycle_repeats()))}"
    == "passed: 3 events, peak occupancy 1 at cycle 1, 1 left in the queue, 1 underflow tolerated, 2 cycle repeats allowed, 1 value dropped by reset"
}

test "a reset doesn't take back a mismatch" {
  expect replay(2, [pop(1, 7), reset(2), push(3, 8)]) is :failed(Mismatch { index: 0, .. })
}
