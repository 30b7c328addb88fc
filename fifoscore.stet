// Replays the push and pop trace of a bounded queue against a plain model of it.

pub module

must be proved
must only panic explicitly

import ./faults { find_fault }
import ./model
import ./rules { Design, is_correct, leaves, may_follow, occupancy, peaks_at }
import ./trace
import ./verdict

pub type Event<T> = trace.Event<T>
pub type Push<T> = trace.Push<T>
pub type Pop<T> = trace.Pop<T>
pub type Model<T: Key + Copy + Owned> = model.Model<T>
pub type Verdict<T> = verdict.Verdict<T>
pub type Summary = verdict.Summary
pub type Mismatch<T> = verdict.Mismatch<T>
pub type Fault<T> = verdict.Fault<T>

// Whether a replay tolerates underflow pops. Importers can't build one, so `tolerate_underflow` is
// the only source of tolerance, and to forbid that function is to forbid the mode.
pub type Mode { pub readonly tolerates_underflow: Bool }

pub const strict: Mode = Mode { tolerates_underflow: false }

// The mode for a design that flags a pop on an empty queue, and returns a stale value. Such a pop
// is counted, and takes nothing from the model. Everything else is checked as in strict mode.
pub restricted fn tolerate_underflow() -> Mode {
  weakens "A trace can pass although it pops an empty queue and gets a stale value."

  Mode { tolerates_underflow: true }
}

// Checks a whole trace of a queue that starts empty.
pub fn replay<T: Key + Copy + Owned>(
  capacity: Size,
  events: [Event<T>],
  mode: Mode = strict,
) -> Verdict<T> {
  spec design = Design { capacity, may_underflow: mode.tolerates_underflow }

  claim (result is :passed(_)) == is_correct(design, events)
  claim if result is :passed(summary) { summarizes(summary, events) and summary.peak <= capacity }
  claim if result is :failed(mismatch) { is_first_mismatch(mismatch, design, events) }

  var board = Scoreboard<T>.new(capacity, mode)
  for at, event in events {
    invariant board.mode == mode and board.queue.capacity == capacity
    invariant board.summary.peak <= capacity
    invariant if board.mismatch is some(mismatch) {
      is_first_mismatch(mismatch, design, events)
    } else {
      is_correct(design, events[..at]) and board.is_after(events[..at])
    }

    board.observe(event)
  }

  board.verdict()
}

// A replay that's given one event at a time, for a trace that's too long to keep in memory.
pub type Scoreboard<T: Key + Copy + Owned> {
  mode: Mode,
  queue: Model<T>,
  last_cycle: Int? = none,
  summary: Summary = Summary {},
  mismatch: Mismatch<T>? = none,
}

pub fn Scoreboard.new(capacity: Size, mode: Mode = strict) -> Scoreboard<T> {
  Scoreboard { mode, queue: Model<T>.new(capacity) }
}

// Checks the next event. After a mismatch the model no longer says what the design holds, so later
// events are ignored.
pub fn Scoreboard.observe(edit self, event: Event<T>) {
  if @mismatch is not none { return }
  if @fault_in(event) is some(fault) {
    index = @summary.events
    @mismatch = Mismatch { index, cycle: event.cycle, fault, contents: @queue.contents() }
  } else {
    @advance(event)
  }
}

// Returns the verdict on the events so far. More can be observed afterward.
pub fn Scoreboard.verdict(self) -> Verdict<T> {
  if @mismatch is some(mismatch) { :failed(mismatch) } else { :passed(@summary) }
}

fn Scoreboard.fault_in(self, event: Event<T>) -> Fault<T>? {
  // A trace that's out of order could hide a pop that really came before its push.
  if @last_cycle is some(last) and event.cycle < last { return :earlier_than(last) }
  find_fault(@queue, event, @mode.tolerates_underflow)
}

// Has the model do what a faultless event did.
fn Scoreboard.advance(edit self, event: Event<T>) {
  push: T? = if event.push is some(:accepted(value)) { value } else { none }
  _ = @queue.drive(push, pop: event.pop is some(:returned(_)))
  @last_cycle = event.cycle

  @summary.events += 1
  if event.pop is some(:underflow(_)) { @summary.underflows += 1 }
  @summary.remaining = @queue.occupancy()
  if @summary.remaining > @summary.peak {
    @summary.peak = @summary.remaining
    @summary.peak_cycle = event.cycle
  }
}

spec fn summarizes<T: Copy>(summary: Summary, events: [Event<T>]) -> Bool {
  summary.events == events.size
    and summary.remaining == occupancy(events)
    and summary.underflows == events.count(event => event.pop is some(:underflow(_)))
    and peaks_at(events, summary.peak)
}

spec fn is_first_mismatch<T: Copy>(
  mismatch: Mismatch<T>,
  design: Design,
  events: [Event<T>],
) -> Bool {
  at = mismatch.index
  0 <= at < events.size
    and mismatch.cycle == events[at].cycle
    and is_correct(design, events[..at])
    and not may_follow(design, events[..at], events[at])
    and leaves(events[..at], mismatch.contents)
}

// Whether the scoreboard is as these events, all of them correct, should have left it.
spec fn Scoreboard.is_after(self, events: [Event<T>]) -> Bool {
  leaves(events, @queue.contents())
    and summarizes(@summary, events)
    and @last_cycle == events.last()?.cycle
}
