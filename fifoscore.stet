// Replays the push and pop trace of a bounded queue against a plain model of it.

pub module

must be proved
must only panic explicitly

import ./answer
import ./backlog
import ./capture
import ./capture_rules { is_right_answer }
import ./columns
import ./faults { find_fault }
import ./hex
import ./lemmas
import ./model
import ./rules {
  Design, is_correct, is_first_fault, is_first_mismatch, is_right_verdict, leaves, may_follow,
  summarizes,
}
import ./trace
import ./verdict

pub type Event<T> = trace.Event<T>
pub type Push<T> = trace.Push<T>
pub type Pop<T> = trace.Pop<T>
pub type Model<T: Key + Copy + Owned> = model.Model<T>
pub type Verdict<T> = verdict.Verdict<T>
pub type Summary = verdict.Summary
pub type Mismatch<T> = verdict.Mismatch<T>
pub type Fault<T> = verdict.Fault<T>
pub type CaptureChecker = capture.CaptureChecker
pub type Latency = backlog.Latency
pub type Answer = answer.Answer
pub type Problem = answer.Problem
pub type Column = columns.Column
pub type Hex = hex.Hex

// Which opt-outs a replay has. Importers can't build one, so each opt-out has one marked function
// as its only source, and to forbid that function is to forbid the opt-out.
pub type Mode { pub readonly tolerates_underflow: Bool, pub readonly allows_cycle_repeats: Bool }

pub const strict: Mode = Mode { tolerates_underflow: false, allows_cycle_repeats: false }

// The mode for a design that flags a pop on an empty queue, and returns a stale value. Such a pop
// is counted, and takes nothing from the model. Everything else is checked as in strict mode.
pub restricted fn tolerate_underflow() -> Mode {
  weakens "A trace can pass although it pops an empty queue and gets a stale value."
  claim result.tolerates_underflow and not result.allows_cycle_repeats

  Mode { ..strict, tolerates_underflow: true }
}

// The mode for a design that takes a push while it's full and popping, or lets a value fall through
// while it's empty. Events that share a cycle are replayed in order, and the repeats are counted.
pub restricted fn allow_cycle_repeats() -> Mode {
  weakens "A trace can pass although a repeated cycle hides an underflow or an overflow."
  claim result.allows_cycle_repeats and not result.tolerates_underflow

  Mode { ..strict, allows_cycle_repeats: true }
}

// Returns a mode with the opt-outs of both. It adds none of its own, so it needn't be marked.
pub fn Mode.plus(self, other: Mode) -> Mode {
  claim result.tolerates_underflow == (@tolerates_underflow or other.tolerates_underflow)
  claim result.allows_cycle_repeats == (@allows_cycle_repeats or other.allows_cycle_repeats)

  Mode {
    tolerates_underflow: @tolerates_underflow or other.tolerates_underflow,
    allows_cycle_repeats: @allows_cycle_repeats or other.allows_cycle_repeats,
  }
}

// Checks a whole trace of a queue that starts empty.
pub fn replay<T: Key + Copy + Owned>(
  capacity: Size,
  events: [Event<T>],
  mode: Mode = strict,
) -> Verdict<T> {
  spec design = mode.design(capacity)

  claim (result is :passed(_)) == is_correct(design, events)
  claim is_right_verdict(result, design, events)
  claim never panics except [model.out_of_cycles]

  var board = Scoreboard<T>.new(capacity, mode)
  for event in events { board.observe(event) }
  board.verdict()
}

// Checks the whole text of a simulator's capture, whose form README.md gives.
pub fn check_capture(
  capacity: Size,
  text: [u8],
  mode: Mode = strict,
  latency: Latency = 0,
) -> Answer {
  claim any events: ProofOnly<List<Event<Hex>>> {
    is_right_answer(result, mode.design(capacity), latency, text.line_list(), events)
  }

  claim never panics except [model.out_of_cycles, capture.out_of_lines]
  claim terminates

  var checker = CaptureChecker.new(capacity, mode, latency)
  checker.add_line(text)
  checker.answer()
}

// A replay that's given one event at a time, for a trace that's too long to keep in memory.
pub type Scoreboard<T: Key + Copy + Owned> {
  mode: Mode,
  queue: Model<T>,
  last_cycle: Int? = none,
  summary: Summary = Summary {},
  mismatch: Mismatch<T>? = none,
  // Every event that it has been given. Only proofs have this, so it takes no memory.
  pub readonly observed: ProofOnly<List<Event<T>>> = proof_only([]),
}
  // The model counts the events, so if that count can't overflow then nor can these. It has to be
  // a `where`, since an importer's release won't use a type's claims for a guard in generic code.
  where summary.underflows <= queue.cycle
    and summary.cycle_repeats <= queue.cycle
    and summary.dropped + queue.occupancy() <= queue.cycle
  claim if @mismatch is some(mismatch) {
    is_first_mismatch(mismatch, @design(), @observed)
  } else {
    is_correct(@design(), @observed)
      and summarizes(@summary, @design(), @observed)
      and leaves(@observed, @queue.contents())
      and @queue.cycle == @observed.size
      and @last_cycle == @observed.last()?.cycle
  }

  // No call changes the capacity or the mode, or takes back a mismatch.
  claim every pub method {
    @design() == (old self).design()
      and (old @mismatch is none or identical(@mismatch, old @mismatch))
  }

pub fn Scoreboard.new(capacity: Size, mode: Mode = strict) -> Scoreboard<T> {
  claim result.design() == mode.design(capacity)
  claim result.observed.size == 0

  Scoreboard { mode, queue: Model<T>.new(capacity) }
}

// Checks the next event. After a mismatch the model no longer says what the design holds, so later
// events are ignored.
pub fn Scoreboard.observe(edit self, event: Event<T>) {
  claim never panics except [model.out_of_cycles]
  claim identical(@observed, old @observed + [event])

  if @mismatch is none {
    if @fault_in(event) is some(fault) {
      index = @summary.events
      @mismatch = Mismatch { index, cycle: event.cycle, fault, contents: @queue.contents() }
    } else {
      spec held = @queue.contents()
      spec so_far = @summary
      advance(edit @queue, edit @summary, event, is_repeat: @last_cycle == event.cycle)
      @last_cycle = event.cycle

      // The type's claim can be proved without these, but only by a long search.
      proof {
        lemmas.stays_correct(@design(), @observed, event)
        lemmas.contents_follow(@design(), @observed, event, held, @queue.contents())
        lemmas.peak_follows(@observed, event, so_far, @summary)
      }
    }
  }

  @observed = proof_only(@observed + [event])
}

// Returns the verdict on the events so far. More can be observed afterward.
pub fn Scoreboard.verdict(self) -> Verdict<T> {
  claim (result is :passed(_)) == is_correct(@design(), @observed)
  claim is_right_verdict(result, @design(), @observed)

  if @mismatch is some(mismatch) { :failed(mismatch) } else { :passed(@summary) }
}

fn Scoreboard.fault_in(self, event: Event<T>) -> Fault<T>? {
  proved require @mismatch is none

  claim (result is none) == may_follow(@design(), @observed, event)
  claim if result is some(fault) { is_first_fault(fault, @design(), @observed, event) }

  // A trace that's out of order could hide a pop that really came before its push.
  if @last_cycle is some(last) and event.cycle < last { return :earlier_than(last) }

  // The second event of a cycle sees the room or the value that the first one left, which could
  // hide a push on a full queue or a pop on an empty one.
  if @last_cycle == event.cycle and not @mode.allows_cycle_repeats { return :repeated_cycle }
  find_fault(@queue, event, @mode.tolerates_underflow)
}

// Has the model do what a faultless event did.
fn advance<T: Key + Copy + Owned>(
  edit queue: Model<T>,
  edit summary: Summary,
  event: Event<T>,
  is_repeat: Bool,
) {
  require summary.underflows <= queue.cycle, summary.cycle_repeats <= queue.cycle
  require summary.dropped + queue.occupancy() <= queue.cycle
  claim summary.underflows <= queue.cycle and summary.cycle_repeats <= queue.cycle
  claim summary.dropped + queue.occupancy() <= queue.cycle

  if event.reset {
    summary.dropped += queue.occupancy()
    queue.reset()
  } else {
    push: T? = if event.push is some(:accepted(value)) { value } else { none }
    _ = queue.drive(push, pop: event.pop is some(:returned(_)))
    if event.pop is some(:underflow(_)) { summary.underflows += 1 }
  }

  // The model has run one cycle for each event.
  summary.events = queue.cycle
  if is_repeat { summary.cycle_repeats += 1 }
  summary.remaining = queue.occupancy()
  if summary.remaining > summary.peak {
    summary.peak = summary.remaining
    summary.peak_cycle = event.cycle
  }
}

// What the scoreboard judges its events against.
internal spec fn Scoreboard.design(self) -> Design { @mode.design(@queue.capacity) }

internal spec fn Mode.design(self, capacity: Int) -> Design {
  Design { capacity, may_underflow: @tolerates_underflow, may_repeat_cycle: @allows_cycle_repeats }
}
