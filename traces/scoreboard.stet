// Replays a trace against the model, an event at a time.

part proofs/scoreboard

import ../mode { Mode, strict }
import ../promises/trace_rules {
  Design, is_correct, is_first_fault, is_first_mismatch, is_peak_cycle, is_right_verdict, leaves,
  may_follow, occupancy, peaks_at, summarizes,
}
import ./faults { find_fault }
import ./model { Model }
import ./trace { Event }
import ./verdict { Fault, Mismatch, Summary, Verdict }

// A replay that's given one event at a time, for a trace that's too long to keep in memory.
pub type Scoreboard<T: Key + Copy + Owned> {
  mode: Mode,
  queue: Model<T>,
  last_cycle: Int? = none,
  summary: Summary = Summary {},
  mismatch: Mismatch<T>? = none,
  // Every event that it has been given. Only proofs have this, so it takes no memory.
  pub readonly observed: ProofOnly<List<Event<T>>> = proof_only([]),
}
  // The model counts the events, so if that count can't overflow then nor can these. It has to be
  // a `where`, since an importer's release won't use a type's claims for a guard in generic code.
  where summary.underflows <= queue.cycle
    and summary.cycle_repeats <= queue.cycle
    and summary.dropped + queue.occupancy() <= queue.cycle
  claim if @mismatch is some(mismatch) {
    is_first_mismatch(mismatch, @design(), @observed)
  } else {
    is_correct(@design(), @observed)
      and summarizes(@summary, @design(), @observed)
      and leaves(@observed, @queue.contents())
      and @queue.cycle == @observed.size
      and @last_cycle == @observed.last()?.cycle
  }

  // No call changes the capacity or the mode, or takes back a mismatch.
  claim every pub method {
    @design() == (old self).design()
      and (old @mismatch is none or identical(@mismatch, old @mismatch))
  }

pub fn Scoreboard.new(capacity: Size, mode: Mode = strict) -> Scoreboard<T> {
  claim result.design() == mode.design(capacity)
  claim result.observed.size == 0

  Scoreboard { mode, queue: Model<T>.new(capacity) }
}

// Checks the next event. After a mismatch the model no longer says what the design holds, so later
// events are ignored.
pub fn Scoreboard.observe(edit self, event: Event<T>) {
  claim never panics except [model.out_of_cycles]
  claim identical(@observed, old @observed + [event])

  if @mismatch is none {
    if @fault_in(event) is some(fault) {
      index = @summary.events
      @mismatch = Mismatch { index, cycle: event.cycle, fault, contents: @queue.contents() }
    } else {
      spec held = @queue.contents()
      spec so_far = @summary
      advance(edit @queue, edit @summary, event, is_repeat: @last_cycle == event.cycle)
      @last_cycle = event.cycle

      // The type's claim can be proved without these, but only by a long search.
      proof {
        stays_correct(@design(), @observed, event)
        contents_follow(@design(), @observed, event, held, @queue.contents())
        peak_follows(@observed, event, so_far, @summary)
      }
    }
  }

  @observed = proof_only(@observed + [event])
}

// Returns the verdict on the events so far. More can be observed afterward.
pub fn Scoreboard.verdict(self) -> Verdict<T> {
  claim (result is :passed(_)) == is_correct(@design(), @observed)
  claim is_right_verdict(result, @design(), @observed)

  if @mismatch is some(mismatch) { :failed(mismatch) } else { :passed(@summary) }
}

fn Scoreboard.fault_in(self, event: Event<T>) -> Fault<T>? {
  proved require @mismatch is none

  claim (result is none) == may_follow(@design(), @observed, event)
  claim if result is some(fault) { is_first_fault(fault, @design(), @observed, event) }

  cycle_fault(self, @last_cycle, event.cycle)
    else find_fault(@queue, event, @mode.tolerates_underflow)
}

// Returns what the scoreboard would find wrong with this cycle, straight after that last one. It
// isn't a method, since importers can call a Scoreboard's public methods.
pub fn cycle_fault<T: Key + Copy + Owned>(
  board: Scoreboard<T>,
  last: Int?,
  cycle: Int,
) -> Fault<T>? {
  // A trace that's out of order could hide a pop that really came before its push.
  if last is some(before) and cycle < before { return :earlier_than(before) }

  // The second event of a cycle sees the room or the value that the first one left, which could
  // hide a push on a full queue or a pop on an empty one.
  if last == cycle and not board.mode.allows_cycle_repeats { :repeated_cycle } else { none }
}

// Has the model do what a faultless event did.
fn advance<T: Key + Copy + Owned>(
  edit queue: Model<T>,
  edit summary: Summary,
  event: Event<T>,
  is_repeat: Bool,
) {
  require summary.underflows <= queue.cycle, summary.cycle_repeats <= queue.cycle
  require summary.dropped + queue.occupancy() <= queue.cycle
  claim summary.underflows <= queue.cycle and summary.cycle_repeats <= queue.cycle
  claim summary.dropped + queue.occupancy() <= queue.cycle

  if event.reset {
    summary.dropped += queue.occupancy()
    queue.reset()
  } else {
    push: T? = if event.push is some(:accepted(value)) { value } else { none }
    _ = queue.drive(push, pop: event.pop is some(:returned(_)))
    if event.pop is some(:underflow(_)) { summary.underflows += 1 }
  }

  // The model has run one cycle for each event.
  summary.events = queue.cycle
  if is_repeat { summary.cycle_repeats += 1 }
  summary.remaining = queue.occupancy()
  if summary.remaining > summary.peak {
    summary.peak = summary.remaining
    summary.peak_cycle = event.cycle
  }
}

// What the scoreboard judges its events against.
spec fn Scoreboard.design(self) -> Design { @mode.design(@queue.capacity) }

// The same for proofs in other folders. A public method would be public to importers too.
pub spec fn design_of<T: Key + Copy + Owned>(board: Scoreboard<T>) -> Design { board.design() }
