// Replays the push and pop trace of a bounded queue against a plain model of it.
//
// This file has every name that an importer can use, and mode.stet has the opt-outs' type.
// - traces/ checks a list of events. Start at scoreboard.stet.
// - captures/ reads a simulator's text as events, and checks those. Start at capture.stet.
// - promises/ is only for proofs. It defines the right answers, and says what follows from them.
//
// A module's lemmas are in the file of the same name in the proofs/ folder beside it.

pub module

must be proved
must only panic explicitly

import ./captures/answer
import ./captures/backlog
import ./captures/capture
import ./captures/columns
import ./captures/hex
import ./mode
import ./promises/capture_rules { is_right_answer }
import ./promises/trace_rules { is_correct, is_right_verdict }
import ./traces/model
import ./traces/scoreboard
import ./traces/trace
import ./traces/verdict

pub type Event<T> = trace.Event<T>
pub type Push<T> = trace.Push<T>
pub type Pop<T> = trace.Pop<T>
pub type Model<T: Key + Copy + Owned> = model.Model<T>
pub type Mode = mode.Mode
pub type Scoreboard<T: Key + Copy + Owned> = scoreboard.Scoreboard<T>
pub type Verdict<T> = verdict.Verdict<T>
pub type Summary = verdict.Summary
pub type Mismatch<T> = verdict.Mismatch<T>
pub type Fault<T> = verdict.Fault<T>
pub type CaptureChecker = capture.CaptureChecker
pub type Latency = backlog.Latency
pub type Answer = answer.Answer
pub type Problem = answer.Problem
pub type Column = columns.Column
pub type Hex = hex.Hex

// The mode with no opt-outs, which is the default.
pub const strict: Mode = mode.strict

// The mode for a design that flags a pop on an empty queue, and returns a stale value. Such a pop
// is counted, and takes nothing from the model. Everything else is checked as in strict mode.
pub restricted fn tolerate_underflow() -> Mode {
  weakens "A trace can pass although it pops an empty queue and gets a stale value."
  claim result.tolerates_underflow and not result.allows_cycle_repeats

  mode.with_underflow
}

// The mode for a design that takes a push while it's full and popping, or lets a value fall through
// while it's empty. Events that share a cycle are replayed in order, and the repeats are counted.
pub restricted fn allow_cycle_repeats() -> Mode {
  weakens "A trace can pass although a repeated cycle hides an underflow or an overflow."
  claim result.allows_cycle_repeats and not result.tolerates_underflow

  mode.with_cycle_repeats
}

// Checks a whole trace of a queue that starts empty.
pub fn replay<T: Key + Copy + Owned>(
  capacity: Size,
  events: [Event<T>],
  mode: Mode = strict,
) -> Verdict<T> {
  spec design = mode.design(capacity)

  claim (result is :passed(_)) == is_correct(design, events)
  claim is_right_verdict(result, design, events)
  claim never panics except [model.out_of_cycles]

  var board = Scoreboard<T>.new(capacity, mode)
  for event in events { board.observe(event) }
  board.verdict()
}

// Checks the whole text of a simulator's capture, whose form README.md gives.
pub fn check_capture(
  capacity: Size,
  text: [u8],
  mode: Mode = strict,
  latency: Latency = 0,
) -> Answer {
  claim any events: ProofOnly<List<Event<Hex>>> {
    is_right_answer(result, mode.design(capacity), latency, text.line_list(), events)
  }

  claim never panics except [model.out_of_cycles, capture.out_of_lines]
  claim terminates

  var checker = CaptureChecker.new(capacity, mode, latency)
  checker.add_line(text)
  checker.answer()
}
