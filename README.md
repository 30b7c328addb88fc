# fifoscore
Replays the push and pop trace of a bounded queue against a plain model of it. It checks that each pop returned the oldest value, that the occupancy flags matched, and that pushes were refused exactly when the queue was full. It reports the first mismatch with its cycle and the model's contents, or else a summary of peak occupancy.

Add it to your project with `stet add PATH/TO/fifoscore hw/fifoscore`. It needs no grants.

## Replay a trace
```stet
import hw/fifoscore { Event, replay }

fn main() -> u8 {
  events: List<Event<u8>> = [
    Event { cycle: 10, push: :accepted(7), empty: true },
    Event { cycle: 11, push: :accepted(8), count: 1 },
    Event { cycle: 12, push: :refused(9), full: true },
    Event { cycle: 15, pop: :returned(8) },
  ]

  verdict = replay(2, events)
  Console.print("{verdict}")
  if verdict is :passed(_) { 0 } else { 1 }
}
```

```
FAILED: cycle 15 (event 3): a pop returned 8, which isn't the oldest value; the model held [7, 8]
```

| Call | What it does |
|-|-|
| `replay(capacity, events)` | Returns `:passed(summary)` or `:failed(mismatch)`. traces/verdict.stet describes their fields. |
| `Scoreboard<T>.new(capacity)`, `observe(event)`, `verdict()` | The same, one event at a time. It keeps the queue's contents, and not the trace. |
| `Model<T>.new(capacity)`, `drive(push: value, pop: true)` | Runs a correct queue for one cycle, and returns the event. It holds back a pop while it's empty. |
| `check_capture(capacity, text)` | Checks the text that a testbench printed (see Captures). |
| `CaptureChecker.new(capacity)`, `add_line(line)`, `answer()` | The same, one line at a time. |

demo/main.stet uses the first three. Build it with `stet build demo/main.stet -o tmp/demo`.

## Traces
An `Event<T>` is one clock edge. T is the type of the queue's values: an integer, or for a wide bus a Text, a `data` record or an array such as `[u64; 8]`. Optionals, and lists and arrays of u8, are checked too. Stet doesn't print those bare, so to print their verdicts, put them in a record such as `data Packet { bytes: List<u8> }`. Only `cycle` is required.

| Field | What was captured |
|-|-|
| `cycle` | The edge's number. Idle cycles can be left out, but a number that goes back is a mismatch, and so is one that repeats without your consent (below). |
| `reset` | `true` if the queue was reset at this edge. The fields below are then ignored. |
| `push` | `:accepted(value)` or `:refused(value)` |
| `pop` | `:returned(value)`, or `:underflow(value)` if the design flagged the value as stale |
| `empty`, `full`, `count` | The occupancy flags just **before** the edge. One that's left out isn't checked. |

The queue starts empty. A push and a pop in one event both see the queue from before the edge.

**A reset,** such as `Event { cycle: 20, reset: true }`, throws away what the queue held. It counts as an event, and the peak and the other counts cover the whole trace. `summary.dropped` is how many values resets threw away, and if there were any, a pass ends with `, 2 values dropped by reset`. Cycle numbers have to keep rising through a reset, so use a count that your reset doesn't clear.

**If your monitor logs pushes and pops on separate lines, join each edge's lines into one event.** Otherwise the replay fails with "the trace repeats this cycle". Don't consent to repeated cycles just to get past that: a pop that comes first would then hide a push on a full queue, and a push that comes first would hide a pop on an empty one.

## Captures
A capture is the text that a testbench prints, with the queue's signals just before each edge. This program checks one on standard input:

```stet
import io
import hw/fifoscore { CaptureChecker }

// A failure that left main would exit with 1, which here means a mismatch.
fn main() -> u8 fails nothing {
  var checker = CaptureChecker.new(capacity: 2, latency: 1)
  io.each_stdin_line(line => checker.add_line(line)) catch error {
    Log.line("{error}")
    return 2
  }

  answer = checker.answer()
  Console.print("{answer}")
  match answer {
    :passed(_) => 0
    :failed(_, _) => 1
    :unreadable(_, _) => 2
  }
}
```

```
# run 7
cycle, push, push_data, pop, pop_data
    1,    1,        07,   0,       xx
    2,    0,        xx,   1,       xx
    3,    0,        xx,   0,       06
```

For that capture, it prints:

```
FAILED: line 4, cycle 2 (event 1): a pop returned 0x6, which isn't the oldest value; the model held [0x7]
```

If it can't read its input, it prints the error and no answer, and exits with 2.

If you have the whole text, call `check_capture(capacity, text)`. Both calls take text or bytes, and optionally a `mode` (see Opt-outs) and then a `latency`. `add_line` takes a whole line, with or without its LF or CRLF. You can ask for `answer()` at any point, which gives that of the text so far and changes nothing.

**Form.** Lines end in LF or CRLF, though the last needn't, and all are numbered from 1. Blank lines and lines that begin with `#` are skipped. Commas separate cells, and spaces around a cell are ignored. The first other line names the columns, in any order, and each later one is an event.

**If the first column's name begins with `_`, its cells mustn't begin with `#`.** A later line that begins with `#` and has as many cells as there are columns could then be a comment or an event, so it's unreadable. Every other line that begins with `#` is skipped. To write any note that you like, put `cycle` first.

| Column | Holds | Read when |
|-|-|-|
| `cycle`, required | decimal | always |
| `reset` | 0 or 1 | always |
| `push`, required | 0 or 1 | always |
| `refused` | 0 or 1 | `push` is 1 |
| `push_data`, required | hex | `push` is 1 |
| `pop`, required | 0 or 1 | always |
| `underflow` | 0 or 1 | `pop` is 1 |
| `pop_data`, required | hex | `pop` is 1 and `underflow` isn't |
| `empty`, `full` | 0 or 1 | always, unless it's left blank (below) |
| `count` | decimal | always, unless it's left blank (below) |

A line whose `reset` is 1 is a reset. It needs a good `cycle` and the right number of cells, but none of the columns below `reset` is read for it, so they may be `x`.

On a line whose cycle is that of the event just before it, an `empty`, `full` or `count` cell may be blank, and then isn't checked. Blank means nothing, or only spaces. On any other line that reads its flags, a blank one is unreadable. A repeated cycle still fails without your consent (see Opt-outs).

An absent `reset`, `refused` or `underflow` means 0, and an absent `empty`, `full` or `count` isn't checked. Columns whose names begin with `_` are ignored, and a cell that isn't read may hold anything but a `#` that begins its line. Decimal is digits alone, up to 2^63 - 1. Hex is 0-9 and a-f in either case, unprefixed, of any width. A value is a `Hex`, which compares as a number and prints as `0xab` or `0x0`. `Hex.parse(digits)` makes one.

**Read latency** is 0 by default. With a latency of N above 0, a pop's `pop_data` comes from the first later line whose cycle is exactly N greater. All else comes from the pop's own line, which any problem with that value names. The value is missing if the capture first ends, passes that cycle, or has a line with a bad `cycle` or the wrong number of cells, or one that could be a comment or an event. So print that cycle's line even if it's idle. A reset doesn't cancel a pop that came before it, whose value is still needed even if it's due on a reset's line or after one.

**With a latency above 0, a cycle can have only one good pop,** in every mode, since a capture can't say which late value is whose. A good pop is unreadable if another has come since the cycle number last changed, even with a reset between them. A flagged underflow isn't a good pop.

**Answers.** Lines are judged in order, each read before it's checked, and the first problem is the answer. `answer.line()` gives the line that it names, if any.

| Answer | Prints as |
|-|-|
| `:passed(summary)` | a replay's pass |
| `:failed(line, mismatch)` | a replay's failure, with `line 5, ` before its cycle |
| `:unreadable(line, problem)` | `UNREADABLE: line 5: ` and one of the problems below |

- `unknown column "ful"` or `repeated column "pop"`, for the leftmost such name, or else `missing column "pop"`, for the first in the table's order
- `this line could be a comment or an event` or `expected 5 cells, found 3`, or else `pop_data is "xx"`, for the first bad cell in the table's order
- `the pop's value is missing` or `a second pop in one cycle has no value of its own`, which take the place of `pop_data` in that order
- `the capture has no events`, which has no line. So a simulation that died before its first event doesn't pass, though one that died later can.
- `the capture never leaves reset`, which has no line either, if every event is a reset and there's no other problem

**Memory.** A checker keeps the queue's contents, and not the text. While a pop waits for its value, it also keeps the events since that pop. There are about N of those with a latency of N, unless you've consented to repeated cycles, when it's as many as those N cycles have.

## Opt-outs
A replay is strict by default, so any pop on an empty queue fails, and so does a repeated cycle. Each rule has its own opt-out, which you pass as the `mode` of `replay`, `Scoreboard.new`, `check_capture` or `CaptureChecker.new`.

| Mode | When to use it | What it counts in the summary |
|-|-|-|
| `fifoscore.tolerate_underflow()` | The design flags a pop on an empty queue, and returns a stale value. That value is ignored. | `underflows`: flagged pops on an empty queue |
| `fifoscore.allow_cycle_repeats()` | The design is meant to take a push while it's full and popping, or to let a value fall through while it's empty. | `cycle_repeats`: events with the cycle of the event before them |

For both, pass `fifoscore.tolerate_underflow().plus(fifoscore.allow_cycle_repeats())`.

`allow_cycle_repeats()` is your consent to split an edge in two. Events that share a cycle are then replayed in order, and each sees what the one before it left. For a push while full, give the pop and then the push. For a value that falls through, give the push first, and that value then counts toward the peak. Either way, put the edge's flags on the first event alone. In a capture, leave them blank on the second line, where any that isn't blank is checked against the queue after the first. Split only the edges where the design is meant to do that, and keep the rest joined. A cycle that goes back still fails.

Each function is the only way to get its opt-out, and neither gives the other. A sign-off suite forbids either or both in its package.stet, and a program that uses a forbidden one then doesn't build:

    limits
      nobody may use hw/fifoscore.tolerate_underflow
      nobody may use hw/fifoscore.allow_cycle_repeats

**Limits don't cover `test` blocks or .tests files.** If your suite is written as Stet tests, have it also expect `summary.underflows == 0` and `summary.cycle_repeats == 0`. Such a pass is a pass in strict mode, whichever mode was used.

## What's proved
**Traces.** These are proved for every capacity and trace, and in every mode unless one is named. A reset has no push, pop or flags to check, whatever its other fields hold.
- Any trace produced by driving a new model passes, when it's replayed with that model's capacity.
- A pop that returns, as good, anything other than the oldest remaining value fails the replay. So no trace passes whose pops skip, repeat, invent or reorder a value, other than by skipping those that a reset dropped.
- After a reset, only values pushed since that reset can be popped as good.
- In a pass, each accepted value was popped, is still in the queue or is counted as dropped. With no resets, none is dropped.
- The model's occupancy never exceeds its capacity or goes below zero, and nor does that of a trace that passes.
- A pop on an empty queue fails, unless it's flagged as an underflow and the mode tolerates that. A flagged pop on a queue that isn't empty always fails.
- Without consent to repeated cycles, no trace passes in which two events have the same cycle number. Nor does one in which a pop returns a value as good though the queue was empty before that cycle, or a push is accepted though it was full.
- `tolerate_underflow()` and `allow_cycle_repeats()` each give their own opt-out and not the other, and `plus` gives just those of its two modes. `replay` and `Scoreboard.new` have neither if they're given no mode.
- A trace that passes with no underflows and no cycle repeats would pass in strict mode too.
- A replay passes exactly when every event's cycle, flags, pop and push are right, as promises/trace_rules.stet defines that without the model.
- A mismatch is the first wrong event, with its cycle and the values that were then waiting. It names a fault that the event really has, with the value that the trace showed. If there are several, it's the first in the order that NOTES.md gives.
- A summary's peak, the cycle that first reached it, and its counts of events, remaining values, dropped values, underflows and cycle repeats are exact.
- The three rules just above also hold for a `Scoreboard`'s verdict on the events so far, whenever it's asked. No call changes its capacity or its mode, or takes back a mismatch.
- `replay`, `observe` and `drive` don't panic, except to report too many events (below).

**Captures.** These are proved for every capture's text, and every capacity, mode and latency. promises/capture_rules.stet defines what a text means.
- A capture passes only if it has an event that isn't a reset, and every event line was understood.
- In a pass, no line after the header was skipped that has a cell for each column, unless a cell that begins with `#` is in a column that isn't ignored.
- In a pass, every good pop's value was read as hex, from the first line, counting its own, whose cycle is the pop's plus the latency. It's the oldest value that was waiting at that pop, of those pushed since the last reset. No two pops had their values from the same line.
- In a pass, the first event of each cycle, unless it's a reset, had the right value in every flag column.
- Values are compared as numbers, at any width.
- A readable capture gets the verdict that `replay` gives its events in the same mode, with a mismatch's line added. One that would pass with nothing but resets is unreadable instead.
- Any other answer is the first problem, with its line, and the capture really has that problem.
- A `CaptureChecker` that's given whole lines has the answer of `check_capture` on the text so far, whenever it's asked. Asking changes nothing.
- With no mode given there's no opt-out, and with no latency it's 0.
- `check_capture`, `add_line` and `answer` don't panic, except to report too many events or lines (below).

**Where the proofs stop.** The rules for traces are proved one type of value at a time, here for Int, u8, u64, Text, `[u64; 8]`, `[u8; 16]`, `List<u8>` and one `data` record that holds an array. Other types run the same code. To prove it for yours, put a claim on a function of your own that calls the package, as test/importer.sh does. `stet prove` then proves the package's claims that yours relies on. The proofs assume that Stet's standard library keeps its claims, and that memory doesn't run out.

**What a pass doesn't show**
- That every value came out. A design can lose or corrupt a value that's never popped, and still pass. So drain the queue before the trace ends, and check that the summary's `remaining` is 0. A value that a reset drops is never checked either, so see that `dropped` is what you expect.
- That the trace is whole, or was captured faithfully. A capture that's cut short is judged on the lines that it has, and a line that begins with `#` is skipped, unless it could be an event with an ignored first column. So check that the simulation finished, and that `events` is what you expect.
- That the design spent long out of reset. One event that isn't a reset is enough for a capture, even an idle one.

**Only tested:** reading standard input in the program above, the printed text, `answer.line()`, the names and order of a capture's columns, that an importer can forbid each opt-out, that a program can be released whichever calls it makes (tried with 18 types of value), and that traces of 100 million cycles and captures of ten million lines go through.

**Checked at run time:** a capacity or a latency mustn't be negative, which is checked where your code passes it. A trace may have at most 2^63 - 1 events, and a capture that many lines, which would take 292 years at a billion a second. Those two limits are the calls of `panic` that `stet add` reports. That they don't come sooner isn't proved, and is only tested to the sizes above. Because of them, a release refuses these calls under a `must not panic` of your own, so write `must only panic explicitly` there. The package has no unproved guards.
