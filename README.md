# fifoscore
fifoscore tells a hardware verification engineer whether a simulated queue (a FIFO) behaved. You give it the pushes and pops that your simulation recorded, and it replays them against a plain model of a queue with the same capacity.

It checks that each pop returned the oldest value, that the occupancy flags matched, and that pushes were refused exactly when the queue was full. If something went wrong, it reports the first mismatch, with its cycle and what the model held. Otherwise it reports how full the queue got.

It's a Stet package, which you call from a small program of your own. It needs no access to files or the network.

## Check a capture
A *capture* is the text that your testbench prints. It has a line that names the columns, and then a line for each clock edge, with the queue's signals just before that edge.

Start in an empty folder, next to this package's folder, `fifoscore`. These commands create a program there and add the package to it:

```sh
stet new . tool empty
stet add ../fifoscore hw/fifoscore
```

Replace `src/main.stet` with the program below, which checks a capture on standard input. It's for a queue that holds two values, and shows a popped value one cycle after the pop. Change `capacity` and `latency` to suit your design. If yours shows the value in the pop's own cycle, its latency is 0.

```stet
import io
import hw/fifoscore { CaptureChecker }

// A failure that left main would exit with 1, which here means a mismatch.
fn main() -> u8 fails nothing {
  var checker = CaptureChecker.new(capacity: 2, latency: 1)
  io.each_stdin_line(line => checker.add_line(line)) catch error {
    Log.line("{error}")
    return 2
  }

  answer = checker.answer()
  Console.print("{answer}")
  match answer {
    :passed(_) => 0
    :failed(_, _) => 1
    :unreadable(_, _) => 2
  }
}
```

Save this capture as `capture.txt`. In it, the design takes 07 in cycle 1 and is popped in cycle 2, but the value that comes out in cycle 3 is 06.

```
# run 7
cycle, push, push_data, pop, pop_data
    1,    1,        07,   0,       xx
    2,    0,        xx,   1,       xx
    3,    0,        xx,   0,       06
```

Build the program, and give it the capture:

```sh
stet build
tmp/main < capture.txt
```

It finds the wrong value, and names the line of the pop:

```
FAILED: line 4, cycle 2 (event 1): a pop returned 0x6, which isn't the oldest value; the model held [0x7]
```

Change the 06 to 07 and run it again, and the capture passes:

```
passed: 3 events, peak occupancy 1 at cycle 1, 0 left in the queue
```

The program exits with 0 for a pass, 1 for a mismatch, and 2 for a capture that it can't understand. If it can't read its input at all, it prints the error and no answer, and exits with 2. Before you sign off on a pass, read [Limits](#limits).

## Replay a trace
If your events are already in a Stet program, you don't need any text. A *trace* is a list of events, one for each clock edge, and `replay` checks it against a queue of the capacity that you give.

```stet
import hw/fifoscore { Event, replay }

fn main() -> u8 {
  events: List<Event<u8>> = [
    Event { cycle: 10, push: :accepted(7), empty: true },
    Event { cycle: 11, push: :accepted(8), count: 1 },
    Event { cycle: 12, push: :refused(9), full: true },
    Event { cycle: 15, pop: :returned(8) },
  ]

  verdict = replay(2, events)
  Console.print("{verdict}")
  if verdict is :passed(_) { 0 } else { 1 }
}
```

That program prints:

```
FAILED: cycle 15 (event 3): a pop returned 8, which isn't the oldest value; the model held [7, 8]
```

## The calls
| Call | What it does |
|-|-|
| `check_capture(capacity, text)` | Checks the whole text of a capture, and returns its answer. |
| `CaptureChecker.new(capacity)`, `add_line(line)`, `answer()` | Does the same a line at a time. |
| `replay(capacity, events)` | Checks a whole trace, and returns `:passed(summary)` or `:failed(mismatch)`. traces/verdict.stet describes their fields. |
| `Scoreboard<T>.new(capacity)`, `observe(event)`, `verdict()` | Does the same an event at a time. |
| `Model<T>.new(capacity)`, `drive(push: value, pop: true)` | Runs a correct queue for one cycle, and returns the event. It holds back a pop while it's empty. |

`check_capture`, `CaptureChecker.new`, `replay` and `Scoreboard.new` can also take a `mode` (see [Opt-outs](#opt-outs)), and the first two can take a `latency` after that.

A capture may be given as text or as bytes. `add_line` takes a whole line, with or without its LF or CRLF. You can ask for `answer()` at any point. It gives the answer for the text so far, and changes nothing.

demo/main.stet uses `replay`, a `Scoreboard` and a `Model`. To build it, run `stet build demo/main.stet -o tmp/demo` in this package's folder.

## What's proved, and what's only tested
Stet's prover has shown that the checks below are right for every input, and not just for the ones that a test tried. In short, a trace passes exactly when a correct queue could have produced it, a readable capture gets the verdict of its trace, and a failure names the first thing that really went wrong.

### Proved of traces
These hold for every capacity and trace, and in every mode unless one is named. A reset has no push, pop or flags to check, whatever its other fields hold.

What passes:
- A replay passes exactly when every event's cycle, flags, pop and push are right. promises/trace_rules.stet defines that without using the model.
- Any trace produced by driving a new model passes, when it's replayed with that model's capacity.
- A pop that returns, as good, anything other than the oldest remaining value fails the replay. So no trace passes whose pops skip, repeat, invent or reorder a value, other than by skipping those that a reset dropped.
- After a reset, only values pushed since that reset can be popped as good.
- In a pass, each accepted value was popped, is still in the queue or is counted as dropped. Only a reset drops any.
- The model's occupancy never exceeds its capacity or goes below zero, and nor does that of a trace that passes.

What the opt-outs allow:
- A pop on an empty queue fails, unless it's flagged as an underflow and the mode tolerates that. A flagged pop on a queue that isn't empty always fails.
- Without consent to repeated cycles, no trace passes in which two events have the same cycle number. Nor does one in which a pop returns a value as good though the queue was empty before that cycle, or a push is accepted though it was full.
- `tolerate_underflow()` and `allow_cycle_repeats()` each give their own opt-out and not the other, and `plus` gives just those of its two modes. `replay` and `Scoreboard.new` have neither if they're given no mode.
- A trace that passes with no underflows and no cycle repeats would pass in strict mode too.

What's reported:
- A mismatch is the first wrong event, with its cycle and the values that were then waiting. It names a fault that the event really has, with the value that the trace showed. If there are several, it's the first in the order that NOTES.md gives.
- A summary's peak, the cycle that first reached it, and its counts of events, remaining values, dropped values, underflows and cycle repeats are exact.
- Whenever a `Scoreboard` is asked, it passes exactly when the events so far are right, and its mismatch or summary is as exact as a replay's. No call changes its capacity or its mode, or takes back a mismatch.
- `replay`, `observe` and `drive` don't panic, except to report too many events.

### Proved of captures
These hold for every capture's text, and every capacity, mode and latency. promises/capture_rules.stet defines what a text means.

What passes:
- A capture passes only if it has an event that isn't a reset, and every event line was understood.
- In a pass, no line after the header was skipped that has a cell for each column, unless a cell that begins with `#` is in a column that isn't ignored.
- In a pass, every good pop's value was read as hex, from the first line, counting its own, whose cycle is the pop's plus the latency. It's the oldest value that was waiting at that pop, of those pushed since the last reset. No two pops had their values from the same line.
- In a pass, the first event of each cycle, unless it's a reset, had the right value in every flag column.
- Values are compared as numbers, at any width.
- With no mode given there's no opt-out, and with no latency given it's 0.

What's reported:
- A readable capture gets the verdict that `replay` gives its events in the same mode, with a mismatch's line added. One that would pass with nothing but resets is unreadable instead.
- Any other answer is the first problem, with its line, and the capture really has that problem.
- A `CaptureChecker` that's given whole lines has the answer of `check_capture` on the text so far, whenever it's asked. Asking changes nothing.
- `check_capture`, `add_line` and `answer` don't panic, except to report too many events or lines.

### Where the proofs stop
The rules for traces are proved for one type of value at a time. Here they're proved for Int, u8, u64, Text, `[u64; 8]`, `[u8; 16]`, `List<u8>` and one `data` record that holds an array. Other types run the same code. To prove it for yours, put a claim on a function of your own that calls the package, as test/importer.sh does. `stet prove` then proves the package's claims that yours relies on.

The package has no unproved guards. Its proofs assume that Stet's standard library keeps its claims, and that memory and the stack don't run out.

### Only tested
- The two examples above run as they're shown, including the first one's reading of standard input.
- Verdicts and answers print as this page says, and `answer.line()` gives the right line.
- A capture's columns have the names and the order that this page gives.
- An importer can forbid each opt-out, and has no other way to get one.
- A program can be released whichever calls it makes. That was tried with 18 types of value.
- Traces of 100 million cycles and captures of ten million lines go through. The panics for too many events or lines aren't proved to wait for their limit, though tests try these sizes and the limit itself.

## Rules for traces
An `Event<T>` is one clock edge. T is the type of the queue's values. It may be an integer, or for a wide bus a Text, a `data` record, a list or an array such as `[u64; 8]`. Optionals are checked too. Only an event's `cycle` is required.

| Field | What was captured |
|-|-|
| `cycle` | The edge's number |
| `reset` | `true` if the queue was reset at this edge, in which case the fields below are ignored |
| `push` | `:accepted(value)` or `:refused(value)` |
| `pop` | `:returned(value)`, or `:underflow(value)` if the design flagged the value as stale |
| `empty`, `full`, `count` | The occupancy flags just **before** the edge |

The queue starts empty. A push and a pop in one event both see the queue from before the edge. A flag that's left out isn't checked.

### Cycle numbers
You can leave out idle cycles. A number that goes back is a mismatch, and so is one that repeats without your consent.

**If your monitor logs pushes and pops on separate lines, join each edge's lines into one event.** Otherwise the replay fails with "the trace repeats this cycle". Don't consent to repeated cycles just to get past that. A pop that comes first would then hide a push on a full queue, and a push that comes first would hide a pop on an empty one.

### Resets
A reset, such as `Event { cycle: 20, reset: true }`, throws away what the queue held. It counts as an event, and the peak and the other counts cover the whole trace. `summary.dropped` is how many values resets threw away. If there were any, a pass ends with words such as `, 2 values dropped by reset`.

Cycle numbers have to keep rising through a reset, so use a count that your reset doesn't clear.

## Rules for captures
A capture is read as a trace, so the rules above hold for it too.

### Lines
Lines end in LF or CRLF, though the last needn't, and all of them are numbered from 1. Blank lines and lines that begin with `#` are skipped. The first other line is the header, which names the columns in any order, and each later one is an event. Commas separate cells, and spaces around a cell are ignored.

There's one exception for `#`. If the first column is an ignored one, a later line that begins with `#` and has a cell for each column could be a comment or an event, so it's unreadable. If the first column isn't ignored, a `#` that begins a line always makes it a comment. To write any note that you like in an ignored column, put `cycle` first.

### Columns
| Column | Holds | Read when |
|-|-|-|
| `cycle`, required | decimal | always |
| `reset` | 0 or 1 | always |
| `push`, required | 0 or 1 | always |
| `refused` | 0 or 1 | `push` is 1 |
| `push_data`, required | hex | `push` is 1 |
| `pop`, required | 0 or 1 | always |
| `underflow` | 0 or 1 | `pop` is 1 |
| `pop_data`, required | hex | `pop` is 1 and `underflow` isn't |
| `empty`, `full` | 0 or 1 | always, unless it's left blank on a repeated cycle |
| `count` | decimal | always, unless it's left blank on a repeated cycle |

A column whose name begins with `_` is ignored. If there's no `reset`, `refused` or `underflow` column, that signal is 0. If there's no `empty`, `full` or `count` column, that flag isn't checked. A cell that isn't read may hold anything but a `#` that begins its line.

A decimal is digits alone. Hex is 0-9 and a-f in either case, with no prefix, and may have any width. In a program, such a value is a `Hex`, which compares as a number and prints as `0xab` or `0x0`. `Hex.parse(digits)` makes one.

A line whose `reset` is 1 is a reset. It needs a good `cycle` and the right number of cells. None of the columns below `reset` in the table is read for it, so they may be `x`.

On a line whose cycle is that of the event just before it, an `empty`, `full` or `count` cell may be blank, and then isn't checked. Blank means nothing, or only spaces. On any other line that reads its flags, a blank one is unreadable. A repeated cycle still fails without your consent.

### Read latency
The latency is 0 by default, which means that a pop's value is on its own line. With a latency of N above 0, a pop's `pop_data` comes from the first later line whose cycle is exactly N greater. So print that cycle's line even if it's idle. All else comes from the pop's own line, and a problem with the value names that line too.

The value is missing if the capture ends or passes that cycle first. It's also missing if a line comes first that has a bad `cycle` or the wrong number of cells, or that could be a comment or an event.

A reset doesn't cancel a pop that came before it. That pop's value is still needed, even if it's due on a reset's line or after one.

With a latency above 0, a cycle can have only one good pop, in every mode, since a capture can't say which late value is whose. A good pop is unreadable if another has come since the cycle number last changed, even with a reset between them. A flagged underflow isn't a good pop.

### Answers
Lines are judged in order, and each is read before it's checked. The first problem is the answer, and `answer.line()` gives the line that it names, if any.

| Answer | Prints as |
|-|-|
| `:passed(summary)` | a replay's pass |
| `:failed(line, mismatch)` | a replay's failure, with `line 5, ` before its cycle |
| `:unreadable(line, problem)` | `UNREADABLE: line 5: ` and one of the problems below |

A bad header gives `unknown column "ful"` or `repeated column "pop"`, for the leftmost such name. If it has neither, it gives `missing column "pop"`, for the first required column in the table that it lacks.

A bad event line gives `this line could be a comment or an event` or `expected 5 cells, found 3`. If it has neither problem, it gives one such as `pop_data is "xx"`, for the first bad cell in the table's order. Two more problems take the place of `pop_data` in that order: `the pop's value is missing` and `a second pop in one cycle has no value of its own`.

Two problems name no line. `the capture has no events` keeps a simulation that died before its first event from passing. `the capture never leaves reset` is the answer if every event is a reset and there's no other problem.

## Opt-outs
A check is strict by default, so any pop on an empty queue fails, and so does a repeated cycle. Each of those two rules has its own opt-out, which you pass as the `mode`.

| Mode | When to use it | What it counts in the summary |
|-|-|-|
| `fifoscore.tolerate_underflow()` | The design flags a pop on an empty queue, and returns a stale value. That value is ignored. | `underflows`: flagged pops on an empty queue |
| `fifoscore.allow_cycle_repeats()` | The design is meant to take a push while it's full and popping, or to let a value fall through while it's empty. | `cycle_repeats`: events with the cycle of the event before them |

For both, pass `fifoscore.tolerate_underflow().plus(fifoscore.allow_cycle_repeats())`.

### Splitting an edge
`allow_cycle_repeats()` is your consent to split an edge in two. Events that share a cycle are then replayed in order, and each sees what the one before it left. A cycle that goes back still fails.

For a push while full, give the pop and then the push. For a value that falls through, give the push first, and that value then counts toward the peak. Split only the edges where the design is meant to do that, and keep the rest joined.

Put the edge's flags on the first event alone. In a capture, leave them blank on the second line, where any that isn't blank is checked against the queue after the first.

### Forbidding an opt-out
Each function is the only way to get its opt-out, and neither gives the other. A sign-off suite forbids either or both in its package.stet, and a program that uses a forbidden one then doesn't build:

```
limits
  nobody may use hw/fifoscore.tolerate_underflow
  nobody may use hw/fifoscore.allow_cycle_repeats
```

## Limits
### What a pass doesn't show
- **That every value came out.** A design can lose or corrupt a value that's never popped, and still pass. So drain the queue before the trace ends, and check that the summary's `remaining` is 0. A value that a reset drops is never checked either, so see that `dropped` is what you expect.
- **That the trace is whole, or was captured faithfully.** A capture that's cut short is judged on the lines that it has, and an event line that begins with `#` can be skipped as a comment. So check that the simulation finished, and that `events` is what you expect.
- **That the design spent long out of reset.** One event that isn't a reset is enough for a capture, even an idle one.

### Time and memory
- A scoreboard or a checker keeps the queue's contents, and not the trace or the text.
- While a pop waits for its value, a checker also keeps the events since that pop. With a latency of N there are about N of those. If you've consented to repeated cycles, there are as many as those N cycles have.
- Keeping `answer()` after every line can copy a failed queue each time. A million lines at a depth of 1,024 took about 10 seconds that way. Ask once, or stop at the failure.
- Values that are arrays of several megabytes can run out of stack. Use a list to hold them.

### Numbers
- A capacity or a latency mustn't be negative. That's checked at run time, where your code passes it.
- A capture's `cycle` and `count` may be at most 2^63 - 1.
- A trace may have at most 2^63 - 1 events, and a capture that many lines, which would take 292 years at a billion a second. Those two limits are the calls of `panic` that `stet add` reports.

### In your program
- A program that says `must not panic` builds with these calls, but can't be released, because of those two panics. Write `must only panic explicitly` instead.
- Forbidding an opt-out doesn't reach `test` blocks or .tests files. If your suite is written as Stet tests, have it also expect `summary.underflows == 0` and `summary.cycle_repeats == 0`. Such a pass is a pass in strict mode, whichever mode was used.
- Stet doesn't print a bare optional, or a bare list or array of u8. To print a verdict on such values, put them in a record such as `data Packet { bytes: List<u8> }`.

## Working on this package
Start reading at fifoscore.stet, which has every public name and begins with a map of the rest. NOTES.md has the rules that must always hold. To check a change, run `stet prove --thorough` and then `stet test --thorough --scripts`.
