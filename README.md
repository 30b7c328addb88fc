# fifoscore
Replays the push and pop trace of a bounded queue against a plain model of it. It checks that each pop returned the oldest value, that the occupancy flags matched, and that pushes were refused exactly when the queue was full. It reports the first mismatch with its cycle and the model's contents, or else a summary of peak occupancy.

Add it to your project with `stet add PATH/TO/fifoscore hw/fifoscore`. It needs no grants.

```stet
import hw/fifoscore { Event, replay }

fn main() -> u8 {
  events: List<Event<u8>> = [
    Event { cycle: 10, push: :accepted(7), empty: true },
    Event { cycle: 11, push: :accepted(8), count: 1 },
    Event { cycle: 12, push: :refused(9), full: true },
    Event { cycle: 15, pop: :returned(8) },
  ]

  verdict = replay(2, events)
  Console.print("{verdict}")
  if verdict is :passed(_) { 0 } else { 1 }
}
```

    FAILED: cycle 15 (event 3): a pop returned 8, which isn't the oldest value; the model held [7, 8]

| Call | What it does |
|-|-|
| `replay(capacity, events)` | Returns `:passed(summary)` or `:failed(mismatch)`. verdict.stet describes their fields. |
| `Scoreboard<T>.new(capacity)`, `observe(event)`, `verdict()` | The same, one event at a time. It keeps the queue's contents, and not the trace. |
| `Model<T>.new(capacity)`, `drive(push: value, pop: true)` | Runs a correct queue for one cycle, and returns the event. It holds back a pop while it's empty. |

demo/main.stet uses them all. Build it with `stet build demo/main.stet -o tmp/demo`.

## Traces
An `Event<T>` is one clock edge. T is the type of the queue's values: an integer, or for a wide bus a Text, a `data` record or an array such as `[u64; 8]`. Lists and arrays of u8 are checked too, but their verdicts can't be printed. Only `cycle` is required.

| Field | What was captured |
|-|-|
| `cycle` | The edge's number. Idle cycles can be left out, but a number that goes back is a mismatch. |
| `push` | `:accepted(value)` or `:refused(value)` |
| `pop` | `:returned(value)`, or `:underflow(value)` if the design flagged the value as stale |
| `empty`, `full`, `count` | The occupancy flags just **before** the edge. One that's left out isn't checked. |

The queue starts empty, so start a new replay after a reset. A push and a pop in one event both see the queue from before the edge. Events that share a cycle are replayed in order, so if your design takes a push while it's full and popping, give the pop and then the push as two events. If it lets a value fall through while it's empty, give the push first.

## Tolerating underflow
A replay is strict by default, so any pop on an empty queue fails. For a design that flags such a pop and returns a stale value, pass `fifoscore.tolerate_underflow()` as the last argument of `replay` or `Scoreboard.new`. Flagged pops on an empty queue are then counted in the summary's `underflows`, and their values are ignored.

That function is the only way to get the mode, and it's marked as an opt-out. A sign-off suite forbids it in its package.stet, and a program that uses it then doesn't build:

    limits
      nobody may use hw/fifoscore.tolerate_underflow

**Limits don't cover `test` blocks or .tests files.** If your suite is written as Stet tests, replay inside a function that says `uses nothing` and takes no `Mode`, which can't call it either.

## What's proved
These are proved for every capacity and trace of Int values, and in both modes unless one is named. The code is the same for other types of value.
- Any trace produced by driving the model passes.
- A pop that returns, as good, anything other than the oldest remaining value fails the replay.
- The model's occupancy never exceeds its capacity or goes below zero, and nor does that of a trace that passes.
- In strict mode, a pop on an empty queue fails. In the tolerant mode, it still fails if it isn't flagged, and so does a flagged pop on a queue that isn't empty.
- A replay passes exactly when every event's cycle, flags, pop and push are right, as rules.stet defines that without the model.
- A mismatch is the first wrong event, with its cycle and the values that were then waiting. A summary's peak, and its counts of events, remaining values and underflows, are exact.

The last two are also proved for u64 and Text values. The proofs reach `Scoreboard` through `replay`, which just feeds one.

Only tested: which kind of fault a mismatch names, the cycle of the peak, the printed text, that a `Scoreboard` is strict by default, and that an importer can forbid the tolerant mode. Checked at run time: that a capacity isn't negative, and that the counts of events fit in 63 bits.
