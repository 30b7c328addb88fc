# Notes

## Open questions
- **What does the model do when it's asked to pop while empty?** SPEC.md says that any trace from driving the model passes, and also that a pop on an empty queue always fails in strict mode. Both hold only if the model never makes such a pop. So it holds the pop back, as a correct consumer does, and its trace shows no pop in that cycle.
- **May a full queue accept a push in a cycle that also pops?** SPEC.md says that pushes on a full queue are refused, so no: a push and a pop in one event both see the queue as it was before the clock edge. Nor can a pop take the value that the same event pushes. A design that does either is captured as two events with the same cycle number.
- **Should two events with one cycle number need the importer's consent?** They're always allowed, in strict mode too. So a monitor that logs an edge's push and pop separately hides a push on a full queue or a pop on an empty one, depending on their order, and can overstate the peak by one. README.md warns of this. The alternative is to fail a repeated cycle unless the caller says that the design passes values through.
- **Does the tolerant mode excuse every pop on an empty queue?** SPEC.md speaks of designs that flag such a pop, so only a flagged one is excused. Its stale value isn't checked. This is the one exception to rule 2, since there's no oldest value to return.

## Rules that must always hold
1. Any trace produced by driving the model itself passes.
2. A pop that returns anything other than the oldest remaining value fails the replay.
3. The model never holds more than its capacity, or less than nothing.
4. In strict mode, a pop on an empty queue fails. Tolerance comes only from a marked function, which an importer can forbid.
5. A push that a full queue accepts fails the replay, and so does an occupancy flag that's wrong.
6. A failure names the first mismatch, with its cycle, a fault that it really has and what the model held. A pass gives the true peak occupancy, and the cycle that first reached it.
7. A `Scoreboard` gives the verdict that `replay` would give on the events so far.

## Other rules
- A capacity may be 0. That queue is both empty and full.
- If one event has several faults, the first of these is reported: its cycle number, `empty`, `full`, `count`, the pop, the push.
- An empty trace passes, and so does one that ends with values still in the queue. The summary shows both.
- A printed verdict is one line. A fault's value is written as it would be among the model's contents, so a Text has quotes and escapes.
