# Notes

## Open questions
None.

## Rules that must always hold
1. Any trace produced by driving the model itself passes. So the model holds back a pop while it's empty, as a correct consumer does, and its trace shows no pop in that cycle.
2. A pop that returns anything other than the oldest remaining value fails the replay.
3. The model never holds more than its capacity, or less than nothing.
4. Unless underflow is tolerated, a pop on an empty queue fails. Only a flagged one is ever tolerated, and its stale value isn't checked. That's the one exception to rule 2, since there's no oldest value to return.
5. A push that a full queue accepts fails the replay, and so does an occupancy flag that's wrong.
6. A failure names the first mismatch, with its cycle, a fault that it really has and what the model held. A pass gives the true peak occupancy, and the cycle that first reached it.
7. A `Scoreboard` gives the verdict that `replay` would give on the events so far.
8. A push and a pop in one event both see the queue from before the edge. So a full queue can't accept a push in an event that also pops, and a pop can't take the value that the same event pushes.
9. Without consent, no trace passes in which two events have the same cycle number. With it, such events are replayed in order. A cycle that goes back always fails.
10. Tolerance of underflow and consent to repeated cycles each come only from their own marked function, which an importer can forbid. Neither gives the other. `strict`, and giving no mode, mean neither.
11. A pass with no underflows and no cycle repeats would pass in strict mode too, whichever mode was used.

## Other rules
- A capacity may be 0. That queue is both empty and full.
- If one event has several faults, the first of these is reported: its cycle number (gone back or repeated), `empty`, `full`, `count`, the pop, the push.
- An empty trace passes, and so does one that ends with values still in the queue. The summary shows both.
- A cycle repeat is an event with the cycle of the event before it, so three events in one cycle are two repeats. If there are any, a printed summary ends with their count, after any underflows.
- A printed verdict is one line. A fault's value is written as it would be among the model's contents, so a Text has quotes and escapes.
