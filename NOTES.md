# Notes

## Rules that must always hold
1. Any trace produced by driving the model itself passes. So the model holds back a pop while it's empty, as a correct consumer does, and its trace shows no pop in that cycle.
2. A pop that returns anything other than the oldest remaining value fails the replay, and so does any pop on an empty queue. The one exception is a flagged pop on an empty queue when underflow is tolerated, whose stale value isn't checked.
3. The model never holds more than its capacity, or less than nothing.
4. A push that a full queue accepts fails the replay, and so does an occupancy flag that's wrong.
5. A push and a pop in one event both see the queue from before the edge. So a full queue can't accept a push in an event that also pops, and a pop can't take the value that the same event pushes.
6. A reset empties the queue, so only values pushed since then can be popped as good. It has no push, pop or flags for rules 2 and 4 to check, whatever its other cells or fields hold.
7. Without consent, no trace passes in which two events have the same cycle number. With it, such events are replayed in order. A cycle that goes back always fails. A reset is an event like any other in this.
8. Tolerance of underflow and consent to repeated cycles each come only from their own marked function, which an importer can forbid. Neither gives the other. `strict`, and giving no mode, mean neither.
9. A pass with no underflows and no cycle repeats would pass in strict mode too, whichever mode was used.
10. A failure names the first mismatch, with its cycle, a fault that it really has and what the model held. A pass gives the true peak occupancy of the whole trace, the cycle that first reached it, and how many values resets threw away.
11. Given an event or a line at a time, a `Scoreboard` or a `CaptureChecker` answers at any point as `replay` or `check_capture` would for all that has come so far. Asking changes nothing.
12. A readable capture gets the verdict that `replay` would give its events, in the same mode. Its values are compared as numbers, whatever their width.
13. A capture's lines are judged in order, each read before it's checked, and the first problem is the answer. That holds when a pop's value comes after a later line's problem, too.
14. A capture passes only if all of these are so:
    - It has an event that isn't a reset.
    - Every event line was understood, and none was skipped because of what an ignored column holds.
    - Each good pop was checked against a value of its own, read from a line that gave no other pop its value.
    - The first event of each cycle, unless it's a reset, had every flag column checked.
15. The package never keeps a program that builds with it from being released, whichever calls and type of value it uses. The one exception is a program that says `must not panic`, since the calls panic after 2^63 - 1 events or lines.

## Other rules
- A capacity may be 0. That queue is both empty and full.
- If one event has several faults, the first of these is reported: its cycle number (gone back or repeated), `empty`, `full`, `count`, the pop, the push.
- An empty trace passes, and so does one that has only resets.
- A printed summary ends with its counts of underflows, cycle repeats and values dropped by reset, in that order, and leaves out any that's 0.
- A printed verdict or answer is one line. A fault's value is written as it would be among the model's contents, so a Text has quotes and escapes. A problem quotes its cell or name in the same way, without the spaces around it, and a byte that isn't UTF-8 prints as U+FFFD.
- In a capture, a line of nothing but spaces is blank. A tab isn't a space, so a cell that's read is bad if it has one, and a line of tabs isn't blank.
- A `#` after a space doesn't begin a comment.
- A CR with no LF after it doesn't end a line, so it's part of the last cell.
- A byte-order mark is part of the first line, though README.md's capture program has dropped it by then.
- Column names are case-sensitive, and an empty one is unknown. A name is repeated where it appears the second time. Names that begin with `_` may repeat.
- A cell that holds 0 or 1 is just that digit, so `01` is bad. A decimal may have leading zeros.
- A line can give a waiting pop its value even if its own other cells are bad, or its event is wrong.
