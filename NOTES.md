# Notes

## Open questions
- Should a `#` be refused in a first column that isn't ignored, but isn't always read? With `pop_data` first, `#,1,1,7,0` could be a push whose unread cell is `#`, and `push_data`, `refused` and `underflow` are alike. Here it's a comment, since the ticket skips every other line that begins with `#`.
- Does rule 20 cover a program that says `must not panic`? Here it doesn't. Such a program builds, but its release refuses the package's calls, since they panic after 2^63 - 1 events or lines.

## Rules that must always hold
1. Any trace produced by driving the model itself passes. So the model holds back a pop while it's empty, as a correct consumer does, and its trace shows no pop in that cycle.
2. A pop that returns anything other than the oldest remaining value fails the replay.
3. The model never holds more than its capacity, or less than nothing.
4. Unless underflow is tolerated, a pop on an empty queue fails. Only a flagged one is ever tolerated, and its stale value isn't checked. That's the one exception to rule 2, since there's no oldest value to return.
5. A push that a full queue accepts fails the replay, and so does an occupancy flag that's wrong.
6. A failure names the first mismatch, with its cycle, a fault that it really has and what the model held. A pass gives the true peak occupancy of the whole trace, the cycle that first reached it, and how many values resets threw away.
7. A `Scoreboard` gives the verdict that `replay` would give on the events so far.
8. A push and a pop in one event both see the queue from before the edge. So a full queue can't accept a push in an event that also pops, and a pop can't take the value that the same event pushes.
9. Without consent, no trace passes in which two events have the same cycle number. With it, such events are replayed in order. A cycle that goes back always fails. A reset is an event like any other in this.
10. Tolerance of underflow and consent to repeated cycles each come only from their own marked function, which an importer can forbid. Neither gives the other. `strict`, and giving no mode, mean neither.
11. A pass with no underflows and no cycle repeats would pass in strict mode too, whichever mode was used.
12. A capture passes only if it has an event that isn't a reset, every event line was understood, and every value popped as good was read and checked.
13. A readable capture gets the verdict that `replay` would give its events, in the same mode.
14. Given a line at a time, a capture's answer at any point is that of the whole text so far, and asking changes nothing.
15. A capture's lines are judged in order, each read before it's checked, and the first problem is the answer. That holds when a pop's value comes after a later line's problem, too.
16. A capture's values are compared as numbers, whatever their width.
17. A reset empties the queue. It has no push, pop or flags, whatever its other cells or fields hold, so rules 2, 4 and 5 find nothing in it to check.
18. After a reset, only values pushed since that reset can be popped as good.
19. Resets change no answer for a trace that has none, or for a capture with no `reset` column.
20. The package never keeps a program that builds with it from being released, whichever calls and type of value it uses.
21. In a pass, each good pop was checked against a value of its own, from a line that gave no other pop its value.
22. Nothing in an ignored column can make a capture pass with one of its events skipped.
23. In a pass, the first event of each cycle, unless it's a reset, had every flag column checked.

## Other rules
- A capacity may be 0. That queue is both empty and full.
- If one event has several faults, the first of these is reported: its cycle number (gone back or repeated), `empty`, `full`, `count`, the pop, the push.
- An empty trace passes, and so does one that has only resets, or that ends with values still in the queue.
- A cycle repeat is an event with the cycle of the event before it, so three events in one cycle are two repeats. If there are any, a printed summary has their count, after any underflows and before any values dropped by reset.
- A printed verdict is one line. A fault's value is written as it would be among the model's contents, so a Text has quotes and escapes.
- In a capture, a line of nothing but spaces is blank, and a `#` begins a comment only as the line's first character.
- A tab isn't a space, so a cell that's read is bad if it has one, and a line of tabs isn't blank.
- A CR with no LF after it doesn't end a line, so it's part of the last cell.
- A byte-order mark is part of the first line, though README.md's program has dropped it by then.
- Column names are case-sensitive, and an empty one is unknown. A name is repeated where it appears the second time. Names that begin with `_` may repeat.
- A cell that holds 0 or 1 is just that digit, so `01` is bad. A decimal may have leading zeros.
- A problem quotes its cell or name without the spaces around it, and with a Text's escapes, so a printed answer is one line too. A byte that isn't UTF-8 prints as U+FFFD.
- A line can give a waiting pop its value even if its own other cells are bad, or its event is wrong.
