# Reviews

## 2027-01-07, a second look after resets
**One bug found.**

### Bug: a program that checks a trace can't be released
**Input.** In an empty folder, put `stet 55` in package.stet, and run `stet add PATH/TO/fifoscore hw/fifoscore`. Save README.md's first example, unchanged, as src/main.stet. Run `stet release`.

**Right answer.** It writes out/main. SPEC.md asks for a package that other programs import, and README.md says that it has no unproved guards. The same steps pass with the package as it was before resets (eda62a7).

**What it did.** It exited with 1, and built nothing:

    deps/hw.fifoscore/fifoscore.stet:209:5: error: unproved: This arithmetic may overflow, and `must only panic explicitly` covers it. This is in package `hw/fifoscore`. Its author needs to fix it.

- Programs that call `replay`, or use a `Scoreboard`, were refused alike for each type that I tried: Int, u8, u64, Text, `[u64; 8]` and `Hex`. Their traces had no resets.
- It doesn't help to pass `--thorough`, to run `stet prove deps` first, or to put a claim on the caller.
- If another package calls `replay`, then `stet add` of that package prints the same error and `NOT READY`, and exits with 3. A program that uses it can't be released either.
- The example passes `stet check`, `build`, `test` and `prove`, and its build prints the right verdict. Programs that use only `check_capture`, `CaptureChecker` or `Model` are released, and so is demo/main.stet inside this project.

### What I tried
All of it went through programs that import the package, and nothing else went wrong.
- Releasing importers, as above, and proving an importer's claim for six more types of value.
- Some 25 types of value, such as variants, trees, i128, Chars, Decimals, boxes and records that print themselves. Floats, Sets and Maps don't build.
- 20,000 captures from a correct queue, half of them then spoiled, through libraries built for Python, JavaScript and Wasm. Their cycles crossed 2^31, 2^32 and 2^53, or neared 2^63. The three agreed, and each unspoiled capture got its known answer.
- Time and memory for ten million events at a depth of 100,000, in plain, `--dev` and `--debug` builds (at most 12 s and 32 MB). Also a million events inside a `test`, and a thousand scoreboards in a Map.
- Four tasks that share a scoreboard, and copies of a checker made while a pop waits for its value.
- Getting a forbidden opt-out by another package, a provider, a task, a stored function, a type's `text`, `Bytes`, `stet run`, another kind of build or a misspelled ban. None builds.
- The greatest capacity, one above it, and a negative capacity and latency. The last three stop at the caller's line.

### For the owner to decide
1. **Arrays of several megabytes can run out of stack.** With a 1080p frame as the value, `[u8; 6220800]`, a loop of `board.observe(model.drive(push: frame, pop: …))` stops with "The recursion is too deep", on a stack of 8 MB. The same loop passes with values of 1 MB. I didn't count it as a bug, since it stops loudly, README.md assumes that memory doesn't run out, and a `List<u8>` can hold such a value.

## 2027-01-07, after resets were added
**No bug found.**

### What I tried
All of it went through programs that import the package.
- 320,000 captures, built from a correct queue and then spoiled or cut short, against a checker written in Python from README.md and NOTES.md. They had resets, all four modes, capacities of 0 to 5, latencies of 0 to 3 and 2^63 - 1, and cycles near the limit. Every printed answer and line number agreed. So did 4,800 of them given a line at a time on standard input.
- Odd text: byte-order marks, UTF-16, stray CRs, NULs, bad UTF-8, a capture given twice, a simulator's own messages, and an answer piped back in.
- Hand-built traces of nested lists, tuples, records, optionals and Texts with brackets and line breaks, and the least and greatest cycles.
- Getting a forbidden opt-out by a constant, a default, a passed function, a write to a `Mode` or JSON. None builds.
- Ten million lines (2 s), three million events in one cycle, a value of 50 million digits and two million ignored columns (each under 1 s).

### For the owner to decide
Each of these follows the rules as they're written, but could hurt a user. The worst are first. `H` is `cycle,push,push_data,pop,pop_data`, `R` is `cycle,reset,push,push_data,pop,pop_data`, and ` / ` ends a line. The capacity is 2, the mode strict and the latency 0, unless it says otherwise.

1. **A simulation that dies partway can pass.** With latency 1, `H / 1,1,7,0,x / 2,0,x,1,x / 3,0,x,0,7 / 4,0,x,1,x / 5,0,x,0,9` fails. Cut after its third event, it gives `passed: 3 events, peak occupancy 1 at cycle 1, 0 left in the queue`. Nothing marks a capture's end. README.md said that a simulation that died doesn't pass, which is only so if it printed no events.
2. **A reset that sticks can pass.** `R / 1,0,0,x,0,x / 2,1,1,7,0,x / 3,1,0,x,1,99` gives `passed: 3 events, peak occupancy 0, 0 left in the queue`. One idle line counts as leaving reset. The summary doesn't say how many events were resets, and `remaining` and `dropped` are both 0.
3. **A reset soon after a pop can fail a good design** (NOTES.md's second question). With latency 1, if the reset clears the output, `R / 1,0,1,7,0,x / 2,0,0,x,1,x / 3,1,0,0,0,00` gives `FAILED: line 3, cycle 2 (event 1): a pop returned 0x0, …`, which doesn't mention the reset. With `x` there, it's unreadable.
4. **So does a cycle count that the reset holds at 0** (the first question). `R / 0,1,x,x,x,x / 0,1,x,x,x,x / 1,0,1,8,0,x` gives `FAILED: line 3, cycle 0 (event 1): the trace repeats this cycle; …`.
5. **A capture with flag columns can't split an edge as README.md advises,** with the flags on the first event alone. With capacity 1 and consent, `H,full / 1,1,7,0,x,0 / 2,0,x,1,7,1 / 2,1,8,0,x,1` gives `FAILED: line 4, cycle 2 (event 2): the full flag was true; …`. With `x` or nothing as the last cell, it's unreadable. It passes only with a 0 there, which the design never showed.
6. **An event line is silently skipped if an ignored first column begins with `#`.** `_note,H / ok,1,1,7,0,x / #2 retry,2,0,x,1,8 / ok,3,0,x,1,7` passes with 2 events. Without the `#`, it fails at the pop of 8.
7. **Two pops in one cycle share one late value.** With consent and latency 1, `H / 1,1,7,0,x / 2,1,7,0,x / 3,0,x,1,x / 3,0,x,1,x / 4,0,x,0,7 / 4,0,x,0,9` passes, and the 9 is never read. With 8 as both the second push and the last value, a good design fails.
8. **A ban on an opt-out doesn't reach tests.** Under `nobody may use hw/fifoscore.tolerate_underflow`, a `test` block that uses it builds, and its underflow passes. README.md warns of this.
9. **Keeping the answer after every line is slow once a deep queue has failed.** With `latest = checker.answer()` after each `add_line`, ten million lines that overflow a capacity of 1,024 at line 1,026 took 104 s, against 0.2 s when asked once. The time grows with the depth. Asking without keeping the answer, or stopping at the failure, is fast.
10. **README.md's program exits with 1, its code for a mismatch, if it can't read standard input,** as when that's closed or a folder. It does print the error.
