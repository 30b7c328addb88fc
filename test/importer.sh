#!/bin/sh
# Builds programs that import the package, to check what only an importer can see: that it isn't
# warned of guards or loops, that each opt-out can be forbidden, that the claims can be proved for a
# type of its own, and that a long trace goes through.
. test/helpers.sh

start_project program
if grep -E 'unproved guard|may not terminate' added.txt; then exit 1; fi

# Writes a program that replays an underflow and then a repeat of its cycle. It takes a mode, and an
# optional `uses` list.
write_suite() {
  cat > src/main.stet <<STET
import hw/fifoscore { Event, Verdict, replay }

fn sign_off(events: [Event<u8>]) -> Verdict<u8> $2 { replay(2, events, $1) }

fn main() { Console.print("{sign_off([Event { cycle: 1, pop: :underflow(0) }, Event { cycle: 1 }])}") }
STET
}

expect_output() {
  stet build
  expect_run 0 "$1" tmp/main
}

unlimited=$(cat package.stet)
forbid() { printf '%s\nlimits\n  nobody may use %s\n' "$unlimited" "$1" > package.stet; }

# Checks that no program builds with any of these modes.
expect_forbidden() {
  for mode in "$@"; do
    write_suite "$mode"
    expect_refusal over-limits: stet build
  done
}

tolerance='fifoscore.tolerate_underflow()'
consent='fifoscore.allow_cycle_repeats()'
both="$tolerance.plus($consent)"

write_suite "$both"
expect_output 'passed: 2 events, peak occupancy 0, 0 left in the queue, 1 underflow tolerated, 1 cycle repeat allowed'

for mode in "$tolerance" "$consent"; do
  write_suite "$mode" 'uses nothing'
  expect_refusal missing-uses: stet build
done

# Each opt-out can be forbidden by name. The other still builds, and excuses only its own fault.
forbid hw/fifoscore.tolerate_underflow
expect_forbidden "$tolerance" "$both"
write_suite "$consent"
expect_output 'FAILED: cycle 1 (event 0): an empty queue was popped; the model held []'

forbid hw/fifoscore.allow_cycle_repeats
expect_forbidden "$consent" "$both"
write_suite "$tolerance"
expect_output 'FAILED: cycle 1 (event 1): the trace repeats this cycle; the model held []'

# Or they can be forbidden along with every other opt-out. This ban stays in place.
forbid 'other opt-outs'
expect_forbidden "$tolerance" "$consent" "$both"

for forged in 'tolerates_underflow: true, allows_cycle_repeats: true' \
    '..fifoscore.strict, allows_cycle_repeats: true'; do
  write_suite "fifoscore.Mode { $forged }"
  expect_refusal private-field: stet build
done

# Nor can a program take an opt-out from the module that the marked functions get theirs from.
cat > src/main.stet <<'STET'
import hw/fifoscore/mode

fn main() { Console.print("{mode.with_underflow.tolerates_underflow}") }
STET
expect_refusal not-listed: stet build

write_suite 'fifoscore.strict' 'uses nothing'
expect_output 'FAILED: cycle 1 (event 0): an empty queue was popped; the model held []'

# The package's proofs have never seen this type, so this claim has them made again for it.
cat > src/main.stet <<'STET'
import hw/fifoscore { Event, Scoreboard, Verdict }

data Flit { lane: u8, words: [u32; 3] }

fn sign_off(events: [Event<Flit>]) -> Verdict<Flit> {
  claim if result is :passed(summary) { summary.events == events.size and summary.underflows == 0 }
  claim if result is :passed(summary) { summary.cycle_repeats == 0 }

  var board = Scoreboard<Flit>.new(2)
  for event in events { board.observe(event) }
  board.verdict()
}

fn main() { Console.print("{sign_off([])}") }
STET
stet prove

# A deep queue stays nearly full for most of this trace, so a slow pop would show.
cat > src/main.stet <<'STET'
import hw/fifoscore { Event, Scoreboard }

const depth = 1_000_000

fn main() {
  var board = Scoreboard<Int>.new(depth + 1)
  for cycle in 0..100_000_000 {
    var event = Event<Int> { cycle, push: :accepted(cycle), count: min(cycle, depth) }
    if cycle >= depth { event.pop = :returned(cycle - depth) }
    board.observe(event)
  }

  Console.print("{board.verdict()}")
}
STET
expect_output 'passed: 100,000,000 events, peak occupancy 1000000 at cycle 999999, 1000000 left in the queue'

# The same trace with each edge's push and pop on separate lines, which takes consent.
echo "$unlimited" > package.stet
cat > src/main.stet <<'STET'
import hw/fifoscore { Event, Scoreboard, allow_cycle_repeats }

const depth = 1_000_000

fn main() {
  var board = Scoreboard<Int>.new(depth, allow_cycle_repeats())
  for cycle in 0..100_000_000 {
    if cycle >= depth { board.observe(Event { cycle, pop: :returned(cycle - depth) }) }
    board.observe(Event { cycle, push: :accepted(cycle) })
  }

  Console.print("{board.verdict()}")
}
STET
expect_output 'passed: 199,000,000 events, peak occupancy 1000000 at cycle 999999, 1000000 left in the queue, 99,000,000 cycle repeats allowed'
