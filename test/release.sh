#!/bin/sh
# Releases programs that import the package, since a release asks for proofs that a build doesn't.
set -e

package=$PWD
suite=$(mktemp -d)
trap 'rm -rf "$suite"' EXIT

# Makes an empty project that has added the package, and moves there.
start_project() {
  mkdir -p "$suite/$1/src"
  cd "$suite/$1"
  grep '^stet ' "$package/package.stet" > package.stet
  stet add "$package" hw/fifoscore > added.txt 2>&1 || { cat added.txt; exit 1; }
}

# Prints README.md's nth program.
readme_program() {
  awk -v n="$1" '/^```$/ { inside = 0 } inside; /^```stet/ { inside = ++seen == n }' \
    "$package/README.md"
}

# Releases src/main.stet and runs it. Takes the exit code and the output that it should have.
expect_release() {
  stet release
  output=$(out/main < /dev/null) && code=0 || code=$?
  [ "$code: $output" = "$1: $2" ] || { echo "expected '$1: $2', but got '$code: $output'"; exit 1; }
}

start_project program
readme_program 1 > src/main.stet
expect_release 1 "$(sed -n 's/^    FAILED: cycle/FAILED: cycle/p' "$package/README.md")"

readme_program 2 > src/main.stet
expect_release 2 'UNREADABLE: the capture has no events'

cat > src/main.stet <<'STET'
import hw/fifoscore { Event, Scoreboard }

fn main() {
  var board = Scoreboard<Text>.new(2)
  board.observe(Event { cycle: 1, push: :accepted("beef") })
  board.observe(Event { cycle: 2, pop: :returned("beef") })
  Console.print("{board.verdict()}")
}
STET
expect_release 0 'passed: 2 events, peak occupancy 1 at cycle 1, 0 left in the queue'

# The calls panic after 2^63 - 1 events, which only the second of these lines rules out.
write_replay_under() {
  cat > src/main.stet <<STET
$1

import hw/fifoscore { Event, replay }

fn main() -> u8 {
  events: List<Event<u8>> = [Event { cycle: 1, push: :accepted(7) }]
  if replay(2, events) is :passed(_) { 0 } else { 1 }
}
STET
}

write_replay_under 'must only panic explicitly'
expect_release 0 ''

write_replay_under 'must not panic'
stet build
if stet release > refusal.txt 2>&1; then echo "this shouldn't be released"; exit 1; fi
grep -q 'error: unproved: `replay` may panic' refusal.txt || { cat refusal.txt; exit 1; }

# Here it's another package that replays the trace.
start_project signoff
cat > signoff.stet <<'STET'
pub module

import hw/fifoscore { Event, replay }

pub fn sign_off(value: u16) -> Text {
  events: List<Event<u16>> = [Event { cycle: 1, push: :accepted(value) }]
  "{replay(2, events)}"
}
STET

start_project user
stet add "$suite/signoff" hw/signoff
cat > src/main.stet <<'STET'
import hw/signoff

fn main() { Console.print(signoff.sign_off(7)) }
STET
expect_release 0 'passed: 1 event, peak occupancy 1 at cycle 1, 1 left in the queue'
