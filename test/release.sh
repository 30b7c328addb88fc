#!/bin/sh
# Releases programs that import the package, since a release asks for proofs that a build doesn't.
. test/helpers.sh

# Releases src/main.stet and runs it. Takes the exit code and the output that it should have.
expect_release() {
  stet release
  expect_run "$1" "$2" out/main < /dev/null
}

start_project program
readme_block 'Replay a trace' 1 > src/main.stet
expect_release 1 "$(readme_block 'Replay a trace' 2)"

readme_block 'Check a capture' 2 > src/main.stet
expect_release 2 'UNREADABLE: the capture has no events'

cat > src/main.stet <<'STET'
import hw/fifoscore { Event, Scoreboard }

fn main() {
  var board = Scoreboard<Text>.new(2)
  board.observe(Event { cycle: 1, push: :accepted("beef") })
  board.observe(Event { cycle: 2, pop: :returned("beef") })
  Console.print("{board.verdict()}")
}
STET
expect_release 0 'passed: 2 events, peak occupancy 1 at cycle 1, 0 left in the queue'

# Takes a `must` line. The calls panic after 2^63 - 1 events, which `must not panic` doesn't allow.
write_replay_under() {
  cat > src/main.stet <<STET
$1

import hw/fifoscore { Event, replay }

fn main() -> u8 {
  events: List<Event<u8>> = [Event { cycle: 1, push: :accepted(7) }]
  if replay(2, events) is :passed(_) { 0 } else { 1 }
}
STET
}

write_replay_under 'must only panic explicitly'
expect_release 0 ''

write_replay_under 'must not panic'
stet build
expect_refusal 'unproved: `replay` may panic' stet release

# Here it's another package that replays the trace.
start_project signoff
cat > signoff.stet <<'STET'
pub module

import hw/fifoscore { Event, replay }

pub fn sign_off(value: u16) -> Text {
  events: List<Event<u16>> = [Event { cycle: 1, push: :accepted(value) }]
  "{replay(2, events)}"
}
STET

start_project user
stet add "$suite/signoff" hw/signoff
cat > src/main.stet <<'STET'
import hw/signoff

fn main() { Console.print(signoff.sign_off(7)) }
STET
expect_release 0 'passed: 1 event, peak occupancy 1 at cycle 1, 1 left in the queue'
