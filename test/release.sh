#!/bin/sh
# Releases programs that import the package. A release asks for proofs that a build doesn't, and
# asks for them again for each type of value.
set -e

package=$PWD
suite=$(mktemp -d)
trap 'rm -rf "$suite"' EXIT

# Makes an empty project that has added the package, and moves there.
start_project() {
  mkdir -p "$suite/$1/src"
  cd "$suite/$1"
  grep '^stet ' "$package/package.stet" > package.stet
  stet add "$package" hw/fifoscore > added.txt 2>&1 || { cat added.txt; exit 1; }
}

# Prints README.md's nth program.
readme_program() {
  awk -v n="$1" '/^```$/ { inside = 0 } inside; /^```stet/ { inside = ++seen == n }' \
    "$package/README.md"
}

# Releases src/main.stet and runs it. Takes the exit code and the output that it should have.
expect_release() {
  stet release
  output=$(out/main < /dev/null) && code=0 || code=$?
  [ "$code: $output" = "$1: $2" ] || { echo "expected '$1: $2', but got '$code: $output'"; exit 1; }
}

start_project program
readme_program 1 > src/main.stet
expect_release 1 "$(sed -n 's/^    FAILED: cycle/FAILED: cycle/p' "$package/README.md")"

readme_program 2 > src/main.stet
expect_release 2 'UNREADABLE: the capture has no events'

cat > src/main.stet <<'STET'
import hw/fifoscore { Event, Scoreboard }

fn main() {
  var board = Scoreboard<Text>.new(2)
  board.observe(Event { cycle: 1, push: :accepted("beef") })
  board.observe(Event { cycle: 2, pop: :returned("beef") })
  Console.print("{board.verdict()}")
}
STET
expect_release 0 'passed: 2 events, peak occupancy 1 at cycle 1, 0 left in the queue'

# This makes every call that the package has, with each kind of value. A new call belongs here too.
cat > src/main.stet <<'STET'
import hw/fifoscore {
  CaptureChecker, Hex, Model, Scoreboard, allow_cycle_repeats, check_capture, replay,
  tolerate_underflow,
}

type Nibble = Int where 0 <= it <= 15
type Command = idle | write(u8, Text)
data Beat { address: u32, payload: [u64; 8] }
data Tree { children: List<Tree> }
data Token {}

fn check_trace<T: Key + Copy + Owned>(value: T) -> fifoscore.Verdict<T> {
  mode = tolerate_underflow().plus(allow_cycle_repeats())
  var model = Model<T>.new(1), board = Scoreboard<T>.new(1, mode)
  event = model.drive(push: value, pop: true)
  board.observe(event)
  if model.is_empty() or not model.is_full() or model.occupancy() != 1 { panic("a wrong flag") }
  if model.oldest() != value or model.contents() != [value] { panic("a wrong value") }
  if board.verdict() != replay(1, [event]) { panic("a wrong verdict") }
  replay(0, [event])
}

fn is_caught<T: Key + Copy + Owned>(value: T) -> Bool { check_trace(value) is :failed(_) }

fn is_printed<T: Key + Copy + Owned + Shown>(value: T) -> Bool {
  "{check_trace(value)}".starts_with("FAILED")
}

fn main() {
  var checker = CaptureChecker.new(1)
  checker.add_line("cycle")
  answer = check_capture(1, "cycle")
  results = [
    answer == checker.answer() and answer.line() == 1 and "{answer}".starts_with("UNREADABLE"),
    is_printed<Int>(7),
    is_printed<u8>(7),
    is_printed<u64>(7),
    is_printed<i128>(7),
    is_printed<Nibble>(7),
    is_printed<Bool>(true),
    is_printed<Char>('a'),
    is_printed<Text>("beef"),
    is_printed<Hex>(Hex.parse("7") else panic("7 is hex")),
    is_printed<[u64; 8]>([7; 8]),
    is_printed<(u8, Text)>((7, "beef")),
    is_printed<Command>(:write(7, "beef")),
    is_printed<Beat>(Beat { address: 4, payload: [7; 8] }),
    is_printed<Tree>(Tree { children: [] }),
    is_printed<Token>(Token {}),
    is_caught<[u8; 16]>([7; 16]),
    is_caught<List<u8>>([7]),
    is_caught<u8?>(7),
  ]

  Console.print("{results.count(is_right => not is_right)} wrong")
}
STET
expect_release 0 '0 wrong'

# Here it's another package that replays the trace.
start_project signoff
cat > signoff.stet <<'STET'
pub module

import hw/fifoscore { Event, replay }

pub fn sign_off(value: u16) -> Text {
  events: List<Event<u16>> = [Event { cycle: 1, push: :accepted(value) }]
  "{replay(2, events)}"
}
STET

start_project user
stet add "$suite/signoff" hw/signoff
cat > src/main.stet <<'STET'
import hw/signoff

fn main() { Console.print(signoff.sign_off(7)) }
STET
expect_release 0 'passed: 1 event, peak occupancy 1 at cycle 1, 1 left in the queue'
