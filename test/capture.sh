#!/bin/sh
# Builds programs that check a capture on standard input, and gives them some of ten million lines.
# The first is README.md's, which is set up and run by the commands that it shows.
. test/helpers.sh

# Takes an exit code and a printed answer, and the capture on standard input.
expect_answer() { expect_run "$1" "$2" tmp/main; }

# Takes a standard input that can't be read.
expect_read_error() {
  expect_answer 2 '' 2> error.txt
  [ -s error.txt ] || { echo "expected an error to be printed"; exit 1; }
}

# Prints ten million events of a queue that fills to a depth and stays there, given that and its
# latency. Its values have 72 bits.
long_capture() {
  awk -v depth="$1" -v latency="$2" 'BEGIN {
    print "cycle,push,push_data,pop,pop_data,count"
    for (cycle = 0; cycle < 10000000; cycle++) {
      pop = cycle >= depth && cycle < 10000000 - latency
      push = cycle < 10000000 - latency
      shown = cycle - latency - depth
      printf "%d,%d,FF%016X,%d,%s,%d\n", cycle, push, cycle, pop,
        shown < 0 ? "xx" : sprintf("0ff%016x", shown), cycle < depth ? cycle : depth
    }
  }'
}

step() { readme_block 'Check a capture' "$1"; }

ln -s "$package" "$suite/fifoscore"
mkdir "$suite/newcomer"
cd "$suite/newcomer"
sh -ec "$(step 1)"
step 2 > src/main.stet
step 3 > capture.txt
expect_run 1 "$(step 5)" sh -ec "$(step 4)"
sed s/06/07/ capture.txt | expect_answer 0 "$(step 6)"

expect_answer 2 'UNREADABLE: the capture has no events' < /dev/null
expect_read_error < src
expect_read_error <&-
long_capture 1 1 |
  expect_answer 0 'passed: 10,000,000 events, peak occupancy 1 at cycle 0, 1 left in the queue'

# The cycle counter sticks while a pop waits for its value, which comes on the last line.
{
  printf 'cycle,push,push_data,pop,pop_data\n1,1,7,0,x\n2,0,x,1,x\n'
  yes 2,0,x,0,x | head -n 10000000
  echo 3,0,x,0,7
} | expect_answer 1 'FAILED: line 4, cycle 2 (event 2): the trace repeats this cycle; the model held []'

# The queue is reset in every other cycle.
awk 'BEGIN {
  print "cycle,reset,push,push_data,pop,pop_data"
  for (cycle = 0; cycle < 10000000; cycle++) print cycle (cycle % 2 ? ",1,x,x,x,x" : ",0,1,7,0,x")
}' | expect_answer 0 \
  'passed: 10,000,000 events, peak occupancy 1 at cycle 0, 0 left in the queue, 5,000,000 values dropped by reset'

# Each edge of a full queue is split, with its flags on the first line, and has a comment to be told
# from an event.
cat > src/main.stet <<'STET'
import io
import hw/fifoscore { CaptureChecker, allow_cycle_repeats }

fn main() {
  var checker = CaptureChecker.new(capacity: 2, mode: allow_cycle_repeats(), latency: 1)
  io.each_stdin_line(line => checker.add_line(line))
  Console.print("{checker.answer()}")
}
STET
stet build
awk 'BEGIN {
  print "_note,cycle,push,push_data,pop,pop_data,full,count\n,0,1,7,0,x,0,0\n,1,1,7,0,x,0,1"
  for (cycle = 2; cycle < 3333334; cycle++) {
    print "# pop, then push\n," cycle ",0,x,1,7,1,2\n," cycle ",1,7,0,x,,"
  }
  print "," cycle ",0,x,0,7,1,2"
}' | expect_answer 0 \
  'passed: 6,666,667 events, peak occupancy 2 at cycle 1, 2 left in the queue, 3,333,332 cycle repeats allowed'

# The whole text at once. With a deep queue and a long latency, a slow search would show.
cat > src/main.stet <<'STET'
import io
import hw/fifoscore { check_capture }

fn main() { Console.print("{check_capture(100_001, io.read_stdin(), latency: 100_000)}") }
STET
stet build
long_capture 100000 100000 | expect_answer 0 \
  'passed: 10,000,000 events, peak occupancy 100000 at cycle 99999, 100000 left in the queue'

# A deep queue is followed by a long reset, so a reset that's slow once it has been deep would show.
awk 'BEGIN {
  print "cycle,reset,push,push_data,pop,pop_data"
  for (cycle = 0; cycle < 10000000; cycle++) print cycle (cycle < 100000 ? ",0,1,7,0,x" : ",1,x,x,x,x")
}' | expect_answer 0 \
  'passed: 10,000,000 events, peak occupancy 100000 at cycle 99999, 0 left in the queue, 100,000 values dropped by reset'
