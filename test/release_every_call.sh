#!/bin/sh
# Releases a program that makes every call that the package has, with each kind of value, since a
# release proves the package's guards again for each type. A new call belongs here too.
. test/helpers.sh

start_project program
cat > src/main.stet <<'STET'
import hw/fifoscore {
  CaptureChecker, Hex, Model, Scoreboard, allow_cycle_repeats, check_capture, replay,
  tolerate_underflow,
}

type Nibble = Int where 0 <= it <= 15
type Command = idle | write(u8, Text)
data Beat { address: u32, payload: [u64; 8] }
data Tree { children: List<Tree> }
data Token {}

fn check_trace<T: Key + Copy + Owned>(value: T) -> fifoscore.Verdict<T> {
  mode = tolerate_underflow().plus(allow_cycle_repeats())
  var model = Model<T>.new(1), board = Scoreboard<T>.new(1, mode)
  event = model.drive(push: value, pop: true)
  board.observe(event)
  if model.is_empty() or not model.is_full() or model.occupancy() != 1 { panic("a wrong flag") }
  if model.oldest() != value or model.contents() != [value] { panic("a wrong value") }
  if board.verdict() != replay(1, [event]) { panic("a wrong verdict") }
  replay(0, [event])
}

fn is_caught<T: Key + Copy + Owned>(value: T) -> Bool { check_trace(value) is :failed(_) }

fn is_printed<T: Key + Copy + Owned + Shown>(value: T) -> Bool {
  "{check_trace(value)}".starts_with("FAILED")
}

fn main() {
  var checker = CaptureChecker.new(1)
  checker.add_line("cycle")
  answer = check_capture(1, "cycle")
  results = [
    answer == checker.answer() and answer.line() == 1 and "{answer}".starts_with("UNREADABLE"),
    is_printed<Int>(7),
    is_printed<u8>(7),
    is_printed<u64>(7),
    is_printed<i128>(7),
    is_printed<Nibble>(7),
    is_printed<Bool>(true),
    is_printed<Char>('a'),
    is_printed<Text>("beef"),
    is_printed<Hex>(Hex.parse("7") else panic("7 is hex")),
    is_printed<[u64; 8]>([7; 8]),
    is_printed<(u8, Text)>((7, "beef")),
    is_printed<Command>(:write(7, "beef")),
    is_printed<Beat>(Beat { address: 4, payload: [7; 8] }),
    is_printed<Tree>(Tree { children: [] }),
    is_printed<Token>(Token {}),
    is_caught<[u8; 16]>([7; 16]),
    is_caught<List<u8>>([7]),
    is_caught<u8?>(7),
  ]

  Console.print("{results.count(is_right => not is_right)} wrong")
}
STET

stet release
expect_run 0 '0 wrong' out/main
