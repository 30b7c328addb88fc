// Checks captures as an importer does. In these, ` / ` ends a line.

import fifoscore {
  CaptureChecker, Hex, Mismatch, Mode, allow_cycle_repeats, check_capture, strict,
  tolerate_underflow,
}

const usual_header = "cycle,push,push_data,pop,pop_data"
const reset_header = "cycle,reset,push,push_data,pop,pop_data"

fn lines_of(capture: Str) -> List<Text> { capture.split_text(" / ").map(line => Text(line)) }

// Returns the printed answer, which has to be the same however the lines end and are given.
fn checked(capture: Str, capacity: Size = 2, mode: Mode = strict, latency: Size = 0) -> Text {
  lines = lines_of(capture)
  answer = check_capture(capacity, lines.join("\n"), mode, latency)
  for ending in ["", "\n", "\r\n"] {
    var checker = CaptureChecker.new(capacity, mode, latency)
    for line in lines { checker.add_line("{line}{ending}") }
    expect checker.answer() == answer
    expect check_capture(capacity, lines.join("\r\n") + ending, mode, latency) == answer
  }

  "{answer}"
}

// --- Answers ---

test "a capture passes with comments, spaces, other columns and junk in cells that aren't read" {
  capture = "# run 7 / _time, pop, pop_data, cycle, push, push_data, refused, full / 5ns,0,xx,  10,1,0A,0,0 / 6ns,0,xx,  11,1,ff,0,0 / 7ns,0,zz,  12,1,03,1,1 / 8ns,1,a,  15,0,xx,x,1"
  expect checked(capture) == "passed: 4 events, peak occupancy 2 at cycle 11, 1 left in the queue"
}

test "a mismatch names its line, and tells apart values of any width" {
  expect checked(
    "{usual_header} / 1,1,10000000000000000AB,0,x / 2,1,00,0,x /  / 3,0,x,1,00000000000000000AB / junk"
  )
    == "FAILED: line 5, cycle 3 (event 2): a pop returned 0xab, which isn't the oldest value; the model held [0x10000000000000000ab, 0x0]"
}

test "a line that isn't understood makes the capture unreadable" {
  expect checked("{usual_header} / 1,1,00,0,xx / 2,0,xx,1,xx")
    == `UNREADABLE: line 3: pop_data is "xx"`
  expect checked("{usual_header} / 1,1,00,0,xx / 2,0,xx")
    == "UNREADABLE: line 3: expected 5 cells, found 3"
  expect checked("pop,cycle,push,push_data,pop_data / z,-1,0,0,0")
    == `UNREADABLE: line 2: cycle is "-1"`
}

test "a bad header makes the capture unreadable" {
  expect checked("cycle,push,ful,push") == `UNREADABLE: line 1: unknown column "ful"`
  expect checked("cycle,push,push,ful") == `UNREADABLE: line 1: repeated column "push"`
  expect checked("pop_data,cycle,push") == `UNREADABLE: line 1: missing column "push_data"`
}

test "a capture with no events doesn't pass" {
  expect checked(each(usual_header, "", "# run 7", "{usual_header} /  / # the end"))
    == "UNREADABLE: the capture has no events"
}

test "a line is read before it's checked, and the first problem stays the answer" {
  expect checked("{usual_header},count / 1,0,x,1,07,x / 2,0,x,1,07,0")
    == `UNREADABLE: line 2: count is "x"`
  expect checked("{usual_header} / 1,0,x,1,07 / 2,x,x,x,x")
    == "FAILED: line 2, cycle 1 (event 0): an empty queue returned 0x7 with no underflow flag; the model held []"
}

test "a program can tell the answers apart, and take their lines" {
  passed = check_capture(2, "{usual_header}\n1,0,x,0,x")
  expect passed is :passed(_) and passed.line() is none

  failed = check_capture(0, "{usual_header}\n\n1,1,07,0,x")
  fault = fifoscore.Fault<Hex>.overflow(try Hex.parse("7"))
  expect failed == :failed(3, Mismatch { index: 0, cycle: 1, fault, contents: [] })
  expect failed.line() == 3

  unreadable = check_capture(2, "{usual_header}\n1,x,x,x,x")
  expect unreadable == :unreadable(2, :bad_cell(:push, "x")) and unreadable.line() == 2
  expect check_capture(2, "").line() is none
}

test "a very wide value or cell is printed in full" {
  wide = "f0".repeat(5000)
  expect checked("{usual_header} / 1,1,{wide}1,0,x / 2,0,x,1,0{wide}2")
    == "FAILED: line 3, cycle 2 (event 1): a pop returned 0x{wide}2, which isn't the oldest value; the model held [0x{wide}1]"
  expect checked("{usual_header} / 1,1,{wide}x,0,x")
    == "UNREADABLE: line 2: push_data is \"{wide}x\""
}

test "no cell or name can break or overwrite an answer's line" (junk: List<u8>) {
  before = each("", "{usual_header}\n1,0,x,1,")
  expect "{check_capture(2, concat([before, junk]))}".bytes.all(byte => byte >= ' ')
}

// --- Pushes and pops ---

test "a refused push passes only if the queue is full, as one with no capacity always is" {
  expect checked("{usual_header},refused,empty,full / 1,1,0A,0,x,1,1,1", capacity: 0)
    == "passed: 1 event, peak occupancy 0, 0 left in the queue"
  expect checked("{usual_header},refused,empty,full / 1,1,0A,0,x,1,1,0", capacity: 1)
    == "FAILED: line 2, cycle 1 (event 0): a queue with room refused 0xa; the model held []"
}

test "an underflow's value isn't read, and it passes only if it's tolerated" {
  capture = "{usual_header},underflow / 1,0,xx,1,xx,1"
  latency = each(0, 1)
  expect checked(capture, latency: latency)
    == "FAILED: line 2, cycle 1 (event 0): an empty queue was popped; the model held []"
  expect checked(capture, mode: tolerate_underflow(), latency: latency)
    == "passed: 1 event, peak occupancy 0, 0 left in the queue, 1 underflow tolerated"
}

// --- Lines, and their endings ---

test "a CR ends a line only before an LF" {
  expect "{check_capture(2, "{usual_header}\n1,1,7,0,x\n2,0,x,1,7{each("\r", "\r\r\n")}")}"
    == `UNREADABLE: line 3: pop_data is "7\x0d"`
}

test "a line that's one tab isn't blank" {
  expect checked("{usual_header} / 1,1,7,0,x / \t")
    == "UNREADABLE: line 3: expected 5 cells, found 1"
}

test "bytes that aren't text may be in a comment, or a cell that isn't read" {
  junk: List<u8> = [0xff, 0]
  expect check_capture(2, concat(["#", junk, "\n{usual_header}\n1,1,7,0,", junk])) is :passed(_)
}

test "a checker takes several lines at once, and an empty text is a blank line" {
  var checker = CaptureChecker.new(2)
  checker.add_line("{usual_header}\r\n1,1,7,0,x\n")
  checker.add_line("")
  checker.add_line("# drain\n2,0,x,1,8")
  expect "{checker.answer()}"
    == "FAILED: line 5, cycle 2 (event 1): a pop returned 0x8, which isn't the oldest value; the model held [0x7]"
}

// --- Comments ---

test "skipped lines are numbered, and a comment has to begin its line" {
  expect checked("    / # a, b /  / {usual_header} /    /  # c")
    == "UNREADABLE: line 6: expected 5 cells, found 1"
}

const comment_or_event = "this line could be a comment or an event"

test "a line that could be a comment, or an event whose note begins with #, is unreadable" {
  header = each("_note,{usual_header}", " _ ,{usual_header}")
  line = each("#2 retry,2,0,x,1,8", "#,,,,,", "# a, b, c, d, e, f")
  expect checked("{header} / ok,1,1,7,0,x / {line} / ok,3,0,x,1,7")
    == "UNREADABLE: line 3: {comment_or_event}"
}

test "a pop that's still waiting at a line that could be a comment or an event has its value missing" {
  expect checked(
    "_note,{usual_header} / ok,1,1,7,0,x / ok,2,0,x,1,x / #3,3,0,x,0,7 / ok,3,0,x,0,7",
    latency: 1,
  ) == "UNREADABLE: line 3: the pop's value is missing"
}

test "a line that begins with # is skipped if it couldn't be an event" {
  capture = each(
    "_note,{usual_header} / ok,1,1,7,0,x / # phase 2, drain / ok,3,0,x,1,7",
    "_note,{usual_header} / ok,1,1,7,0,x / #2,2,0,x,1,8,9 / ok,3,0,x,1,7",
    "#0,0,0,x,1,8 / _note,{usual_header} / ok,1,1,7,0,x / ok,3,0,x,1,7",
    "{usual_header},_note / 1,1,7,0,x,ok / #2,0,x,1,8,ok / 3,0,x,1,7,ok",
  )
  expect checked(capture) == "passed: 2 events, peak occupancy 1 at cycle 1, 0 left in the queue"
}

test "a # begins a comment if the first column isn't ignored, even where its cell isn't read" {
  expect checked("pop_data,cycle,push,push_data,pop / x,1,1,7,0 / #,2,1,8,0")
    == "passed: 1 event, peak occupancy 1 at cycle 1, 1 left in the queue"
}

test "a note may have a # after a space" {
  expect checked("_note,{usual_header} /  #1,1,1,7,0,x")
    == "passed: 1 event, peak occupancy 1 at cycle 1, 1 left in the queue"
}

// --- Read latency ---

const late_values = "{usual_header} / 1,1,07,0,xx / 2,1,08,1,00 / 3,0,xx,1,07"

test "with a latency, a pop's value comes from a later line" {
  expect checked("{late_values} / 4,0,xx,0,08", latency: 1)
    == "passed: 4 events, peak occupancy 1 at cycle 1, 0 left in the queue"
  expect checked("{late_values} / 4,0,xx,0,08")
    == "FAILED: line 3, cycle 2 (event 1): a pop returned 0x0, which isn't the oldest value; the model held [0x7]"
}

test "a value that's missing so far can still come" {
  var checker = CaptureChecker.new(2, latency: 1)
  for line in lines_of(late_values) { checker.add_line(line) }
  expect "{checker.answer()}" == "UNREADABLE: line 4: the pop's value is missing"
  checker.add_line("4,0,xx,0,08")
  expect "{checker.answer()}"
    == "passed: 4 events, peak occupancy 1 at cycle 1, 0 left in the queue"
}

test "a checker that's copied while a pop waits shares nothing with its copy" {
  var original = CaptureChecker.new(2, latency: 1)
  original.add_line("{usual_header}\n1,1,7,0,x\n2,0,x,1,x")
  var duplicate = copy original
  original.add_line("3,0,x,0,7")
  expect "{duplicate.answer()}" == "UNREADABLE: line 3: the pop's value is missing"

  duplicate.add_line("3,0,x,0,8")
  expect "{original.answer()}"
    == "passed: 3 events, peak occupancy 1 at cycle 1, 0 left in the queue"
  expect "{duplicate.answer()}"
    == "FAILED: line 3, cycle 2 (event 1): a pop returned 0x8, which isn't the oldest value; the model held [0x7]"
}

test "a value is missing if the capture ends, passes its cycle or breaks first" {
  rest = each(
    "# 4",
    "5,0,xx,0,08",
    "5,0,xx,0,08 / 4,0,xx,0,08",
    "x,0,xx,0,08 / 4,0,xx,0,08",
    "4,0,xx,0,08,0 / 4,0,xx,0,08",
  )
  expect checked("{late_values} / {rest}", latency: 1)
    == "UNREADABLE: line 4: the pop's value is missing"
}

test "a bad value names its pop's line" {
  expect checked("{late_values} / 4,0,xx,0,xx / 4,0,xx,0,08", latency: 1)
    == `UNREADABLE: line 4: pop_data is "xx"`
}

test "a line gives its value even if it's unreadable itself" {
  expect checked("{late_values} / 4,x,xx,0,08", latency: 1) == `UNREADABLE: line 5: push is "x"`
}

test "a pop is judged before the lines that come ahead of its value" {
  start = "{usual_header},count / 1,1,07,0,xx,0 / 2,0,xx,1,xx,1 / 3,0,xx,0,xx,9"
  expect checked("{start} / 4,0,xx,0,06,0", latency: 2)
    == "FAILED: line 3, cycle 2 (event 1): a pop returned 0x6, which isn't the oldest value; the model held [0x7]"
  expect checked("{start} / 4,0,xx,0,07,0", latency: 2)
    == "FAILED: line 4, cycle 3 (event 2): the count was 9; the model held []"
}

test "a late value is read before the flags on its pop's line" {
  start = "{usual_header},count / 1,1,07,0,xx,0 / 2,0,xx,1,xx,z"
  expect checked(start, latency: 1) == "UNREADABLE: line 3: the pop's value is missing"
  expect checked("{start} / 3,0,xx,0,xx,0", latency: 1) == `UNREADABLE: line 3: pop_data is "xx"`
  expect checked("{start} / 3,0,xx,0,06,0", latency: 1) == `UNREADABLE: line 3: count is "z"`
}

test "a cycle may repeat before a value comes, but only with consent" {
  capture = "{usual_header} / 1,1,07,0,xx / 2,0,xx,1,xx / 2,1,08,0,xx / 3,0,xx,0,07"
  expect checked(capture, capacity: 1, latency: 1)
    == "FAILED: line 4, cycle 2 (event 2): the trace repeats this cycle; the model held []"
  expect checked(capture, capacity: 1, mode: allow_cycle_repeats(), latency: 1)
    == "passed: 4 events, peak occupancy 1 at cycle 1, 1 left in the queue, 1 cycle repeat allowed"
}

test "a pop whose cycle goes back has its value read first, even ahead of an earlier pop's" {
  start = "{usual_header} / 1,1,07,0,xx / 5,0,xx,1,xx / 2,0,xx,1,xx"
  expect checked("{start} / 4,0,xx,0,00 / 7,0,xx,0,07", latency: 2)
    == "FAILED: line 4, cycle 2 (event 2): the trace goes back from cycle 5; the model held []"
  expect checked("{start} / 4,0,xx,0,zz / 7,0,xx,0,07", latency: 2)
    == `UNREADABLE: line 4: pop_data is "zz"`
  expect checked("{start} / 7,0,xx,0,07", latency: 2)
    == "UNREADABLE: line 4: the pop's value is missing"
}

test "a cycle and a latency may each be as large as an Int" {
  last = Int.max_value()
  start = "{usual_header}\n0,1,7,0,x\n1,0,x,1,x\n"
  expect check_capture(2, "{start}{last},0,x,0,7", latency: last - 1) is :passed(_)
  expect check_capture(2, "{start}{last},0,x,0,7", latency: last) == :unreadable(3, :missing_value)
}

// --- A second pop in one cycle ---

const second_pop = "a second pop in one cycle has no value of its own"

test "with a latency, a second pop in one cycle is unreadable, unless the first is wrong" {
  mode = each(strict, allow_cycle_repeats())
  start = "{usual_header} / 1,1,7,0,x / 2,1,7,0,x / 3,0,x,1,x / 3,0,x,1,x"
  expect checked("{start} / 4,0,x,0,7 / 4,0,x,0,9", mode: mode, latency: 1)
    == "UNREADABLE: line 5: {second_pop}"
  expect checked("{start} / 4,0,x,0,6 / 4,0,x,0,9", mode: mode, latency: 1)
    == "FAILED: line 4, cycle 3 (event 2): a pop returned 0x6, which isn't the oldest value; the model held [0x7, 0x7]"
  expect checked(start, mode: mode, latency: 1) == "UNREADABLE: line 4: the pop's value is missing"
}

test "a good design isn't blamed for a second pop in one cycle" {
  capture = "{usual_header} / 1,1,7,0,x / 2,1,8,0,x / 3,0,x,1,x / 3,0,x,1,x / 4,0,x,0,7 / 4,0,x,0,8"
  expect checked(capture, mode: allow_cycle_repeats(), latency: 1)
    == "UNREADABLE: line 5: {second_pop}"
}

test "with no latency, each pop in a cycle has its own line's value" {
  expect checked(
    "{usual_header} / 1,1,7,0,x / 2,1,8,0,x / 3,0,x,1,7 / 3,0,x,1,8",
    mode: allow_cycle_repeats(),
  ) == "passed: 4 events, peak occupancy 2 at cycle 2, 0 left in the queue, 1 cycle repeat allowed"
}

test "a second pop's problem takes the place of pop_data in the table's order" {
  start = "{usual_header},underflow,count / 1,1,7,0,x,0,0 / 2,0,x,1,x,0,1"
  end = "3,0,x,0,7,0,0"
  expect checked("{start} / 2,0,x,1,x,z,z / {end}", latency: 1)
    == `UNREADABLE: line 4: underflow is "z"`
  expect checked("{start} / 2,0,x,1,x,0,z / {end}", latency: 1)
    == "UNREADABLE: line 4: {second_pop}"
}

test "a pop is a cycle's second whatever comes between, until the cycle changes" {
  mode = allow_cycle_repeats()
  start = "{reset_header} / 1,0,1,7,0,x / 2,0,0,x,1,x"
  between = each("2,0,0,x,0,x", "2,1,x,x,x,x", "# 2")
  expect checked("{start} / {between} / 2,0,0,x,1,x / 4,0,0,x,0,7", mode: mode, latency: 2)
    == "UNREADABLE: line 5: {second_pop}"
  expect checked("{start} / 3,0,0,x,0,x / 2,0,0,x,1,x / 4,0,0,x,0,7", mode: mode, latency: 2)
    == "FAILED: line 5, cycle 2 (event 3): the trace goes back from cycle 3; the model held []"
}

test "a flagged underflow may share its cycle with a good pop, before it or after" {
  capture = "{usual_header},underflow / 1,1,7,1,x,1 / 1,0,x,1,x,0 / 1,0,x,1,x,1 / 2,0,x,0,7,0"
  expect checked(capture, mode: tolerate_underflow().plus(allow_cycle_repeats()), latency: 1)
    == "passed: 4 events, peak occupancy 1 at cycle 1, 0 left in the queue, 2 underflows tolerated, 2 cycle repeats allowed"
}

// --- Flags on a split edge ---

const split_edge = "{usual_header},full,count / 1,1,7,0,x,0,0 / 2,0,x,1,7,1,1"

fn checked_with_consent(capture: Str) -> Text {
  checked(capture, capacity: 1, mode: allow_cycle_repeats())
}

test "a split edge's second line may leave its flags blank, and still needs consent" {
  capture = "{split_edge} / {each("", "# 9 / ")}{each("2", "02")},1,8,0,x,{each(",", "  , ", "0,")}"
  expect checked_with_consent(capture)
    == "passed: 3 events, peak occupancy 1 at cycle 1, 1 left in the queue, 1 cycle repeat allowed"
  expect checked("{split_edge} / 2,1,8,0,x,,", capacity: 1)
    == "FAILED: line 4, cycle 2 (event 2): the trace repeats this cycle; the model held []"
}

test "a flag on a split edge's second line is read and checked if it isn't blank" {
  expect checked_with_consent("{split_edge} / 2,1,8,0,x,,1")
    == "FAILED: line 4, cycle 2 (event 2): the count was 1; the model held []"
  expect checked_with_consent("{split_edge} / 2,1,8,0,x,x,") == `UNREADABLE: line 4: full is "x"`
  expect checked_with_consent("{split_edge} / 2,1,8,0,x,,\t")
    == `UNREADABLE: line 4: count is "\x09"`
}

test "only a flag may be blank, and only on a line that repeats a cycle" {
  expect checked_with_consent("{split_edge} / {each(3, 1)},1,8,0,x,,")
    == `UNREADABLE: line 4: full is ""`
  expect checked_with_consent(
    "{usual_header},full,count / 1,1,7,0,x,0,0 / 2,0,x,1,7,, / 2,1,8,0,x,,"
  ) == `UNREADABLE: line 3: full is ""`
  expect checked_with_consent("{usual_header},empty / 0,0,x,0,x,")
    == `UNREADABLE: line 2: empty is ""`
  expect checked_with_consent("{split_edge} / 2,1,8,,x,,") == `UNREADABLE: line 4: pop is ""`
}

test "flags may be blank after a reset in the same cycle, or a pop that's waiting for its value" {
  expect checked_with_consent("{reset_header},empty / 1,1,x,x,x,x,x / 1,0,1,7,0,x,")
    == "passed: 2 events, peak occupancy 1 at cycle 1, 1 left in the queue, 1 cycle repeat allowed"
  capture = "{usual_header},full / 1,1,7,0,x,0 / 2,0,x,1,x,1 / 2,1,8,0,x, / 3,0,x,0,7,1"
  expect checked(capture, capacity: 1, mode: allow_cycle_repeats(), latency: 1)
    == "passed: 4 events, peak occupancy 1 at cycle 1, 1 left in the queue, 1 cycle repeat allowed"
}

// --- Resets ---

const begins_in_reset =
  "{reset_header},empty / 0,1,x,xx,x,xx,x / 1,1,x,xx,x,xx,x / 2,0,1,07,0,xx,1 / 3,0,0,xx,1,07,0"

test "a capture may begin in reset, while its signals are unknown" {
  expect checked(begins_in_reset)
    == "passed: 4 events, peak occupancy 1 at cycle 2, 0 left in the queue"
}

test "a reset pushes nothing, has no flags to check and leaves the queue empty" {
  start = "{reset_header},count / 1,0,1,07,0,xx,0 / 2,0,1,08,0,xx,1 / 3,1,1,09,0,xx,5"
  expect checked("{start} / 4,0,1,0a,0,xx,0")
    == "passed: 4 events, peak occupancy 2 at cycle 2, 1 left in the queue, 2 values dropped by reset"
  expect checked("{start} / 4,0,1,0a,0,xx,2")
    == "FAILED: line 5, cycle 4 (event 3): the count was 2; the model held []"
}

test "a value from before a reset can't be popped after it" {
  expect checked("{reset_header} / 1,0,1,07,0,xx / 2,1,0,xx,0,xx / 3,0,1,08,0,xx / 4,0,0,xx,1,07")
    == "FAILED: line 5, cycle 4 (event 3): a pop returned 0x7, which isn't the oldest value; the model held [0x8]"
}

test "a reset needs a good bit, a good cycle and the right number of cells" {
  expect checked("{reset_header} / 1,x,x,xx,0,xx") == `UNREADABLE: line 2: reset is "x"`
  expect checked("{reset_header} / x,1,0,xx,0,xx") == `UNREADABLE: line 2: cycle is "x"`
  expect checked("{reset_header} / 1,1") == "UNREADABLE: line 2: expected 6 cells, found 2"
  expect checked(reset_header) == "UNREADABLE: the capture has no events"
}

test "the counts cover the whole capture, and dropped values come last" {
  expect checked(
    "{reset_header},underflow / 1,0,1,07,1,xx,1 / 2,1,x,xx,x,xx,x",
    mode: tolerate_underflow(),
  )
    == "passed: 2 events, peak occupancy 1 at cycle 1, 0 left in the queue, 1 underflow tolerated, 1 value dropped by reset"
}

test "a cycle count that a reset clears has gone back" {
  expect checked("{reset_header} / 5,0,1,07,0,xx / 6,1,x,xx,x,xx / 0,0,1,08,0,xx")
    == "FAILED: line 4, cycle 0 (event 2): the trace goes back from cycle 6; the model held []"
}

test "with a latency, a reset awaits no value" {
  reset = each("0,1,x,xx,x,xx", "0,1,0,xx,1,xx")
  expect checked(
    "{reset_header} / {reset} / 1,0,1,07,0,xx / 2,0,0,xx,1,xx / 3,0,0,xx,0,07",
    latency: 1,
  ) == "passed: 4 events, peak occupancy 1 at cycle 1, 0 left in the queue"
}

test "a pop still needs its value if that's due in a reset, or after one" {
  start = "{reset_header} / 1,0,1,07,0,xx / 2,0,1,08,1,xx / 3,1,x,xx,x,xx"
  due = "{start} / 4,{each(0, 1)},0,xx,0"
  expect checked("{due},07", latency: 2)
    == "passed: 4 events, peak occupancy 1 at cycle 1, 0 left in the queue, 1 value dropped by reset"
  expect checked("{due},08", latency: 2)
    == "FAILED: line 3, cycle 2 (event 1): a pop returned 0x8, which isn't the oldest value; the model held [0x7]"
  expect checked("{due},xx", latency: 2) == `UNREADABLE: line 3: pop_data is "xx"`
  expect checked(start, latency: 2) == "UNREADABLE: line 3: the pop's value is missing"
}

test "resets may share their cycles with pushes and a pop that's waiting for its value" {
  first_cycle = "1,1,7,0,x,0,0 / 1,x,x,x,x,1, / 1,1,8,0,x,0,"
  capture =
    "{usual_header},reset,count / {first_cycle} / 2,0,x,1,x,0,1 / 2,x,x,x,x,1,x / 3,0,x,0,8,0,0"
  expect checked(capture, mode: allow_cycle_repeats(), latency: 1)
    == "passed: 6 events, peak occupancy 1 at cycle 1, 0 left in the queue, 3 cycle repeats allowed, 1 value dropped by reset"
}

// --- Leaving reset ---

test "a capture that never leaves reset doesn't pass, and names no line" {
  expect checked("{reset_header} / 0,1,x,xx,x,xx / 1,1,1,07,0,xx", latency: each(0, 1))
    == "UNREADABLE: the capture never leaves reset"
  expect check_capture(2, "{reset_header}\n0,1,x,x,x,x") == :unreadable(none, :never_leaves_reset)
}

test "one idle event is enough to leave reset, wherever it comes" {
  expect checked(
    each(
      "{reset_header} / 0,1,x,xx,x,xx / 1,0,0,xx,0,xx",
      "{reset_header} / 0,0,0,xx,0,xx / 1,1,x,xx,x,xx",
    )
  ) == "passed: 2 events, peak occupancy 0, 0 left in the queue"
}

test "any other problem comes before never leaving reset" {
  expect checked("{reset_header} / 0,1,x,xx,x,xx / 0,1,x,xx,x,xx")
    == "FAILED: line 3, cycle 0 (event 1): the trace repeats this cycle; the model held []"
  expect checked("{reset_header} / 0,1,x,xx,x,xx / 1,1")
    == "UNREADABLE: line 3: expected 6 cells, found 2"
}

test "a capture that's in reset so far can still leave it" {
  lines = lines_of(begins_in_reset)
  var checker = CaptureChecker.new(2)
  for line in lines[..3] { checker.add_line(line) }
  expect "{checker.answer()}" == "UNREADABLE: the capture never leaves reset"
  for line in lines[3..] { checker.add_line(line) }
  expect "{checker.answer()}"
    == "passed: 4 events, peak occupancy 1 at cycle 2, 0 left in the queue"
}
