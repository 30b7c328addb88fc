// Compares a capture's answers with a plain version of the rules in README.md and NOTES.md. It has
// the whole text, looks ahead for each value, and gives `replay` events that it builds by hand.

import fifoscore {
  CaptureChecker, Event, Mode, Model, Verdict, allow_cycle_repeats, check_capture, replay, strict,
}
import ./inputs { Small, Stimulus, mode_for }

const known = [
  "cycle", "reset", "push", "refused", "push_data", "pop", "underflow", "pop_data", "empty", "full",
  "count",
]

type Unreadable { why: Text }

// The tests' values are small, so they can be compared as Ints.
data Number { value: Int }

Number is Shown {
  fn text(self) -> Text { "0x{@value.hex(1)}" }
}

// A line's cells, by the names of their columns.
type Line = Map<Text, Text>

fn cells_of(line: Str) -> List<Text> { line.split(',').map(cell => Text(cell.trim_chars(" "))) }

fn check_names(names: [Text]) {
  for at, name in names {
    if name.starts_with("_") { continue }
    if not known.has(name) { fail Unreadable { why: "unknown column \"{name}\"" } }
    if names[..at].has(name) { fail Unreadable { why: "repeated column \"{name}\"" } }
  }

  for name in ["cycle", "push", "push_data", "pop", "pop_data"] {
    if not names.has(name) { fail Unreadable { why: "missing column \"{name}\"" } }
  }
}

fn by_name(names: [Text], text: Str) -> Line {
  if text.starts_with("#") {
    fail Unreadable { why: "this line could be a comment or an event" }
  }

  cells = cells_of(text)
  if cells.size != names.size {
    fail Unreadable { why: "expected {names.size} cells, found {cells.size}" }
  }

  Map.of_pairs(List.filled_by(names.size, at => (names[at], cells[at])))
}

fn number(line: Line, name: Str, radix: Int = 10) -> Int {
  cell = line.get(name) else panic("there's no {name}")
  cell.parse_digits(radix) else fail Unreadable { why: "{name} is \"{cell}\"" }
}

fn is_set(line: Line, name: Str) -> Bool {
  cell = line.get(name) else return false
  if cell != "0" and cell != "1" { fail Unreadable { why: "{name} is \"{cell}\"" } }
  cell == "1"
}

fn line_in_cycle(names: [Text], later: [Text], due: Int) -> Line {
  for text in later {
    line = by_name(names, text) catch _ { break }
    cycle = number(line, "cycle") catch _ { break }
    if cycle == due { return line }
    if cycle > due { break }
  }

  fail Unreadable { why: "the pop's value is missing" }
}

fn has_popped_in(earlier: [Event<Number>], cycle: Int) -> Bool {
  for event in earlier.reversed() {
    if event.cycle != cycle { break }
    if event.pop is some(:returned(_)) { return true }
  }

  false
}

fn plain_event(
  names: [Text],
  earlier: [Event<Number>],
  text: Str,
  later: [Text],
  latency: Int,
) -> Event<Number> {
  line = by_name(names, text)
  var event = Event<Number> { cycle: number(line, "cycle") }
  if is_set(line, "reset") { return Event { cycle: event.cycle, reset: true } }

  if is_set(line, "push") {
    is_refused = is_set(line, "refused")
    pushed = Number { value: number(line, "push_data", 16) }
    event.push = if is_refused { :refused(pushed) } else { :accepted(pushed) }
  }

  if is_set(line, "pop") {
    if is_set(line, "underflow") {
      event.pop = :underflow(Number { value: -1 })
    } else if latency > 0 and has_popped_in(earlier, event.cycle) {
      fail Unreadable { why: "a second pop in one cycle has no value of its own" }
    } else {
      source = if latency == 0 { line } else { line_in_cycle(names, later, event.cycle + latency) }
      event.pop = :returned(Number { value: number(source, "pop_data", 16) })
    }
  }

  is_repeat = earlier.last()?.cycle == event.cycle
  checked = ["empty", "full", "count"].filter(
    name => line.get(name) is some(cell) and not (is_repeat and cell == "")
  )
  if checked.has("empty") { event.empty = is_set(line, "empty") }
  if checked.has("full") { event.full = is_set(line, "full") }
  if checked.has("count") { event.count = number(line, "count") }
  event
}

fn is_skipped(header: List<Text>?, line: Str) -> Bool {
  if not line.starts_with("#") { return line.is_blank() }
  names = header else return true
  not names[0].starts_with("_") or cells_of(line).size != names.size
}

fn plain_answer(capacity: Size, lines: [Text], mode: Mode, latency: Int) -> Text {
  var header: List<Text>? = none, events = List<Event<Number>>()
  for at, line in lines {
    if is_skipped(header, line) { continue }
    {
      names = header else {
        check_names(cells_of(line))
        header = cells_of(line)
        continue
      }

      later = lines[at + 1..].filter(each => not is_skipped(header, each))
      events.push(plain_event(names, events, line, later, latency))
    } catch e {
      return "UNREADABLE: line {at + 1}: {e.why}"
    }

    if replay(capacity, events, mode) is :failed(mismatch) {
      return "FAILED: line {at + 1}, {mismatch}"
    }
  }

  if events.is_empty() { return "UNREADABLE: the capture has no events" }
  if events.all(event => event.reset) { return "UNREADABLE: the capture never leaves reset" }
  "{replay(capacity, events, mode)}"
}

// Asks after every line, so an answer that changed the checker would show in a later one.
fn expect_agreement(capacity: Size, lines: [Text], mode: Mode, latency: Size) {
  var checker = CaptureChecker.new(capacity, mode, latency)
  for at, line in lines {
    checker.add_line(line)
    expect "{checker.answer()}" == plain_answer(capacity, lines[..=at], mode, latency)
    expect checker.answer() == check_capture(capacity, lines[..=at].join("\n"), mode, latency)
  }
}

type Stimuli = List<Stimulus> where it.size <= 12

// The positions of the stimuli that a reset comes before. They wrap around.
type Resets = List<u8> where it.size <= 3

fn bit(is_on: Bool) -> Text {
  if is_on { "1" } else { "0" }
}

// Returns the cells that a testbench would print for a correct queue.
fn captured(capacity: Size, stimuli: [Stimulus], resets: [u8], latency: Size) -> List<List<Text>> {
  var model = Model<Small>.new(capacity), events = List<Event<Small>>()
  for at, stimulus in stimuli {
    // A reset's line shows the signals of a busy queue, which mustn't be read.
    for _ in 0..resets.count(position => position % stimuli.size == at) {
      events.push(Event { ..model.drive(stimulus.push, stimulus.pop), reset: true })
      model = Model<Small>.new(capacity)
    }

    events.push(model.drive(stimulus.push, stimulus.pop))
  }

  for _ in 0..=latency { events.push(model.drive()) }
  for at, edit event in events { event.cycle = at + 2 }
  printed(events, latency)
}

// Returns a trace's cells, with the header first. A flag that an event leaves out is blank.
fn printed(events: [Event<Small>], latency: Size) -> List<List<Text>> {
  var table: List<List<Text>> = [known.map(name => Text(name))]
  for event in events {
    due = events.first_where(pop => pop.cycle == event.cycle - latency and pop.pop is not none)
    table.push([
      "{event.cycle}",
      bit(event.reset),
      bit(event.push is not none),
      bit(event.push is some(:refused(_))),
      if event.push is some(:accepted(value) | :refused(value)) {
        (value + 9).hex(2)
      } else {
        "xx"
      },
      bit(event.pop is not none),
      "0",
      if due?.pop is some(:returned(value)) { (value + 9).hex(1).upper_ascii() } else { "xx" },
      event.empty.map(flag => bit(flag)) else "",
      event.full.map(flag => bit(flag)) else "",
      event.count.map(count => "{count}") else "",
    ])
  }

  table
}

test "a correct queue's capture passes, with the plain version's summary" (
  capacity: Small,
  stimuli: Stimuli,
  resets: Resets,
  latency: Small,
) {
  lines = captured(capacity, stimuli, resets, latency).map(cells => cells.join(","))
  expect check_capture(capacity, lines.join("\n"), strict, latency) is :passed(_)
  expect_agreement(capacity, lines, strict, latency)
}

type Order = joined | pop_first | push_first
data Edge { stimulus: Stimulus, order: Order }
type Edges = List<Edge> where it.size <= 12

// Returns a correct queue's trace, with edges split as README.md says: the flags are on the first
// event alone.
fn split_trace(capacity: Size, edges: [Edge], latency: Size) -> List<Event<Small>> {
  var model = Model<Small>.new(capacity), events = List<Event<Small>>()
  for cycle, edge in edges {
    Stimulus { push, pop } = edge.stimulus
    first = match edge.order {
      :joined => model.drive(push, pop)
      :pop_first => model.drive(pop: pop)
      :push_first => model.drive(push)
    }

    events.push(Event { ..first, cycle })
    if edge.order == :joined { continue }
    second = if edge.order == :pop_first { model.drive(push) } else { model.drive(pop: pop) }
    events.push(Event { cycle, push: second.push, pop: second.pop })
  }

  for idle in 0..=latency {
    events.push(Event { ..model.drive(), cycle: edges.size + idle })
  }

  events
}

test "a correct queue's capture passes as its trace does, whichever edges are split" (
  capacity: Small,
  edges: Edges,
  latency: Small,
) {
  mode = allow_cycle_repeats()
  events = split_trace(capacity, edges, latency)
  text = printed(events, latency).map(cells => cells.join(",")).join("\n")
  :passed(summary) = replay(capacity, events, mode) else panic("the model's own trace passes")
  expect check_capture(capacity, text, mode, latency) == :passed(summary)
}

// Each but the first two is done to one line. The numbers of lines and columns wrap around.
type Damage =
  | drop_column(u8)
  | swap_columns(u8, u8)
  | write(u8, u8, u8)
  | drop_line(u8)
  | repeat_line(u8)
  | swap_lines(u8, u8)
  | insert_line(u8, u8)

type Damages = List<Damage> where it.size <= 4

const odd_cells = ["0", "1", "1", "2", "3", "5", " 1 ", "a", "xx", "", "0,0", "pop", "_", "#"]
const odd_lines = ["", "  ", "# 1,1", "junk"]

fn damaged(take table: List<List<Text>>, damages: [Damage]) -> List<Text> {
  for damage in damages {
    height = table.size
    width = table.first()?.size else break
    match damage {
      :drop_column(column) => for edit cells in table {
        if cells.size > 1 { _ = cells.remove(column % cells.size) }
      }
      :swap_columns(a, b) => for edit cells in table { cells.swap(a % cells.size, b % cells.size) }
      :write(line, column, cell) => {
        edit cells = table[line % height]
        cells[column % min(width, cells.size)] = odd_cells[cell % odd_cells.size]
      }
      :drop_line(line) => _ = table.remove(line % height)
      :repeat_line(line) => table.insert(line % height, table[line % height])
      :swap_lines(a, b) => table.swap(a % height, b % height)
      :insert_line(line, text) => table.insert(line % height, [odd_lines[text % odd_lines.size]])
    }
  }

  table.map(cells => cells.join(","))
}

test "a damaged capture gets the plain version's answer after every line" (
  capacity: Small,
  stimuli: Stimuli,
  resets: Resets,
  latency: Small,
  damages: Damages,
  may_underflow: Bool,
  may_repeat: Bool,
) {
  lines = damaged(captured(capacity, stimuli, resets, latency), damages)
  expect_agreement(capacity, lines, mode_for(may_underflow, may_repeat), latency)
}

test "a damaged capture with split edges gets the plain version's answer" (
  capacity: Small,
  edges: Edges,
  latency: Small,
  damages: Damages,
  may_repeat: Bool,
) {
  lines = damaged(printed(split_trace(capacity, edges, latency), latency), damages)
  expect_agreement(capacity, lines, mode_for(may_underflow: false, may_repeat), latency)
}

test "whatever an ignored column holds, a capture gets the plain version's answer" (
  capacity: Small,
  stimuli: Stimuli,
  latency: Small,
  damages: Damages,
  noted_line: u8,
) {
  column = each(0, 1)
  note = each("#", "#2 retry", " #", "#,")
  var table = captured(capacity, stimuli, [], latency)
  noted = 1 + noted_line % (table.size - 1)
  for at, edit cells in table {
    cells.insert(column, if at == 0 { "_note" } else if at == noted { note } else { "ok" })
  }

  expect_agreement(capacity, damaged(table, damages), strict, latency)
}

// Damage seldom makes several pops wait at once with their cycles out of order.
test "pops that wait together get the plain version's answer, however their cycles run" {
  latency = each(1, 2)
  mode = each(strict, allow_cycle_repeats())
  kinds = ["0,x,1,7", "0,x,0,8", "0,x,1,x"]
  var lines: List<Text> = [
    "cycle,push,push_data,pop,pop_data", "0,1,7,0,x", "1,1,8,0,x", "3,0,x,1,x",
  ]
  for _ in 0..3 { lines.push("{each(1..=5)},{kinds[each(0..3)]}") }
  expect "{check_capture(2, lines.join("\n"), mode, latency)}"
    == plain_answer(2, lines, mode, latency)
}

test "resets among pops that wait get the plain version's answer, however their cycles run" {
  latency = each(1, 2)
  mode = each(strict, allow_cycle_repeats())
  kinds = ["0,0,x,1,7", "1,x,x,1,7", "1,x,x,x,x"]
  var lines: List<Text> = [
    "cycle,reset,push,push_data,pop,pop_data", "0,0,1,7,0,x", "1,0,1,7,0,x", "3,0,0,x,1,x",
  ]
  for _ in 0..3 { lines.push("{each(2..=5)},{kinds[each(0..3)]}") }
  expect "{check_capture(2, lines.join("\n"), mode, latency)}"
    == plain_answer(2, lines, mode, latency)
}
