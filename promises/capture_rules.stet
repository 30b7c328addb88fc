// What a capture's text means, and what an answer has to say about one. As with trace_rules.stet,
// the claims are written in these terms, which are never compiled. They share only the columns'
// names and order with the code that reads a capture.

import ../captures/answer { Answer, Problem }
import ../captures/columns { Column }
import ../captures/hex { Hex, is_hex }
import ../traces/trace { Event }
import ./trace_rules { Design, is_correct, is_first_mismatch, summarizes }

pub spec fn cells_of(line: [u8]) -> [[u8]] {
  opaque

  line.parts(',').map(cell => cell.trim_chars(" "))
}

spec fn is_mandatory(column: Column) -> Bool {
  column is :cycle | :push | :push_data | :pop | :pop_data
}

// Whether the name at this position is ignored, or is that of a column that no earlier one has.
pub spec fn is_good_name(names: [[u8]], at: Int) -> Bool {
  require 0 <= at < names.size

  names[at].starts_with("_")
    or ((any column: Column { names[at] == column.name.bytes }) and not names[..at].has(names[at]))
}

pub spec fn has_good_names(names: [[u8]], count: Int) -> Bool {
  count <= names.size and every at in 0..count { is_good_name(names, at) }
}

pub spec fn is_missing(names: [[u8]], column: Column) -> Bool {
  is_mandatory(column) and not names.has(column.name.bytes)
}

pub spec fn is_good_header(names: [[u8]]) -> Bool {
  has_good_names(names, names.size) and every column: Column { not is_missing(names, column) }
}

// Whether the header really has this problem, and none that comes before it.
pub spec fn is_header_problem(problem: Problem, names: [[u8]]) -> Bool {
  match problem {
    :unknown_column(shown) => any at, name in names {
      has_good_names(names, at)
        and shown.bytes == name.utf8_lossy()
        and not name.starts_with("_")
        and every column: Column { name != column.name.bytes }
    }
    :repeated_column(column) => any at, name in names {
      has_good_names(names, at) and name == column.name.bytes and names[..at].has(name)
    }
    :missing_column(column) => has_good_names(names, names.size)
      and is_missing(names, column)
      and every other: Column { Int(other) >= Int(column) or not is_missing(names, other) }
    else => false
  }
}

// An event line, under a header with these names.
pub spec data Line { number: Int, names: [[u8]], cells: [[u8]], could_be_comment: Bool }

pub spec fn line_of(number: Int, names: [[u8]], text: [u8]) -> Line {
  Line { number, names, cells: cells_of(text), could_be_comment: text.starts_with("#") }
}

// Whether the line has the right number of cells, and can't be taken for a comment.
spec fn has_good_form(line: Line) -> Bool {
  line.cells.size == line.names.size and not line.could_be_comment
}

// This is none if the capture has no such column.
pub spec fn cell_in(line: Line, column: Column) -> [u8]? {
  opaque

  line.cells.get(try line.names.find(column.name.bytes))
}

pub spec fn is_one(line: Line, column: Column) -> Bool {
  cell_in(line, column) is some(cell) and cell == ['1']
}

pub spec fn is_read(line: Line, column: Column) -> Bool {
  match column {
    :cycle | :reset => true
    _ if is_one(line, :reset) => false
    :refused | :push_data => is_one(line, :push)
    :underflow => is_one(line, :pop)
    :pop_data => is_one(line, :pop) and not is_one(line, :underflow)
    :push | :pop | :empty | :full | :count => true
  }
}

pub spec fn may_hold(column: Column, cell: [u8]) -> Bool {
  match column {
    :cycle | :count => cell.parse_digits(10) is not none
    :push_data | :pop_data => is_hex(cell)
    :reset | :push | :refused | :pop | :underflow | :empty | :full => cell == ['0'] or cell == ['1']
  }
}

// What a line's meaning takes from the lines around it.
pub spec data Context {
  // The cell that the line's pop takes its value from, if there is one.
  popped: [u8]? = none,
  // Whether a pop here would be its cycle's second to wait for a value.
  is_value_taken: Bool = false,
  // Whether the line has the cycle of the event just before it.
  is_repeat: Bool = false,
}

// Where a cycle repeats, a blank flag is as good as absent.
pub spec fn cell_for(line: Line, context: Context, column: Column) -> [u8]? {
  match column {
    :pop_data => context.popped
    :empty | :full | :count if context.is_repeat and cell_in(line, column) is some([]) => none
    else => cell_in(line, column)
  }
}

spec fn is_good_cell(line: Line, context: Context, column: Column) -> Bool {
  cell =
    cell_for(line, context, column) else return column != :pop_data or not is_read(line, column)
  not is_read(line, column) or may_hold(column, cell)
}

// Whether the line has a good form, and the cells of the table's first few columns are good.
pub spec fn is_good_up_to(line: Line, context: Context, count: Int) -> Bool {
  has_good_form(line)
    and every column: Column { Int(column) >= count or is_good_cell(line, context, column) }
}

pub spec fn is_understood(line: Line, context: Context) -> Bool {
  is_good_up_to(line, context, Column.all.size)
}

// Whether the line really has this problem, and none that comes before it.
pub spec fn is_line_problem(problem: Problem, line: Line, context: Context) -> Bool {
  match problem {
    :comment_or_event => line.could_be_comment and line.cells.size == line.names.size
    :wrong_cell_count(expected, found) =>
      expected == line.names.size and found == line.cells.size and found != expected
    :bad_cell(column, shown) => is_good_up_to(line, context, Int(column))
      and not is_good_cell(line, context, column)
      and cell_for(line, context, column) is some(cell)
      and shown.bytes == cell.utf8_lossy()
    :missing_value => needs_value(line) and context.popped is none and not context.is_value_taken
    :second_pop => needs_value(line) and context.popped is none and context.is_value_taken
    else => false
  }
}

// Whether the line pops a value as good, and has no problem that comes before that value.
pub spec fn needs_value(line: Line) -> Bool {
  is_read(line, :pop_data) and is_good_up_to(line, Context {}, Int(Column.pop_data))
}

// This is none if the line has a bad form or a bad cycle.
pub spec fn cycle_of(line: Line) -> Int? {
  if not has_good_form(line) { return none }
  (try cell_in(line, :cycle)).parse_digits(10)
}

pub spec fn spells(cell: [u8]?, value: Hex) -> Bool {
  cell is some(digits) and value.number() == value_of_digits(digits, 16)
}

spec fn is_flag(line: Line, context: Context, column: Column, flag: Bool?) -> Bool {
  if cell_for(line, context, column) is none { flag is none } else { flag == is_one(line, column) }
}

// Whether this is the event that one would build by hand from a line that's understood. Only an
// underflow's stale value is left open, which no verdict depends on.
pub spec fn shows(line: Line, context: Context, event: Event<Hex>) -> Bool {
  if is_one(line, :reset) {
    return cycle_of(line) is some(cycle) and event == Event { cycle, reset: true }
  }

  pushed = cell_in(line, :push_data)
  push_matches = match event.push {
    none => not is_one(line, :push)
    some(:accepted(value)) =>
      is_one(line, :push) and not is_one(line, :refused) and spells(pushed, value)
    some(:refused(value)) =>
      is_one(line, :push) and is_one(line, :refused) and spells(pushed, value)
  }

  pop_matches = match event.pop {
    none => not is_one(line, :pop)
    some(:returned(value)) =>
      is_one(line, :pop) and not is_one(line, :underflow) and spells(context.popped, value)
    some(:underflow(_)) => is_one(line, :pop) and is_one(line, :underflow)
  }

  count_matches = match cell_for(line, context, :count) {
    none => event.count is none
    some(cell) => event.count is some(count) and count == value_of_digits(cell, 10)
  }

  cycle_of(line) is some(cycle)
    and cycle == event.cycle
    and not event.reset
    and push_matches
    and pop_matches
    and is_flag(line, context, :empty, event.empty)
    and is_flag(line, context, :full, event.full)
    and count_matches
}

// Whether a pop stops looking for its value at this line.
pub spec fn ends_wait(line: Line, due: Int) -> Bool {
  cycle = cycle_of(line) else return true
  cycle >= due
}

// Whether these lines end in this cycle, and a good pop has come since the cycle last changed.
pub spec fn has_popped_in(lines: [Line], cycle: Int) -> Bool {
  last = lines.last() else return false
  cycle_of(last) is some(shown)
    and shown == cycle
    and (needs_value(last) or has_popped_in(lines[..lines.size - 1], cycle))
}

pub spec fn is_value_taken(lines: [Line], latency: Int, at: Int) -> Bool {
  require 0 <= at < lines.size

  latency > 0 and cycle_of(lines[at]) is some(cycle) and has_popped_in(lines[..at], cycle)
}

pub spec fn repeats_cycle(lines: [Line], at: Int) -> Bool {
  require 0 <= at < lines.size

  at > 0 and cycle_of(lines[at - 1]) == cycle_of(lines[at])
}

// The cell that gives its value to the pop on one of a capture's event lines. The search starts at
// the pop's own line, which can only end it if the latency is 0.
spec fn popped_at(lines: [Line], latency: Int, at: Int) -> [u8]? {
  require 0 <= at < lines.size

  if not needs_value(lines[at]) or is_value_taken(lines, latency, at) { return none }
  due = (try cycle_of(lines[at])) + latency
  source = lines[at + try lines[at..].find_where(line => ends_wait(line, due))]
  if cycle_of(source) is some(cycle) and cycle == due { cell_in(source, :pop_data) } else { none }
}

pub spec fn context_at(lines: [Line], latency: Int, at: Int) -> Context {
  require 0 <= at < lines.size

  Context {
    popped: popped_at(lines, latency, at),
    is_value_taken: is_value_taken(lines, latency, at),
    is_repeat: repeats_cycle(lines, at),
  }
}

// Whether the first of these event lines are understood, and these are their events.
pub spec fn reads_as(lines: [Line], latency: Int, events: [Event<Hex>]) -> Bool {
  events.size <= lines.size and every at, event in events {
    is_understood(lines[at], context_at(lines, latency, at))
      and shows(lines[at], context_at(lines, latency, at), event)
  }
}

pub spec fn are_all_resets(lines: [Line]) -> Bool {
  every line in lines { is_one(line, :reset) }
}

// Whether this is the answer for these event lines, of which the first are read as these events.
pub spec fn answers_lines(
  answer: Answer,
  design: Design,
  latency: Int,
  lines: [Line],
  events: [Event<Hex>],
) -> Bool {
  next = events.size
  reads_as(lines, latency, events) and match answer {
    :passed(summary) => next == lines.size
      and not are_all_resets(lines)
      and is_correct(design, events)
      and summarizes(summary, design, events)
    :failed(number, mismatch) => is_first_mismatch(mismatch, design, events)
      and mismatch.index == next - 1
      and number == lines[next - 1].number
    :unreadable(some(number), problem) => is_correct(design, events)
      and next < lines.size
      and number == lines[next].number
      and is_line_problem(problem, lines[next], context_at(lines, latency, next))
    :unreadable(none, :never_leaves_reset) =>
      next == lines.size and next > 0 and are_all_resets(lines) and is_correct(design, events)
    :unreadable(none, problem) => lines.size == 0 and problem == :no_events
  }
}

pub spec fn is_skipped(text: [u8]) -> Bool {
  text.starts_with("#") or every byte in text { byte == ' ' }
}

// After the header, a `#` may only be the start of an ignored cell.
pub spec fn is_skipped_under(names: [[u8]], text: [u8]) -> Bool {
  is_skipped(text) and not (text.starts_with("#") and could_be_event(names, text))
}

spec fn could_be_event(names: [[u8]], text: [u8]) -> Bool {
  names.size > 0 and names[0].starts_with("_") and cells_of(text).size == names.size
}

// In what follows, `texts` are all of a capture's lines, without their endings.
pub spec fn header_at(texts: [[u8]]) -> Int? { texts.find_where(text => not is_skipped(text)) }

pub spec fn event_lines(texts: [[u8]]) -> [Line] {
  claim result.size <= texts.size
  claim every line in result { 1 <= line.number <= texts.size }

  last = texts.last() else return []
  before = texts[..texts.size - 1]
  header = header_at(before) else return []
  names = cells_of(texts[header])
  if is_skipped_under(names, last) { return event_lines(before) }
  event_lines(before) + [line_of(texts.size, names, last)]
}

pub spec fn has_bad_header(texts: [[u8]]) -> Bool {
  header_at(texts) is some(at) and not is_good_header(cells_of(texts[at]))
}

pub spec fn answers_bad_header(answer: Answer, texts: [[u8]]) -> Bool {
  header_at(texts) is some(at)
    and answer is :unreadable(some(number), problem)
    and number == at + 1
    and is_header_problem(problem, cells_of(texts[at]))
}

// Whether this is the answer for a capture, whose first event lines are read as these events.
pub spec fn is_right_answer(
  answer: Answer,
  design: Design,
  latency: Int,
  texts: [[u8]],
  events: [Event<Hex>],
) -> Bool {
  if has_bad_header(texts) { return answers_bad_header(answer, texts) }
  answers_lines(answer, design, latency, event_lines(texts), events)
}
