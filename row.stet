// Reads one event line of a capture.

import ./answer { Problem }
import ./capture_rules {
  Context, Line, cell_for, cell_in, line_of, cycle_of, is_line_problem, is_understood, needs_value,
  shows,
}
import ./columns { Column, Layout, split_cells }
import ./hex { Hex }
import ./trace { Event }

// An event line that has the right number of cells and a good cycle, and can't be a comment.
pub type Cells {
  layout: read Layout,
  all: List<[u8]>,
  pub readonly line: Int,
  pub readonly cycle: Int,
}
  claim @all.size == @layout.width and @cycle >= 0
  claim cycle_of(@source()) is some(cycle) and cycle == @cycle

pub fn Cells.parse(layout: Layout, line: Int, text: [u8]) -> Cells fails Problem {
  spec source = line_of(line, layout.names, text)

  claim if succeeds { result.source() == source }
  claim if fails problem {
    cycle_of(source) is none and is_line_problem(problem, source, Context {})
  }

  all = split_cells(text)
  if all.size != layout.width { fail :wrong_cell_count(layout.width, all.size) }
  if text.starts_with("#") { fail :comment_or_event }
  cycle = decimal(:cycle, all[layout.position(:cycle) else never])
  Cells { layout, all, line, cycle }
}

pub spec fn Cells.source(self) -> Line {
  Line { number: @line, names: @layout.names, cells: @all, could_be_comment: false }
}

// What an event line says. A pop's value may be on a later line, so it's supplied separately.
pub type Row {
  pub readonly line: Int,
  // It's only complete if the row awaits no value and has no problem.
  pub readonly event: Event<Hex>,
  pub readonly awaits_value: Bool,
  // The first bad cell so far. While a value is awaited, that can only be one after `pop_data`.
  pub readonly problem: Problem?,
  // The line that it was read from, and what it knows of those around that. Only proofs have these.
  pub readonly source: ProofOnly<Line>,
  pub readonly context: ProofOnly<Context>,
}
  claim @line == @source.number and cycle_of(@source) is some(cycle) and cycle == @event.cycle
  // A row that awaits its value is as it would be if that were 0.
  claim if @awaits_value {
    needs_value(@source)
      and @context.popped is none
      and not @context.is_value_taken
      and says(@source, Context { ..@context, popped: ['0'] }, @event, @problem)
  } else {
    says(@source, @context, @event, @problem)
  }

pub spec fn says(line: Line, context: Context, event: Event<Hex>, problem: Problem?) -> Bool {
  found = problem else return is_understood(line, context) and shows(line, context, event)
  is_line_problem(found, line, context)
}

// Reads a line, given whether it has the cycle of the event before it, and whether an earlier pop
// has taken that cycle's late value.
pub fn Row.read(cells: Cells, is_repeat: Bool, is_value_taken: Bool) -> Row {
  spec context = Context { is_repeat, is_value_taken }

  claim result.source == cells.source() and result.context == context
  claim result.awaits_value == (needs_value(cells.source()) and not is_value_taken)

  var event = Event<Hex> { cycle: cells.cycle }, problem: Problem? = none
  fill(edit event, cells, is_repeat, is_value_taken) catch first { problem = first }
  awaits_value = event.pop is some(:returned(_))
  Row {
    line: cells.line,
    event,
    awaits_value,
    problem,
    source: proof_only(cells.source()),
    context: proof_only(context),
  }
}

// Gives the pop its `pop_data` cell, or none if that's missing.
pub fn Row.supply(edit self, pop_data: [u8]?) {
  proved require @awaits_value

  claim not @awaits_value and @source == old @source
  claim @context == Context { ..old @context, popped: pop_data }

  @awaits_value = false
  @context = proof_only(Context { ..@context, popped: pop_data })
  @event.pop = :returned(popped_value(pop_data)) catch problem {
    @problem = problem
    return
  }
}

fn popped_value(pop_data: [u8]?) -> Hex fails Problem {
  value(:pop_data, pop_data else fail :missing_value)
}

// Reads the cells in the order of their columns, as far as the first bad one.
fn fill(edit event: Event<Hex>, cells: Cells, is_repeat: Bool, is_value_taken: Bool) fails Problem {
  event.reset = cells.bit(:reset) == true
  if event.reset { return }

  if cells.bit(:push) == true {
    is_refused = cells.bit(:refused) == true
    pushed = value(:push_data, cells.required(:push_data))
    event.push = if is_refused { :refused(pushed) } else { :accepted(pushed) }
  }

  // A stale value is never read, and a good one is supplied later.
  if cells.bit(:pop) == true {
    is_stale = cells.bit(:underflow) == true
    if is_value_taken and not is_stale { fail :second_pop }
    event.pop = if is_stale { :underflow(hex.zero) } else { :returned(hex.zero) }
  }

  if cells.flag(:empty, is_repeat) is some(cell) { event.empty = bit(:empty, cell) }
  if cells.flag(:full, is_repeat) is some(cell) { event.full = bit(:full, cell) }
  if cells.flag(:count, is_repeat) is some(cell) { event.count = decimal(:count, cell) }
}

// Returns none if the capture has no such column.
fn Cells.get(self, column: Column) -> [u8]? {
  claim result == cell_in(@source(), column)
  claim result is not none or not column.is_required

  @all[try @layout.position(column)]
}

pub fn Cells.required(self, column: Column) -> [u8] {
  proved require column.is_required

  claim result == cell_in(@source(), column)

  @get(column) else never
}

// Returns none if there's nothing to check. A design shows its flags once in a cycle, so a line
// that repeats the cycle may leave them blank.
fn Cells.flag(self, column: Column, is_repeat: Bool) -> [u8]? {
  proved require column is :empty | :full | :count

  claim result == cell_for(@source(), Context { is_repeat }, column)

  cell = try @get(column)
  if is_repeat and cell.is_empty() { none } else { cell }
}

fn Cells.bit(self, column: Column) -> Bool? fails Problem { bit(column, try @get(column)) }

fn bit(column: Column, cell: [u8]) -> Bool fails Problem {
  match cell {
    ['0'] => false
    ['1'] => true
    else => fail bad_cell(column, cell)
  }
}

fn decimal(column: Column, cell: [u8]) -> Int fails Problem {
  cell.parse_digits(10) else fail bad_cell(column, cell)
}

fn value(column: Column, cell: [u8]) -> Hex fails Problem {
  Hex.parse(cell) else fail bad_cell(column, cell)
}

fn bad_cell(column: Column, cell: [u8]) -> Problem { :bad_cell(column, cell.utf8_lossy()) }
