// Reads the cells of one line as an event.

import ../promises/capture_rules {
  Context, Line, cycle_of, is_line_problem, is_understood, needs_value, shows, spells,
}
import ../traces/trace { Event }
import ./answer { Problem }
import ./cells { Cells, parse_bit, parse_decimal, parse_hex }
import ./hex { Hex, is_hex }

// A flagged underflow's `pop_data` is never read, and no verdict depends on it. Its event has to
// hold some value, so it holds this one.
const unread_stale_value = hex.zero

// What an event line says. A pop's value may be on a later line, so it's supplied separately.
pub type Row {
  pub readonly line: Int,
  // It's only complete if the row awaits no value and has no problem.
  pub readonly event: Event<Hex>,
  // Whether the line has a good pop whose value hasn't come. Until it does, the event has no pop.
  pub readonly awaits_value: Bool,
  // The first bad cell so far. While a value is awaited, that can only be one after `pop_data`.
  pub readonly problem: Problem?,
  // The line that it was read from, and what it knows of those around that. Only proofs have these.
  pub readonly source: ProofOnly<Line>,
  pub readonly context: ProofOnly<Context>,
}
  claim @line == @source.number and cycle_of(@source) is some(cycle) and cycle == @event.cycle
  claim if @awaits_value {
    needs_value(@source)
      and @context.popped is none
      and not @context.is_value_taken
      and lacks_only_value(@source, @context, @event, @problem)
  } else {
    says(@source, @context, @event, @problem)
  }

spec fn says(line: Line, context: Context, event: Event<Hex>, problem: Problem?) -> Bool {
  found = problem else return is_understood(line, context) and shows(line, context, event)
  is_line_problem(found, line, context)
}

// Whether the line would say this once its pop was given a value, whatever that is.
spec fn lacks_only_value(
  line: Line,
  context: Context,
  event: Event<Hex>,
  problem: Problem?,
) -> Bool {
  every cell: List<u8> {
    every value: Hex {
      if is_hex(cell) and spells(cell, value) {
        says(
          line,
          Context { ..context, popped: cell },
          Event { ..event, pop: :returned(value) },
          problem,
        )
      }
    }
  }
}

// Reads a line, given whether it has the cycle of the event before it, and whether an earlier pop
// has taken that cycle's late value.
pub fn Row.read(cells: Cells, is_repeat: Bool, is_value_taken: Bool) -> Row {
  spec context = Context { is_repeat, is_value_taken }

  claim result.source == cells.source() and result.context == context
  claim result.awaits_value == (needs_value(cells.source()) and not is_value_taken)

  var event = Event<Hex> { cycle: cells.cycle }, awaits_value = false, problem: Problem? = none
  fill(edit event, edit awaits_value, cells, is_repeat, is_value_taken) catch first {
    problem = first
  }

  Row {
    line: cells.line,
    event,
    awaits_value,
    problem,
    source: proof_only(cells.source()),
    context: proof_only(context),
  }
}

// Gives the pop its `pop_data` cell, or none if that's missing.
pub fn Row.supply(edit self, pop_data: [u8]?) {
  proved require @awaits_value

  claim not @awaits_value and @source == old @source
  claim @context == Context { ..old @context, popped: pop_data }

  @awaits_value = false
  @context = proof_only(Context { ..@context, popped: pop_data })
  @event.pop = :returned(popped_value(pop_data)) catch problem {
    @problem = problem
    return
  }
}

fn popped_value(pop_data: [u8]?) -> Hex fails Problem {
  parse_hex(:pop_data, pop_data else fail :missing_value)
}

// Reads the cells in the order of their columns, as far as the first bad one.
fn fill(
  edit event: Event<Hex>,
  edit awaits_value: Bool,
  cells: Cells,
  is_repeat: Bool,
  is_value_taken: Bool,
) fails Problem {
  event.reset = cells.is_set(:reset)
  if event.reset { return }

  if cells.is_set(:push) {
    is_refused = cells.is_set(:refused)
    pushed = parse_hex(:push_data, cells.required_cell(:push_data))
    event.push = if is_refused { :refused(pushed) } else { :accepted(pushed) }
  }

  if cells.is_set(:pop) {
    if cells.is_set(:underflow) {
      event.pop = :underflow(unread_stale_value)
    } else if is_value_taken {
      fail :second_pop
    } else {
      awaits_value = true
    }
  }

  if cells.flag_cell(:empty, is_repeat) is some(cell) { event.empty = parse_bit(:empty, cell) }
  if cells.flag_cell(:full, is_repeat) is some(cell) { event.full = parse_bit(:full, cell) }
  if cells.flag_cell(:count, is_repeat) is some(cell) { event.count = parse_decimal(:count, cell) }
}
