// Holds each pop until a later line gives its value, and holds the rows behind it in their order.

import ../promises/capture_rules { Context, Line, cell_in, cycle_of, ends_wait }
import ./cells { Cells }
import ./row { Row }

// How many cycles after a pop its value appears.
pub type Latency = Int where it >= 0

pub type Backlog { pub readonly latency: Latency, pub readonly rows: Deque<Row> }

pub fn Backlog.new(latency: Latency) -> Backlog { Backlog { latency, rows: Deque() } }

pub fn Backlog.push(edit self, take row: Row) { @rows.push_back(row) }

// Shows the rows the latest line, which may have a pop's value or be too late for it.
pub fn Backlog.offer(edit self, cells: Cells) {
  proved require is_in_order(@rows.items())

  claim @latency == old @latency and @rows.size == old @rows.size
  claim every at in 0..@rows.size {
    was_offered(old @rows[at], @rows[at], cells.source(), @latency)
  }

  row_count = @rows.size
  for at in 0..row_count {
    invariant every seen in 0..at {
      was_offered(old @rows[seen], @rows[seen], cells.source(), @latency)
    }

    invariant every unseen in at..row_count { identical(@rows[unseen], old @rows[unseen]) }

    edit row = @rows[at]
    offer_to(edit row, cells, @latency)

    // If this pop has to wait longer, so do those behind it. The last row is the exception, as its
    // cycle may have gone back.
    if row.awaits_value { return offer_to(edit @rows[row_count - 1], cells, @latency) }
  }
}

// Whether there's a first row, and it isn't waiting.
pub fn Backlog.has_ready_row(self) -> Bool {
  @rows.first() is some(first) and not first.awaits_value
}

pub fn Backlog.take_ready_row(edit self) -> Row {
  proved require @has_ready_row()

  @rows.pop_front() else never
}

fn offer_to(edit row: Row, cells: Cells, latency: Latency) {
  claim was_offered(old row, row, cells.source(), latency)

  if not row.awaits_value { return }
  pop_cycle = cells.cycle - latency
  if pop_cycle == row.event.cycle {
    row.supply(cells.required_cell(:pop_data))
  } else if pop_cycle > row.event.cycle {
    row.supply(none)
  }
}

// Whether no row's cycle goes back, except perhaps the last one's.
pub spec fn is_in_order(rows: [Row]) -> Bool {
  every later in 0..rows.size - 1 {
    every earlier in 0..later { rows[earlier].event.cycle <= rows[later].event.cycle }
  }
}

// Whether this is what becomes of a row once it has seen a line.
pub spec fn was_offered(before: Row, after: Row, line: Line, latency: Int) -> Bool {
  due = before.event.cycle + latency
  if not before.awaits_value or not ends_wait(line, due) { return identical(after, before) }
  popped = if cycle_of(line) is some(cycle) and cycle == due {
    cell_in(line, :pop_data)
  } else {
    none
  }

  not after.awaits_value
    and after.source == before.source
    and after.context == Context { ..before.context, popped }
}
