// Gives each pop its value from a later line, and replays the lines in order as they're completed.

import ./answer { Answer, Problem }
import ./fifoscore { Mode, Scoreboard }
import ./hex { Hex }
import ./row { Cells, Row }
import ./rules { is_correct }

// How many cycles after a pop its value appears.
pub type Latency = Int where it >= 0

pub type Backlog {
  mode: Mode,
  latency: Latency,
  board: Scoreboard<Hex>,
  // The event lines that haven't been replayed. The first awaits its value, and holds up the rest.
  rows: Deque<Row>,
  // Whether the last of those rows has a cycle that the scoreboard will refuse. No later line can
  // then be the first problem, so none is kept, and a stuck cycle counter can't fill the memory.
  is_closed: Bool = false,
}

pub fn Backlog.new(capacity: Size, mode: Mode, latency: Latency) -> Backlog {
  Backlog { mode, latency, board: Scoreboard<Hex>.new(capacity, mode), rows: Deque() }
}

// Adds an event line, and returns the answer if that settles it.
pub fn Backlog.add(edit self, cells: Cells) -> Answer? {
  proved require @has_no_mismatch()

  claim result is not none or @has_no_mismatch()

  if not @is_closed {
    @is_closed =
      @rows.last() is some(last) and not is_in_order(last.event.cycle, cells.cycle, @mode)
    @rows.push_back(Row.read(cells))
  }

  // Values come due from the front, since the cycles are in order. The last row is the exception,
  // as its cycle may have gone back.
  if edit @rows.last() is some(last) { offer(edit last, cells, @latency) }
  while edit @rows.first() is some(first) {
    invariant @has_no_mismatch()

    offer(edit first, cells, @latency)
    if first.awaits_value { break }
    if judge(edit @board, first) is some(answer) { return answer }
    @rows.pop_front()
  }

  none
}

// Returns the answer if the next line has a bad cycle or the wrong number of cells.
pub fn Backlog.answer_at_break(self, line: Int, problem: Problem) -> Answer {
  if @rows.first() is some(first) {
    :unreadable(first.line, :missing_value)
  } else {
    :unreadable(line, problem)
  }
}

// Returns the answer if the capture ends here.
pub fn Backlog.answer_at_end(self) -> Answer {
  proved require @has_no_mismatch()

  if @rows.first() is some(first) { return :unreadable(first.line, :missing_value) }

  // A mismatch would have settled the answer already.
  :passed(summary) = @board.verdict() else never
  if summary.events == 0 { :unreadable(none, :no_events) } else { :passed(summary) }
}

pub spec fn Backlog.has_no_mismatch(self) -> Bool { is_correct(@board.design(), @board.observed) }

fn is_in_order(before: Int, cycle: Int, mode: Mode) -> Bool {
  before < cycle or (before == cycle and mode.allows_cycle_repeats)
}

// Shows a row its own line or a later one, which may have its value or be too late for it.
fn offer(edit row: Row, cells: Cells, latency: Latency) {
  if not row.awaits_value { return }
  pop_cycle = cells.cycle - latency
  if pop_cycle == row.event.cycle {
    row.supply(cells.required(:pop_data))
  } else if pop_cycle > row.event.cycle {
    row.supply(none)
  }
}

// Replays a row that awaits nothing, and returns the answer if it's unreadable or wrong.
fn judge(edit board: Scoreboard<Hex>, row: Row) -> Answer? {
  if row.problem is some(problem) { return :unreadable(row.line, problem) }
  board.observe(row.event)
  if board.verdict() is :failed(mismatch) { :failed(row.line, mismatch) } else { none }
}
