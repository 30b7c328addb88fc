// Gives each pop its value from a later line, and replays the lines in order as they're completed.

part proofs/backlog

import ./answer { Answer, Problem }
import ./capture_rules {
  Context, Line, answers_lines, context_at, cycle_of, ends_wait, has_popped_in, is_line_problem,
  is_value_taken, needs_value, reads_as, repeats_cycle,
}
import ./cells { Cells }
import ./hex { Hex }
import ./mode { Mode }
import ./row { Row }
import ./rules { Design, is_correct }
import ./scoreboard { Scoreboard }
import ./trace { Event }

// How many cycles after a pop its value appears.
pub type Latency = Int where it >= 0

pub type Backlog {
  mode: Mode,
  pub readonly latency: Latency,
  board: Scoreboard<Hex>,
  // The event lines that haven't been replayed. The first awaits its value, and holds up the rest.
  rows: Deque<Row>,
  // Whether the last of those rows has a cycle that the scoreboard will refuse. No later line can
  // then be the first problem, so none is kept, and a stuck cycle counter can't fill the memory.
  is_closed: Bool = false,
  // The cycle of the last line that was kept, and whether a good pop has come since that changed.
  last_cycle: Int? = none,
  has_popped: Bool = false,
  // Whether an event that isn't a reset has been replayed.
  has_left_reset: Bool = false,
  // Every event line that it has been given. Only proofs have this.
  pub readonly lines: ProofOnly<List<Line>> = proof_only([]),
}
  claim @design().may_repeat_cycle == @mode.allows_cycle_repeats
  claim @has_left_reset == any event in @events() { not event.reset }

pub spec fn Backlog.design(self) -> Design { @board.design() }

pub spec fn Backlog.events(self) -> [Event<Hex>] { @board.observed }

pub fn Backlog.new(capacity: Size, mode: Mode, latency: Latency) -> Backlog {
  claim result.is_unsettled() and result.lines.size == 0
  claim result.design() == mode.design(capacity) and result.latency == latency

  Backlog { mode, latency, board: Scoreboard<Hex>.new(capacity, mode), rows: Deque() }
}

// Adds an event line, and returns the answer if that settles it.
pub fn Backlog.add(edit self, cells: Cells) -> Answer? {
  proved require @is_unsettled()

  claim @lines == old @lines + [cells.source()]
  claim @design() == (old self).design() and @latency == old @latency
  claim if result is some(answer) {
    is_final(answer, @design(), @latency, @lines, @events())
  } else {
    @is_unsettled()
  }

  @keep(cells)

  // Values come due from the front, since the cycles are in order. The last row is the exception,
  // as its cycle may have gone back.
  @offer(@rows.size - 1, cells)
  row_count = @rows.size
  for replayed in 0..row_count {
    invariant @rows.size == row_count - replayed

    // Every row has been offered the earlier lines, and the last has been offered this one too.
    invariant is_consistent(self, @lines.size - 1)
    invariant @rows.size == 0 or is_current(self, @rows.size - 1)

    @offer(0, cells)
    if @rows[0].awaits_value { break }
    if @replay_first() is some(answer) { return answer }
  }

  none
}

// Returns the answer if the next line has a bad cycle or the wrong number of cells, or could be a
// comment.
pub fn Backlog.answer_at_break(self, line: Int, problem: Problem) -> Answer {
  proved require @is_unsettled()

  claim every next: Line {
    if next.number == line
        and cycle_of(next) is none
        and is_line_problem(problem, next, Context {}) {
      is_final(result, @design(), @latency, @lines + [next], @events())
    }
  }

  if @rows.first() is some(first) {
    :unreadable(first.line, :missing_value)
  } else {
    :unreadable(line, problem)
  }
}

// Returns the answer if the capture ends here.
pub fn Backlog.answer_at_end(self) -> Answer {
  proved require @is_unsettled()

  claim answers_lines(result, @design(), @latency, @lines, @events())

  if @rows.first() is some(first) { return :unreadable(first.line, :missing_value) }

  // A mismatch would have settled the answer already.
  :passed(summary) = @board.verdict() else never
  if summary.events == 0 { return :unreadable(none, :no_events) }
  if @has_left_reset { :passed(summary) } else { :unreadable(none, :never_leaves_reset) }
}

fn Backlog.keep(edit self, cells: Cells) {
  proved require is_consistent(self, @lines.size)

  claim @lines == old @lines + [cells.source()] and @rows.size > 0
  claim identical(@board, old @board) and @latency == old @latency
  claim is_consistent(self, @lines.size - 1)

  proof { stays_read(@lines, @latency, @events(), cells.source()) }

  @lines = proof_only(@lines + [cells.source()])
  if @is_closed { return }
  @is_closed = @rows.last() is some(last) and not is_in_order(last.event.cycle, cells.cycle, @mode)

  is_repeat = @last_cycle == cells.cycle
  if not is_repeat { @has_popped = false }
  row = Row.read(cells, is_repeat, is_value_taken: @has_popped and @latency > 0)
  @last_cycle = cells.cycle
  if row.awaits_value { @has_popped = true }
  @rows.push_back(row)
}

fn is_in_order(before: Int, cycle: Int, mode: Mode) -> Bool {
  before < cycle or (before == cycle and mode.allows_cycle_repeats)
}

// Shows a row the latest line, which may have its value or be too late for it.
fn Backlog.offer(edit self, at: Size, cells: Cells) {
  proved require at < @rows.size, is_consistent(self, @lines.size - 1)
  proved require @lines[@lines.size - 1] == cells.source()

  claim identical(self, Backlog { ..old self, rows: @rows }) and @rows.size == old @rows.size
  claim every other in 0..@rows.size { other == at or identical(@rows[other], old @rows[other]) }
  claim is_consistent(self, @lines.size - 1) and is_current(self, at)

  edit row = @rows[at]
  if not row.awaits_value { return }
  pop_cycle = cells.cycle - @latency
  if pop_cycle == row.event.cycle {
    row.supply(cells.required_cell(:pop_data))
  } else if pop_cycle > row.event.cycle {
    row.supply(none)
  }
}

// Replays the first row, and returns the answer if it's unreadable or wrong.
fn Backlog.replay_first(edit self) -> Answer? {
  proved require @rows.size > 0, not @rows[0].awaits_value, is_consistent(self, @lines.size - 1)

  claim @lines == old @lines and @design() == (old self).design() and @latency == old @latency
  claim identical(@rows.items(), (old @rows).items()[1..])
  claim if result is some(answer) {
    is_final(answer, @design(), @latency, @lines, @events())
  } else {
    is_consistent(self, @lines.size - 1) and @events().size == (old self).events().size + 1
  }

  row = @rows.pop_front() else never
  if row.problem is some(problem) { return :unreadable(row.line, problem) }
  @board.observe(row.event)
  if not row.event.reset { @has_left_reset = true }
  if @board.verdict() is :failed(mismatch) { :failed(row.line, mismatch) } else { none }
}
