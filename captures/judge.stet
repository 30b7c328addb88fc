// Replays a capture's event lines in order as they're completed, and gives the answer for them.

part proofs/judge

import ../mode { Mode }
import ../promises/capture_rules {
  Context, Line, answers_lines, context_at, cycle_of, ends_wait, has_popped_in, is_line_problem,
  is_value_taken, needs_value, reads_as, repeats_cycle,
}
import ../promises/trace_rules { Design, is_correct }
import ../traces/scoreboard { Scoreboard, cycle_fault }
import ../traces/trace { Event }
import ./answer { Answer, Problem }
import ./backlog { Backlog, Latency, is_in_order, was_offered }
import ./cells { Cells }
import ./current_cycle { CurrentCycle }
import ./hex { Hex }
import ./row { Row }

// A line is read in its cycle, waits in the backlog, and then goes to the scoreboard.
pub type Judge {
  cycle: CurrentCycle,
  backlog: Backlog,
  board: Scoreboard<Hex>,
  // Whether the backlog ends with a cycle that the scoreboard will refuse. No later line can then
  // be the first problem, so none is kept, and a stuck cycle counter can't fill the memory.
  is_closed: Bool = false,
  // Whether an event that isn't a reset has been replayed.
  has_left_reset: Bool = false,
  // Every event line that it has been given. Only proofs have this.
  pub readonly lines: ProofOnly<List<Line>> = proof_only([]),
}
  claim @has_left_reset == any event in @events() { not event.reset }

pub spec fn Judge.design(self) -> Design { scoreboard.design_of(@board) }

pub spec fn Judge.latency(self) -> Int { @backlog.latency }

pub spec fn Judge.events(self) -> [Event<Hex>] { @board.observed }

pub fn Judge.new(capacity: Size, mode: Mode, latency: Latency) -> Judge {
  claim result.is_unsettled() and result.lines.size == 0
  claim result.design() == mode.design(capacity) and result.latency() == latency

  Judge {
    cycle: CurrentCycle.new(),
    backlog: Backlog.new(latency),
    board: Scoreboard<Hex>.new(capacity, mode),
  }
}

// Adds an event line, and returns the answer if that settles it.
pub fn Judge.add(edit self, cells: Cells) -> Answer? {
  proved require @is_unsettled()

  claim @lines == old @lines + [cells.source()]
  claim @design() == (old self).design() and @latency() == (old self).latency()
  claim if result is some(answer) {
    is_final(answer, @design(), @latency(), @lines, @events())
  } else {
    @is_unsettled()
  }

  @keep(cells)
  @offer(cells)
  row_count = @backlog.rows.size
  for replayed in 0..row_count {
    invariant is_consistent(self, @lines.size) and @backlog.rows.size == row_count - replayed

    if not @backlog.has_ready_row() { break }
    if @replay_first() is some(answer) { return answer }
  }

  none
}

// Returns the answer if the next line has this problem, which leaves it with no cycle to go by.
pub fn Judge.answer_at_bad_line(self, line: Int, problem: Problem) -> Answer {
  proved require @is_unsettled()

  claim every next: Line {
    if next.number == line
        and cycle_of(next) is none
        and is_line_problem(problem, next, Context {}) {
      is_final(result, @design(), @latency(), @lines + [next], @events())
    }
  }

  @missing_value() else :unreadable(line, problem)
}

// Returns the answer if the capture ends here.
pub fn Judge.answer_at_end(self) -> Answer {
  proved require @is_unsettled()

  claim answers_lines(result, @design(), @latency(), @lines, @events())

  if @missing_value() is some(answer) { return answer }

  // A mismatch would have settled the answer already.
  :passed(summary) = @board.verdict() else never
  if summary.events == 0 { return :unreadable(none, :no_events) }
  if @has_left_reset { :passed(summary) } else { :unreadable(none, :never_leaves_reset) }
}

// Returns the answer if a pop is still waiting when no more values can come. Between lines, the
// backlog is empty unless it begins with such a pop.
fn Judge.missing_value(self) -> Answer? {
  :unreadable((try @backlog.rows.first()).line, :missing_value)
}

// Reads a line into the backlog, unless that's closed.
fn Judge.keep(edit self, cells: Cells) {
  proved require is_consistent(self, @lines.size)

  claim @lines == old @lines + [cells.source()]
  claim identical(@board, old @board) and @latency() == (old self).latency()
  claim is_consistent(self, @lines.size - 1)

  proof stays_read(@lines, @latency(), @events(), cells.source())

  @lines = proof_only(@lines + [cells.source()])
  if @is_closed { return }
  @is_closed = cycle_fault(@board, @cycle.number, cells.cycle) is not none
  @backlog.push(@cycle.read(cells, @backlog.latency))
}

// Brings the backlog up to date with the latest line, even if that line wasn't kept.
fn Judge.offer(edit self, cells: Cells) {
  proved require is_consistent(self, @lines.size - 1), @lines.last() == cells.source()

  claim identical(self, Judge { ..old self, backlog: @backlog })
    and @latency() == (old self).latency()
  claim is_consistent(self, @lines.size)

  spec before = @backlog.rows.items()
  @backlog.offer(cells)
  proof all_stay_tracked(before, @backlog.rows.items(), @lines, @latency(), @events().size)
}

// Replays the backlog's first row, and returns the answer if it's unreadable or wrong.
fn Judge.replay_first(edit self) -> Answer? {
  proved require @backlog.has_ready_row(), is_consistent(self, @lines.size)

  claim @lines == old @lines
    and @design() == (old self).design()
    and @latency() == (old self).latency()
  claim @backlog.rows.size == old @backlog.rows.size - 1
  claim if result is some(answer) {
    is_final(answer, @design(), @latency(), @lines, @events())
  } else {
    is_consistent(self, @lines.size)
  }

  row = @backlog.take_ready_row()
  if row.problem is some(problem) { return :unreadable(row.line, problem) }
  @board.observe(row.event)
  if not row.event.reset { @has_left_reset = true }
  if @board.verdict() is :failed(mismatch) { :failed(row.line, mismatch) } else { none }
}
