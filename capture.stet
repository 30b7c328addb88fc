// Checks the text of a capture, a line at a time.

import ./answer { Answer }
import ./columns { Layout }
import ./fifoscore { Mode, Scoreboard, strict }
import ./hex { Hex }
import ./row { Cells, Row }

// Checks a capture that's too long to keep in memory.
pub type CaptureChecker {
  board: Scoreboard<Hex>,
  line_count: Int = 0,
  // This is none until a line has named the columns.
  layout: Layout? = none,
  // The answer, once no later line can change it.
  first_problem: Answer? = none,
}

pub fn CaptureChecker.new(capacity: Size, mode: Mode = strict) -> CaptureChecker {
  CaptureChecker { board: Scoreboard<Hex>.new(capacity, mode) }
}

// Adds the next line, with or without its LF or CRLF. A text of several lines adds them all.
pub fn CaptureChecker.add_line(edit self, text: [u8]) {
  var rest = text
  loop {
    (line, after) = rest.cut('\n')
    rest = after else return @take_line(line)
    @take_line(line.strip_suffix("\r") else line)
    if rest.is_empty() { return }
  }
}

// Returns the answer for a capture that ends here. More lines can be added afterward.
pub fn CaptureChecker.answer(self) -> Answer {
  if @first_problem is some(answer) { return answer }

  // A mismatch would have been the first problem.
  :passed(summary) = @board.verdict() else never
  if summary.events == 0 { :unreadable(none, :no_events) } else { :passed(summary) }
}

fn CaptureChecker.take_line(edit self, line: [u8]) {
  if @first_problem is not none { return }
  @line_count = @line_count.checked_add(1) else out_of_lines()
  if line.starts_with("#") or line.all(byte => byte == ' ') { return }

  {
    layout = @layout else {
      @layout = Layout.parse(line)
      return
    }

    cells = Cells.parse(layout, line)
    var row = Row.read(cells)
    if row.awaits_value { row.supply(cells.required(:pop_data)) }
    @first_problem = judge(edit @board, @line_count, row)
  } catch problem {
    @first_problem = :unreadable(@line_count, problem)
  }
}

// Replays a row that has all its values, and returns the answer if it's unreadable or wrong.
fn judge(edit board: Scoreboard<Hex>, line: Int, row: Row) -> Answer? {
  if row.problem is some(problem) { return :unreadable(line, problem) }
  board.observe(row.event)
  if board.verdict() is :failed(mismatch) { :failed(line, mismatch) } else { none }
}

pub fn out_of_lines() -> never { panic("a capture can't have more than 2^63 - 1 lines") }
