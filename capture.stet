// Checks the text of a capture, a line at a time.

import ./answer { Answer }
import ./backlog { Backlog, Latency }
import ./columns { Layout }
import ./fifoscore { Mode, strict }
import ./row { Cells }

// Checks a capture that's too long to keep in memory.
pub type CaptureChecker {
  backlog: Backlog,
  line_count: Int = 0,
  // This is none until a line has named the columns.
  layout: Layout? = none,
  // The answer, once no later line can change it.
  first_problem: Answer? = none,
}
  claim @first_problem is not none or @backlog.is_unsettled()

pub fn CaptureChecker.new(
  capacity: Size,
  mode: Mode = strict,
  latency: Latency = 0,
) -> CaptureChecker {
  CaptureChecker { backlog: Backlog.new(capacity, mode, latency) }
}

// Adds the next line, with or without its LF or CRLF. A text of several lines adds them all.
pub fn CaptureChecker.add_line(edit self, text: [u8]) {
  var rest = text
  loop {
    (line, after) = rest.cut('\n')
    rest = after else return @take_line(line)
    @take_line(line.strip_suffix("\r") else line)
    if rest.is_empty() { return }
  }
}

// Returns the answer for a capture that ends here. More lines can be added afterward.
pub fn CaptureChecker.answer(self) -> Answer { @first_problem else @backlog.answer_at_end() }

fn CaptureChecker.take_line(edit self, line: [u8]) {
  if @first_problem is not none { return }
  @line_count = @line_count.checked_add(1) else out_of_lines()
  if line.starts_with("#") or line.all(byte => byte == ' ') { return }

  {
    layout = @layout else {
      @layout = Layout.parse(line)
      return
    }

    @first_problem = @backlog.add(Cells.parse(layout, @line_count, line))
  } catch problem {
    @first_problem = @backlog.answer_at_break(@line_count, problem)
  }
}

pub fn out_of_lines() -> never { panic("a capture can't have more than 2^63 - 1 lines") }
