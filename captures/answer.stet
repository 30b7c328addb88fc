// What the check of a capture reports.

import ../traces/verdict { Mismatch, Summary, Verdict, as_item }
import ./columns { Column }
import ./hex { Hex }

// The numbers are those of lines, from 1. A capture with no events, or only resets, has no line to
// name.
pub type Answer = passed(Summary) | failed(Int, Mismatch<Hex>) | unreadable(Int?, Problem)

// Why a capture is unreadable.
pub type Problem =
  | unknown_column(Text)
  | repeated_column(Column)
  | missing_column(Column)
  // A line begins with `#`, but has a cell for each column, and the first of those is ignored.
  | comment_or_event
  // A line should have had the first number of cells, and has the second.
  | wrong_cell_count(Size, Size)
  // A cell that had to be read holds this.
  | bad_cell(Column, Text)
  // No line gives the value of a pop that returned one as good.
  | missing_value
  // With a latency, a good pop follows another in its cycle, and nothing says which value is whose.
  | second_pop
  | no_events
  // Every event is a reset.
  | never_leaves_reset

// Returns the line that the answer names, if there is one.
pub fn Answer.line(self) -> Int? {
  match self {
    :passed(_) => none
    :failed(line, _) => line
    :unreadable(line, _) => line
  }
}

Answer is Shown {
  fn text(self) -> Text {
    match self {
      :passed(summary) => "{Verdict<Hex>.passed(summary)}"
      :failed(line, mismatch) => "FAILED: line {line}, {mismatch}"
      :unreadable(some(line), problem) => "UNREADABLE: line {line}: {problem}"
      :unreadable(none, problem) => "UNREADABLE: {problem}"
    }
  }
}

Problem is Shown {
  fn text(self) -> Text {
    match self {
      :unknown_column(name) => "unknown column {as_item(name)}"
      :repeated_column(column) => "repeated column \"{column.name}\""
      :missing_column(column) => "missing column \"{column.name}\""
      :comment_or_event => "this line could be a comment or an event"
      :wrong_cell_count(expected, found) => "expected {expected} cells, found {found}"
      :bad_cell(column, cell) => "{column.name} is {as_item(cell)}"
      :missing_value => "the pop's value is missing"
      :second_pop => "a second pop in one cycle has no value of its own"
      :no_events => "the capture has no events"
      :never_leaves_reset => "the capture never leaves reset"
    }
  }
}
