// Splits an event line into its cells, and reads what one cell holds.

import ../promises/capture_rules {
  Context, Line, cell_for, cell_in, cells_of, cycle_of, is_line_problem,
}
import ./answer { Problem }
import ./columns { Column, Layout, split_cells }
import ./hex { Hex }

// An event line that has the right number of cells and a good cycle.
pub type Cells {
  layout: read Layout,
  all: List<[u8]>,
  pub readonly line: Int,
  pub readonly cycle: Int,
}
  claim @all.size == @layout.width and @cycle >= 0
  claim cycle_of(@source()) is some(cycle) and cycle == @cycle

pub fn Cells.parse(layout: Layout, line: Int, text: [u8]) -> Cells fails Problem {
  spec source = Line {
    number: line,
    names: layout.names,
    cells: cells_of(text),
    could_be_comment: false,
  }

  claim if succeeds { result.source() == source }
  claim if fails problem {
    cycle_of(source) is none and is_line_problem(problem, source, Context {})
  }

  all = split_cells(text, expected: layout.width)
  if all.size != layout.width { fail :wrong_cell_count(layout.width, all.size) }
  cycle = parse_decimal(:cycle, all[layout.position(:cycle) else never])
  Cells { layout, all, line, cycle }
}

pub spec fn Cells.source(self) -> Line {
  Line { number: @line, names: @layout.names, cells: @all, could_be_comment: false }
}

// Returns none if the capture has no such column.
fn Cells.cell(self, column: Column) -> [u8]? {
  claim result == cell_in(@source(), column)
  claim result is not none or not column.is_required

  @all[try @layout.position(column)]
}

pub fn Cells.required_cell(self, column: Column) -> [u8] {
  proved require column.is_required

  claim result == cell_in(@source(), column)

  @cell(column) else never
}

// Returns a flag's cell, or none if there's nothing to check. A design shows its flags once in a
// cycle, so a line that repeats the cycle may leave them blank.
pub fn Cells.flag_cell(self, column: Column, is_repeat: Bool) -> [u8]? {
  proved require column is :empty | :full | :count

  claim result == cell_for(@source(), Context { is_repeat }, column)

  cell = try @cell(column)
  if is_repeat and cell.is_empty() { none } else { cell }
}

// Whether a column holds 1 on this line. A column that the capture doesn't have counts as 0.
pub fn Cells.is_set(self, column: Column) -> Bool fails Problem {
  cell = @cell(column) else return false
  parse_bit(column, cell)
}

pub fn parse_bit(column: Column, cell: [u8]) -> Bool fails Problem {
  match cell {
    ['0'] => false
    ['1'] => true
    else => fail bad_cell(column, cell)
  }
}

pub fn parse_decimal(column: Column, cell: [u8]) -> Int fails Problem {
  cell.parse_digits(10) else fail bad_cell(column, cell)
}

pub fn parse_hex(column: Column, cell: [u8]) -> Hex fails Problem {
  Hex.parse(cell) else fail bad_cell(column, cell)
}

fn bad_cell(column: Column, cell: [u8]) -> Problem { :bad_cell(column, cell.utf8_lossy()) }
