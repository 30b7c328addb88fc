// Reads one event line of a capture.

import ./answer { Problem }
import ./columns { Column, Layout, split_cells }
import ./hex { Hex }
import ./trace { Event }

// An event line that has the right number of cells, and a good cycle.
pub type Cells { layout: read Layout, all: List<[u8]>, pub readonly cycle: Int }
  claim @all.size == @layout.width and @cycle >= 0

pub fn Cells.parse(layout: Layout, line: [u8]) -> Cells fails Problem {
  all = split_cells(line)
  if all.size != layout.width { fail :wrong_cell_count(layout.width, all.size) }
  cycle = decimal(:cycle, all[layout.position(:cycle) else never])
  Cells { layout, all, cycle }
}

// What an event line says. A pop's value may be on a later line, so it's supplied separately.
pub data Row {
  line: Int,
  // It's only complete if the row awaits no value and has no problem.
  event: Event<Hex>,
  awaits_value: Bool = false,
  // The first bad cell so far. While a value is awaited, that can only be one after `pop_data`.
  problem: Problem? = none,
}

pub fn Row.read(line: Int, cells: Cells) -> Row {
  var row = Row { line, event: Event { cycle: cells.cycle } }
  row.fill(cells) catch problem { row.problem = problem }
  row
}

// Gives the pop its `pop_data` cell, or none if that's missing.
pub fn Row.supply(edit self, pop_data: [u8]?) {
  @awaits_value = false
  @event.pop = :returned(popped_value(pop_data)) catch problem {
    @problem = problem
    return
  }
}

fn popped_value(pop_data: [u8]?) -> Hex fails Problem {
  value(:pop_data, pop_data else fail :missing_value)
}

// Reads the cells in the order of their columns, as far as the first bad one.
fn Row.fill(edit self, cells: Cells) fails Problem {
  if cells.bit(:push) == true {
    is_refused = cells.bit(:refused) == true
    pushed = value(:push_data, cells.required(:push_data))
    @event.push = if is_refused { :refused(pushed) } else { :accepted(pushed) }
  }

  if cells.bit(:pop) == true {
    // A stale value is neither read nor checked, so any number can stand for it.
    if cells.bit(:underflow) == true {
      @event.pop = :underflow(hex.zero)
    } else {
      @awaits_value = true
    }
  }

  @event.empty = cells.bit(:empty)
  @event.full = cells.bit(:full)
  if cells.get(:count) is some(cell) { @event.count = decimal(:count, cell) }
}

// Returns none if the capture has no such column.
fn Cells.get(self, column: Column) -> [u8]? { @all[try @layout.position(column)] }

pub fn Cells.required(self, column: Column) -> [u8] {
  proved require column.is_required

  @get(column) else never
}

fn Cells.bit(self, column: Column) -> Bool? fails Problem {
  match try @get(column) {
    ['0'] => false
    ['1'] => true
    cell => fail bad_cell(column, cell)
  }
}

fn decimal(column: Column, cell: [u8]) -> Int fails Problem {
  cell.parse_digits(10) else fail bad_cell(column, cell)
}

fn value(column: Column, cell: [u8]) -> Hex fails Problem {
  Hex.parse(cell) else fail bad_cell(column, cell)
}

fn bad_cell(column: Column, cell: [u8]) -> Problem { :bad_cell(column, cell.utf8_lossy()) }
