// The columns of a capture, and the line that names them.

import ../promises/capture_rules { cells_of, has_good_names, is_good_header, is_header_problem }
import ./answer { Problem }

// Of several missing columns or bad cells, the first in this order is reported.
pub table Column | is_required: Bool {
  cycle          | true
  reset          | false
  push           | true
  refused        | false
  push_data      | true
  pop            | true
  underflow      | false
  pop_data       | true
  empty          | false
  full           | false
  count          | false
}

const column_count = Column.all.size

// How many cells a capture's lines have, and which of them holds each column.
pub type Layout {
  pub readonly width: Size,
  positions: [Size?; column_count],
  pub readonly is_first_ignored: Bool,
  // The header's cells. Only proofs have this.
  pub readonly names: ProofOnly<List<List<u8>>>,
}
  claim is_good_header(@names) and @width == @names.size
  claim @is_first_ignored == (@names.size > 0 and @names[0].starts_with("_"))
  claim every column: Column { @positions[Int(column)] == @names.find(column.name.bytes) }

// Reads the line that names the columns.
pub fn Layout.parse(header: [u8]) -> Layout fails Problem {
  claim if succeeds { result.names == cells_of(header) }
  claim if fails problem { is_header_problem(problem, cells_of(header)) }

  names = split_cells(header)
  var positions: [Size?; column_count] = [none; column_count]
  for at, name in names {
    invariant has_good_names(names, at)
    invariant every column: Column {
      positions[Int(column)] == names[..at].find(column.name.bytes)
    }

    if name.starts_with("_") { continue }
    column = column_named(name) else fail :unknown_column(name.utf8_lossy())
    if positions[Int(column)] is not none { fail :repeated_column(column) }
    positions[Int(column)] = at
  }

  for column in Column.all {
    if column.is_required and positions[Int(column)] is none { fail :missing_column(column) }
  }

  is_first_ignored = names.first() is some(first) and first.starts_with("_")
  Layout { width: names.size, positions, is_first_ignored, names: proof_only(cells_of(header)) }
}

pub fn Layout.position(self, column: Column) -> Size? { @positions[Int(column)] }

// A caller that knows how many cells to expect saves the list from growing.
pub fn split_cells(line: [u8], expected: Size = 0) -> List<[u8]> {
  claim result == cells_of(line)

  var cells = List<[u8]>()
  cells.reserve(expected)
  for cell in line.split(',') { cells.push(cell.trim_chars(" ")) }
  cells
}

fn column_named(name: [u8]) -> Column? {
  claim every column: Column { (result == column) == (name == column.name.bytes) }

  Column.all.first_where(column => column.name.bytes == name)
}
