// The columns of a capture, and the line that names them.

import ./answer { Problem }

// Of several missing columns or bad cells, the first in this order is reported.
pub table Column | is_required: Bool {
  cycle          | true
  push           | true
  refused        | false
  push_data      | true
  pop            | true
  underflow      | false
  pop_data       | true
  empty          | false
  full           | false
  count          | false
}

// How many cells a capture's lines have, and which of them holds each column.
pub type Layout { pub readonly width: Size, positions: [Size?; 10] }
  claim every column: Column {
    if @positions[Int(column)] is some(at) { at < @width } else { not column.is_required }
  }

// Reads the line that names the columns.
pub fn Layout.parse(header: [u8]) -> Layout fails Problem {
  names = split_cells(header)
  var positions: [Size?; 10] = [none; 10]
  for at, name in names {
    if name.starts_with("_") { continue }
    column = column_named(name) else fail :unknown_column(name.utf8_lossy())
    if positions[Int(column)] is not none { fail :repeated_column(column) }
    positions[Int(column)] = at
  }

  for column in Column.all {
    if column.is_required and positions[Int(column)] is none { fail :missing_column(column) }
  }

  Layout { width: names.size, positions }
}

pub fn Layout.position(self, column: Column) -> Size? { @positions[Int(column)] }

pub fn split_cells(line: [u8]) -> List<[u8]> { line.split(',').map(cell => cell.trim_chars(" ")) }

fn column_named(name: [u8]) -> Column? {
  Column.all.first_where(column => column.name.bytes == name)
}
