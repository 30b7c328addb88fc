// What a capture's text means, and what an answer has to say about one. As in rules.stet, the
// claims are written in these terms, which are never compiled and share nothing with the code that
// reads.

import ./answer { Problem }
import ./columns { Column }

pub spec fn cells_of(line: [u8]) -> [[u8]] {
  opaque

  line.parts(',').map(cell => cell.trim_chars(" "))
}

spec fn is_mandatory(column: Column) -> Bool {
  column is :cycle | :push | :push_data | :pop | :pop_data
}

// Whether the name at this position is ignored, or is that of a column that no earlier one has.
pub spec fn is_good_name(names: [[u8]], at: Int) -> Bool {
  require 0 <= at < names.size

  names[at].starts_with("_")
    or ((any column: Column { names[at] == column.name.bytes }) and not names[..at].has(names[at]))
}

pub spec fn has_good_names(names: [[u8]], count: Int) -> Bool {
  count <= names.size and every at in 0..count { is_good_name(names, at) }
}

pub spec fn is_missing(names: [[u8]], column: Column) -> Bool {
  is_mandatory(column) and not names.has(column.name.bytes)
}

pub spec fn is_good_header(names: [[u8]]) -> Bool {
  has_good_names(names, names.size) and every column: Column { not is_missing(names, column) }
}

// Whether the header really has this problem, and none that comes before it.
pub spec fn is_header_problem(problem: Problem, names: [[u8]]) -> Bool {
  match problem {
    :unknown_column(shown) => any at, name in names {
      has_good_names(names, at)
        and shown.bytes == name.utf8_lossy()
        and not name.starts_with("_")
        and every column: Column { name != column.name.bytes }
    }
    :repeated_column(column) => any at, name in names {
      has_good_names(names, at) and name == column.name.bytes and names[..at].has(name)
    }
    :missing_column(column) => has_good_names(names, names.size)
      and is_missing(names, column)
      and every other: Column { Int(other) >= Int(column) or not is_missing(names, other) }
    else => false
  }
}
