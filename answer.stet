// What the check of a capture reports.

import ./columns { Column }
import ./verdict { as_item }

// Why a capture is unreadable.
pub type Problem =
  | unknown_column(Text)
  | repeated_column(Column)
  | missing_column(Column)

Problem is Shown {
  fn text(self) -> Text {
    match self {
      :unknown_column(name) => "unknown column {as_item(name)}"
      :repeated_column(column) => "repeated column \"{column.name}\""
      :missing_column(column) => "missing column \"{column.name}\""
    }
  }
}
