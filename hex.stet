// The values in a capture, which are hex numbers of any width.

const hex_digits = ascii_set("0123456789abcdefABCDEF")

// The digits are in lower case with no leading zeros, so equal numbers have equal digits. Zero has
// none.
pub type Hex { digits: Text }

Hex is Equal

pub const zero: Hex = Hex { digits: "" }

// Reads hex digits in either case, with no prefix. Returns none for anything else, such as `xx`.
pub fn Hex.parse(cell: [u8]) -> Hex? {
  if cell.is_empty() or cell.skip(0, hex_digits) < cell.size { return none }
  Hex { digits: try cell.trim_start_chars("0").lower_ascii().into_text() }
}

Hex is Shown {
  fn text(self) -> Text {
    if @digits.is_empty() { "0x0" } else { "0x{@digits}" }
  }
}
