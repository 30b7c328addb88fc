// The values in a capture, which are hex numbers of any width.

part proofs/hex

const hex_digits = ascii_set("0123456789abcdefABCDEF")

// The digits are in lower case with no leading zeros, so equal numbers have equal digits. Zero has
// none.
pub type Hex { digits: Text }
  claim is_canonical(@digits.bytes)

Hex is Equal

pub const zero: Hex = Hex { digits: "" }

// Reads hex digits in either case, with no prefix. Returns none for anything else, such as `xx`.
pub fn Hex.parse(cell: [u8]) -> Hex? {
  claim (result is not none) == is_hex(cell)
  claim if result is some(value) { value.number() == value_of_digits(cell, 16) }

  if cell.is_empty() or cell.skip(0, hex_digits) < cell.size { return none }
  digits = cell.trim_start_chars("0").lower_ascii()
  proof same_number(cell, digits)
  Hex { digits: try digits.into_text() }
}

pub spec fn Hex.number(self) -> Int { value_of_digits(@digits.bytes, 16) }

pub spec fn is_hex(cell: [u8]) -> Bool {
  cell.size > 0 and every byte in cell { byte is '0'..='9' | 'a'..='f' | 'A'..='F' }
}

// No two numbers are taken for each other, however wide they are, and no spelling matters.
pub proof fn compares_as_number(a: Hex, b: Hex) {
  claim (a == b) == (a.number() == b.number())

  if a.number() == b.number() { same_digits(a.digits.bytes, b.digits.bytes) }
}

spec fn is_canonical(digits: [u8]) -> Bool {
  (digits.size == 0 or digits[0] != '0') and every byte in digits { byte is '0'..='9' | 'a'..='f' }
}

Hex is Shown {
  fn text(self) -> Text {
    if @digits.is_empty() { "0x0" } else { "0x{@digits}" }
  }
}
