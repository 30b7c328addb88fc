// Lemmas about the digits of a Hex.

part of hex

// Dropping leading zeros and changing the case leaves the number as it was.
proof fn same_number(cell: [u8], digits: [u8]) {
  spec zeros = cell.size - digits.size

  require zeros >= 0, every at in 0..zeros { cell[at] == '0' }
  require every at, digit in digits { digit == cell[zeros + at].lower_ascii() }

  claim value_of_digits(digits, 16) == value_of_digits(cell, 16)

  if cell.size > 0 {
    same_number(cell[..cell.size - 1], digits[..max(digits.size - 1, 0)])
  }
}

proof fn is_positive(digits: [u8]) {
  require is_canonical(digits), digits.size > 0

  claim value_of_digits(digits, 16) > 0

  if digits.size > 1 { is_positive(digits[..digits.size - 1]) }
}

proof fn same_digits(a: [u8], b: [u8]) {
  require is_canonical(a), is_canonical(b), value_of_digits(a, 16) == value_of_digits(b, 16)

  claim a == b

  if b.size > 0 { is_positive(b) }
  if a.size > 0 and b.size > 0 { same_digits(a[..a.size - 1], b[..b.size - 1]) }
}
