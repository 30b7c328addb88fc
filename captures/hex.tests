fn printed(cell: Str) -> Text? { Hex.parse(cell).map(value => "{value}") }

test printed {
  "0"                   => "0x0"
  "000"                 => "0x0"
  "0A"                  => "0xa"
  "aB0"                 => "0xab0"
  "10000000000000000AB" => "0x10000000000000000ab"
}

test "only hex digits are a value" {
  expect Hex.parse(each("", "xx", "0x", "0x1", "1z", "g", "-1", "+1", "1 2", "1_0", "１")) is none
}

test "values are equal just when their numbers are" (a: u16, b: u16, width: u8) {
  padded = Int(a).hex(width).upper_ascii()
  expect Hex.parse(padded) == Hex.parse(Int(a).hex(1))
  expect (Hex.parse(padded) == Hex.parse(Int(b).hex(1))) == (a == b)
}

test "a list prints its values bare" { expect "{[zero, Hex { digits: "ab" }]}" == "[0x0, 0xab]" }
