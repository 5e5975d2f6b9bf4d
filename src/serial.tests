test "a serial is a prefix and the digits at its end" {
  expect parse("DW-004217") == Serial { prefix: "DW-", number: 4217 }
  expect parse("26A0") == Serial { prefix: "26A", number: 0 }
  expect parse("17") == Serial { prefix: "", number: 17 }
  expect parse("12999999999999999999") == Serial { prefix: "12", number: 999_999_999_999_999_999 }
}

test "case and leading zeros don't make another machine" { expect parse("dw42") == parse("DW0042") }

test "what isn't a serial is refused" {
  expect parse(each("", "DW", "12X", "é1", "D\u{1b}W1", "DW1 ")) is none
}

test "a range keeps the factory's spelling" {
  range = parse_range("dw0098", "DW0100") else panic("that's a range")
  expect "{range}" == "DW0098 to DW0100"
  expect parse_range("DW2", "DW1") is none
  expect parse_range("DW1", "DX2") is none
}
