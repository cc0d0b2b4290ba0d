expect parse_integer("007") == 7
expect parse_integer("7.0") is none
expect parse_thousandths("12") == 12_000
expect parse_thousandths("0.05") == 50
expect parse_thousandths("1.0000") is none
expect parse_millionths("0.000001") == 1
expect parse_millionths("0.0000010") is none
expect thousandths_text(50) == "0.050"
expect thousandths_text(i128(Int.max_value()) * 10) == "92233720368547758.070"

test "any number of leading zeros is allowed" {
  expect parse_thousandths("0".repeat(100) + "1.5") == 1500
}

test "a decimal has digits on both sides of its point, and nothing else" {
  text = each("", ".", "1.", ".5", "+1", "-0", "1e3", "1.+5", "1.-5", "1.2.3", " 1", "1_0", "0x1")
  expect parse_thousandths(text) is none
}

test "a number that's too large is refused, and doesn't wrap" {
  text = each("18446744073709551617", "9223372036854776", "9223372036854775.808")
  expect parse_thousandths(text) is none
}

test "what's written reads back" (units: Size) {
  expect parse_thousandths(thousandths_text(units)) == units
  expect parse_millionths(millionths_text(units)) == units
}
