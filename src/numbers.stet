// Reads and writes exact numbers. A decimal is held as a whole count of its smallest unit.

// Reads one or more digits. Returns none for anything else, or a number too large for an Int.
pub fn parse_integer(text: [u8]) -> Int? { text.parse_digits(10) }

pub fn parse_thousandths(text: [u8]) -> Int? { parse_decimal(text, 3) }

pub fn parse_millionths(text: [u8]) -> Int? { parse_decimal(text, 6) }

fn parse_decimal(text: [u8], places: Size) -> Int? {
  (whole, after_point) = text.cut('.')
  whole_units = try (try parse_integer(whole)).checked_mul(10.pow(places))
  fraction = after_point else return whole_units
  if fraction.size > places { return none }
  whole_units.checked_add((try parse_integer(fraction)) * 10.pow(places - fraction.size))
}

// Takes an i128 because a traced headway can pass 2^63 milliseconds.
pub fn thousandths_text(units: i128) -> Text {
  require units >= 0

  "{units / 1000}.{Int(units % 1000).zero_pad(3)}"
}

pub fn millionths_text(units: Int) -> Text {
  require units >= 0

  "{units / 1_000_000}.{(units % 1_000_000).zero_pad(6)}"
}
