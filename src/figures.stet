// Figures (R6), which are values rounded as they're printed.
import printf
import ./numbers { millionths_text, parse_millionths }

// A figure's magnitude: its exponent, which is 0 for the plain form, and its digits without the
// point. Figures are compared field by field, so the exponent has to come first.
pub data Figure { exponent: Size, digits: Size }

Figure is Ordered

const plain_digits_limit = 1_000_000_000_000

// Rounds a value's magnitude. The formatters round exactly, where multiplying by a power of ten
// would add an error of its own.
pub fn Figure.new(value: F64) -> Figure {
  require value.is_finite()

  magnitude = value.abs()
  if magnitude < 1_000_000.0 {
    digits = parse_millionths(magnitude.to_fixed(6)) else panic("to_fixed writes a decimal")
    if digits < plain_digits_limit { return Figure { exponent: 0, digits } }
  }

  written = printf.format_double(magnitude, 'e', 6)
  (mantissa, some(exponent)) = written.cut('e') else panic("%e writes an e")
  Figure {
    exponent: exponent.to_int() else panic("%e ends with an integer"),
    digits: parse_millionths(mantissa) else panic("%e begins with a decimal"),
  }
}

pub fn Figure.is_plain(self) -> Bool { @exponent == 0 }

pub Figure is Shown {
  fn text(self) -> Text {
    mantissa = millionths_text(@digits)
    if @is_plain() { mantissa } else { "{mantissa}e+{@exponent.zero_pad(2)}" }
  }
}

// Writes a value that may be negative. One that rounds to zero has no sign.
pub fn signed_text(value: F64) -> Text {
  figure = Figure(value)
  if value < 0.0 and figure.digits > 0 { "-{figure}" } else { "{figure}" }
}
