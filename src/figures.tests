expect signed_text(0.5.sqrt()) == "0.707107"
expect signed_text(-12_345_678.0) == "-1.234568e+07"
expect signed_text(3.0.powi(500)) == "3.636029e+238"
expect signed_text(-(3.0.powi(499))) == "-1.212010e+238"
expect Figure(1.002) == Figure { exponent: 0, digits: 1_002_000 }
expect Figure(12_345_678.0) == Figure { exponent: 7, digits: 1_234_568 }

test "zero is never signed" {
  expect signed_text(each(0.0, -0.0, -0.000_000_4, -1e-320)) == "0.000000"
  expect signed_text(-0.000_000_6) == "-0.000001"
}

test "the rounded magnitude chooses the form" {
  expect signed_text(999_999.999_999_4) == "999999.999999"
  expect signed_text(999_999.999_999_6) == "1.000000e+06"
  expect signed_text(1_000_000.0) == "1.000000e+06"
  expect signed_text(9_999_999.6) == "1.000000e+07"
}

test "a larger magnitude never has a smaller figure" (a: F64, b: F64) {
  if b.is_finite() and a.abs() <= b.abs() { expect Figure(a) <= Figure(b) }
}

test "the exponent is compared first" {
  expect Figure(999_999.0) < Figure(1e6)
  expect Figure(9e99) < Figure(1e100)
}
