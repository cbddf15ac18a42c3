// Writes numbers for the report.

// Rounds to four significant digits, with an exponent if the number is very large or small.
pub fn significant(x: F64) -> Text {
  (digits, exponent) = x.decimal_digits() else return "{x}"
  if digits == 0 { return "0" }

  extra_digits = max("{digits.abs()}".size - 4, 0)
  kept = digits.mul_div(1, Int(10).pow(extra_digits), :half_even) else panic("it only shrinks")
  decade = "{kept.abs()}".size - 1 + extra_digits + exponent
  if -3 <= decade <= 5 {
    return F64.from_decimal(kept, exponent + extra_digits).to_fixed(max(3 - decade, 0))
  }

  "{F64.from_decimal(kept, exponent + extra_digits - decade).to_fixed(3)}e{decade}"
}

pub fn percent(fraction: F64) -> Text { "{bare_percent(fraction)}%" }

pub fn bare_percent(fraction: F64) -> Text {
  // Adding zero turns the -0 that a tiny negative number rounds to into 0.
  ((fraction * 100).round_to(2) + 0).to_fixed(2)
}

expect [50.0, 0.88, 0.0012344, 123456.0, -7.77777, 0.0].map(x => significant(x))
  == ["50.00", "0.8800", "0.001234", "123500", "-7.778", "0"]

expect [2e-5, 1e6, 1.23456e300].map(x => significant(x)) == ["2.000e-5", "1.000e6", "1.235e300"]
expect [9.9996, 999_960.0, 0.00099996].map(x => significant(x)) == ["10.00", "1.000e6", "0.001000"]
expect [0.02, -0.00126, -1e-9].map(x => percent(x)) == ["2.00%", "-0.13%", "0.00%"]

test "a number reads back to within half of its last digit" (x: F64) {
  if x.abs() < 1e308 {
    expect significant(x).to_float() is some(back) and back.is_near(x, 5.001e-4 * x.abs())
  }
}
