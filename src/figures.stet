// Rounds and prints numbers whose size depends on the user's units.

// Rounds a finite number to this many significant digits.
pub fn rounded(number: F64, digit_count: Int, rounding: Round) -> F64 {
  require number.is_finite(), digit_count >= 1

  (digits, exponent) = number.decimal_digits() else panic("the number is finite")
  excess = "{digits.abs()}".size - digit_count
  if excess <= 0 { return number }
  kept = digits.mul_div(1, 10.pow(excess), rounding) else panic("dividing makes it smaller")
  F64.from_decimal(kept, exponent + excess)
}

// Prints a positive estimate to four digits. One that a float can't hold is shown as a bound.
pub fn estimate(number: F64) -> Text {
  if number > 1e308 { return "over 1e308" }
  if number < 1e-307 { return "under 1e-307" }
  "{rounded(number, 4, :half_up)}"
}

pub fn percent(share: F64) -> Text { "{(100.0 * share).to_fixed(1)}%" }

test estimate {
  1.0            => "1"
  81.8783        => "81.88"
  99_996.0       => "100000"
  0.000123456    => "0.0001235"
  1.23456e200    => "1.235e+200"
  F64.infinity() => "over 1e308"
  0.0            => "under 1e-307"
}

expect percent(0.4486) == "44.9%"
expect rounded(1239.9, 3, :down) == 1230.0
