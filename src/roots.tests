test "a zero is found on either side of the start" (hundredths: i16) {
  zero = F64(hundredths) / 100.0
  found = find_zero(-400.0, 0.0, 400.0, x => zero.exp() - x.exp()) else panic("it has a zero")
  expect found.is_near(zero, 1e-9)
}

test "a smooth function takes few calls" {
  var calls = 0
  found = find_zero(-100.0, 0.0, 100.0, x => {
    calls += 1
    10.0 - x.exp()
  }) else panic("it has a zero")

  expect found.is_near(10.0.ln(), 1e-11) and calls <= 12
}

test "a jump to infinity is found" {
  found = find_zero(-9.0, 0.0, 9.0, x => if x < 2.5 { 1.0 } else { -F64.infinity() })
    else panic("it has a zero")
  expect found.is_near(2.5, 1e-11)
}

expect find_zero(-5.0, 0.0, 5.0, x => 6.0 - x) is none
expect find_zero(-5.0, 0.0, 5.0, x => -6.0 - x) is none
expect find_zero(-5.0, 0.0, 5.0, x => 5.0 - x) == 5.0
expect find_zero(-5.0, 0.0, 5.0, x => -x) == 0.0
