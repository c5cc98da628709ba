test "an age moves to the last service at or before it, or else to the first" {
  expect age_for(3620.0, 500.0) == 3500.0
  expect age_for(3620.0, each(1810.0, 3620.0)) == 3620.0
  expect age_for(3620.0, 1810.000_000_001) == 1810.000_000_001
  expect age_for(3620.0, 5000.0) == 5000.0
}

test "decimals count as they're written" {
  expect age_for(each(3.6, 3.62), 1.2) == 3.6
  expect age_for(0.3, 0.1) == 0.3
  expect age_for(3.6.nextafter(0.0), 1.2) == 2.4
  expect age_for(3620.0, 0.123_456_789) == 3619.999_967_058
}

test "it's the service that counting them finds, in any decimal unit" {
  place = each(0, -1, -3, -300, 290)
  for interval in [1, 7, 10, 12, 33, 100, 181] {
    var service = interval
    for age in 1..400 {
      if age == service + interval { service = age }
      expect age_for(F64.from_decimal(age, place), F64.from_decimal(interval, place))
        == F64.from_decimal(service, place)
    }
  }
}

test "the age and the interval may be as far apart as floats can be" {
  expect age_for(3620.0, each(7e-20, 7e-300, 5e-324)) == 3620.0
  expect age_for(F64.max_value(), 5e-324) == F64.max_value()
  expect age_for(5e-324, F64.max_value()) == F64.max_value()
}

test "an age is never put off, but for the first service" (age: Interval, interval: Interval) {
  service = age_for(age, interval)
  expect if age < interval { service == interval } else { age / 2.0 <= service <= age }
}
