fn ages_around(age: F64, interval: Interval) -> (F64?, F64?) {
  neighbors = around(age, interval)
  (neighbors.earlier, neighbors.later)
}

test "an age lies between the last service at or before it, if any, and the first at or after it" {
  expect ages_around(3620.0, 500.0) == (3500.0, 4000.0)
  expect ages_around(3620.0, each(1810.0, 3620.0)) == (3620.0, 3620.0)
  expect ages_around(3620.0, 1810.000_000_001) == (1810.000_000_001, 3620.000_000_002)
  expect ages_around(3620.0, 5000.0) == (none, 5000.0)
}

test "decimals count as they're written" {
  expect ages_around(3.6, 1.2) == (3.6, 3.6)
  expect ages_around(3.62, 1.2) == (3.6, 4.8)
  expect ages_around(0.3, 0.1) == (0.3, 0.3)
  expect ages_around(3.6.nextafter(0.0), 1.2) == (2.4, 3.6)
  expect ages_around(3620.0, 0.123_456_789) == (3619.999_967_058, 3620.123_423_847)
}

test "they're the services that counting them finds, in any decimal unit" {
  place = each(0, -1, -3, -300, 290)
  for interval in [1, 7, 10, 12, 33, 100, 181] {
    var earlier = 0, later = interval
    for age in 1..400 {
      if age > later { later += interval }
      if age == later { earlier = age }
      expect around(F64.from_decimal(age, place), F64.from_decimal(interval, place)) == Neighbors {
        earlier: if earlier > 0 { F64.from_decimal(earlier, place) } else { none },
        later: F64.from_decimal(later, place),
      }
    }
  }
}

test "the age and the interval may be as far apart as floats can be" {
  expect ages_around(3620.0, each(7e-20, 7e-300, 5e-324)) == (3620.0, 3620.0)
  expect ages_around(F64.max_value(), 5e-324) == (F64.max_value(), F64.max_value())
  expect ages_around(5e-324, F64.max_value()) == (none, F64.max_value())
  expect ages_around(1.5e308, 1e308) == (1e308, none)
}

test "each service is near the age, and on its own side of it" (age: Interval, interval: Interval) {
  (earlier, later) = ages_around(age, interval)
  if age < interval {
    expect earlier is none and later == F64(interval)
  } else {
    expect earlier is some(before) and age / 2.0 <= before <= age
    expect age <= (later else F64.infinity()) <= 2.0 * age
  }
}
