import ./samples { life_of }

fn total_chance(failures: [PossibleFailure]) -> F64 {
  math.sum_of(failures, failure => failure.chance)
}

test "a part's chances are those of a new one, given that it reached its age" {
  shape = each(0.2, 1.0, 2.5, 50.0)
  age = each(0.0, -0.0, 1e-9, 40.0, 98.0)
  part = Part(life_of(shape, 100.0), age, 10.0)
  surviving = [0.0, 2.0, 9.0].map(wait => {
    ((age / 100.0).pow(shape) - ((age + wait) / 100.0).pow(shape)).exp()
  })

  expect part.survival(0.9).is_near(surviving[2], 1e-12)
  expect total_chance(part.failures(0.0, 0.2)).is_near(1.0 - surviving[1], 1e-12)
  expect total_chance(part.failures(0.2, 0.9)).is_near(surviving[1] - surviving[2], 1e-12)
}

test "a new part's failures give its mean life" {
  life = life_of(each(0.5, 1.0, 2.5, 50.0), 100.0)
  failures = Part(life, 0.0, 1e6).failures(0.0, 1.0)
  mean = math.sum_of(failures, failure => failure.chance * failure.time * 1e6)
  expect (mean / life.mean()).is_near(1.0, 1e-9)
}

test "under constant risk, a part of any age has a whole mean life left" {
  failures = Part(life_of(1.0, 100.0), each(1e-300, 3.0, 1e4, 1e12), 5000.0).failures(0.0, 1.0)
  expect math.sum_of(failures, failure => failure.chance * failure.time).is_near(0.02, 1e-12)
}

test "a time that's tiny beside the age keeps its digits, in any unit" {
  // At the scale, the risk is the shape divided by the scale.
  unit = each(1e-200, 1.0, 1e300)
  failures = Part(life_of(3.0, unit), unit, 1e-100 * unit).failures(0.0, 1.0)
  expect (total_chance(failures) / 3e-100).is_near(1.0, 1e-9)
  expect (math.sum_of(failures, failure => failure.chance * failure.time) / 1.5e-100).is_near(
    1.0,
    1e-9,
  )
}

test "a chance that's too small for a float gives no failures" {
  expect Part(life_of(50.0, 1.0), 0.0, 1e-10).failures(0.0, 1.0) == []
  expect Part(life_of(2.0, 1e308), 1e308, 1e-300).failures(0.0, 1.0) == []
}
