import random
import ./samples { life_of }

test "under constant risk, the demand is Poisson with a share for each part" {
  // These are the 95th percentiles for means of 1.5, 100 and 20,000.
  (count, spare_count) = each((3, 4), (200, 117), (40_000, 20_233))
  demand = of(life_of(1.0, 100.0), none, 50.0, List.filled_by(count, i => Age(F64(i))))
  expect (demand.breakdowns / F64(count)).is_near(0.5, 1e-9)
  expect demand.planned == 0.0 and demand.spares == spare_count
}

test "grouping gives what following each part would" {
  (shape, replace_at, period) =
    each((0.25, none, 90.0), (2.7, none, 40.0), (2.7, 45.0, 70.0), (30.0, 85.0, 20.0))

  // The ages are close enough to be grouped, and span the one that falls due at the period's end.
  var rng = random.new(1)
  middle = each(20.0, 65.0)
  ages = List.filled_by(2000, _ => Age(middle + rng.float() - 0.5))
  life = life_of(shape, 100.0)
  renewals = Renewals(life, replace_at, period)
  expect grouped(renewals, ages.sorted_by(age => F64(age))).size < 1000

  plain = add_up(ages.map(age => Group { ages: [age], outlook: renewals.outlook(age) }))
  demand = of(life, replace_at, period, ages)
  expect demand.breakdowns.is_near(plain.breakdowns, 3e-5 * plain.breakdowns)
  expect demand.planned.is_near(plain.planned, 3e-5 * plain.planned)
  expect demand.spares == plain.spares
}

test "parts of the same age are each counted, whatever their order" {
  life = life_of(2.0, 100.0)
  (young, worn) = (of(life, 60.0, 30.0, [0.0]), of(life, 60.0, 30.0, [45.0]))
  demand = of(life, 60.0, 30.0, [45.0, 0.0, 45.0, -0.0, 45.0])
  expect demand.breakdowns.is_near(2.0 * young.breakdowns + 3.0 * worn.breakdowns, 1e-12)
  expect demand.planned.is_near(3.0 * worn.planned, 1e-12)
}

test "the unit of age doesn't change the demand" {
  unit = each(1e-310, 1.7e306)
  ages = [0.0, 10.0, 70.0, 99.0, 100.0]
  plain = of(life_of(3.0, 80.0), 40.0, 95.0, ages.map(age => Age(age)))
  demand = of(life_of(3.0, 80.0 * unit), 40.0 * unit, 95.0 * unit, ages.map(age => Age(age * unit)))

  expect demand.breakdowns.is_near(plain.breakdowns, 1e-9)
  expect demand.planned.is_near(plain.planned, 1e-9) and demand.spares == plain.spares
}
