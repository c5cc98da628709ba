import ./pricing { Cost, Costs, plain_rate, plain_rates }
import ./samples { life_of, usual_costs }

test "the advice is as cheap as any age that a plain search finds" {
  shape = each(0.8, 1.0, 1.05, 1.3, 2.0, 3.5, 10.0)
  costs = Costs { planned: each(1.0, 10.0, 50.0, 90.0, 100.0, 150.0), emergency: 100.0 }
  life = life_of(shape, 100.0)
  rates = plain_rates(shape, costs, 100.0 * 25.0.pow(1.0 / shape))
  waiting = rates.last() else panic("there are rates")
  cheapest = rates.min() else panic("there are rates")
  expect (pricing.run_to_failure_rate(life, costs) / waiting).is_near(1.0, 1e-4)
  if advise(life, costs) is :replace(schedule) {
    actual = plain_rate(shape, costs, schedule.age)
    expect actual < waiting and actual <= cheapest * 1.0002
    expect (schedule.cost_rate / actual).is_near(1.0, 1e-6)
    expect schedule.relative_cost.is_near(actual / waiting, 1e-4)
    expect schedule.failure_share.is_near(1.0 - (-(schedule.age / 100.0).pow(shape)).exp(), 1e-12)
  } else {
    expect advise(life, costs) is :run_to_failure(_) and cheapest >= waiting * 0.9989
  }
}

test "a schedule stops being advised where a plain search finds that it saves 0.1%" {
  shape = each(1.05, 1.3, 2.0, 3.5, 10.0)
  var advised = 0.001, refused = 1.0
  for _ in 0..30 {
    planned = (advised + refused) / 2.0
    is_advised = advise(life_of(shape, 100.0), Costs { planned, emergency: 1.0 }) is :replace(_)
    if is_advised { advised = planned } else { refused = planned }
  }

  costs = Costs { planned: advised, emergency: 1.0 }
  rates = plain_rates(shape, costs, 100.0 * 25.0.pow(1.0 / shape))
  waiting = rates.last() else panic("there are rates")
  cheapest = rates.min() else panic("there are rates")

  // Rounding the age may give up a further 0.01%.
  expect 0.000999 <= 1.0 - cheapest / waiting <= 0.0011
}

test "each reason to run to failure is given" {
  expect advise(life_of(each(0.5, 1.0), 9.0), usual_costs) == :run_to_failure(:risk_not_rising)
  expect advise(life_of(1.01, 9.0), usual_costs) == :run_to_failure(:saving_too_small)
  expect advise(life_of(4.0, 9.0), Costs { planned: 5.0, emergency: 5.0 })
    == :run_to_failure(:planned_not_cheaper)
}

test "the units of age and of cost change neither the advice nor the saving" {
  costs = Costs { planned: 2.0, emergency: 3.0 }
  :replace(plain) = advise(life_of(4.0, 1.0), costs) else panic("a schedule saves 6%")

  // The least unit of cost is the least float, so sums of those costs have no digits to spare.
  cost_unit = each(5e-324, 1e-300, 1e300)
  age_unit = each(1e-300, 1e300)
  in_units = Costs { planned: 2.0 * cost_unit, emergency: 3.0 * cost_unit }
  expect advise(life_of(4.0, age_unit), in_units) is :replace(schedule)
    and (schedule.age / age_unit).is_near(plain.age, 1e-12)
    and schedule.relative_cost.is_near(plain.relative_cost, 1e-9)
}

test "a schedule's saving is the gap between the two costs, in any units" {
  units = [5e-324, 1e-307, 1e-100, 1.0, 1e100, 1e306]
  life = Life {
    shape: each(1.5, 4.0, 1e4),
    anchor_age: 170.0 * each(units[1..]),
    log_anchor_hazard: each(-3.0, 0.0, 3.0),
  }

  for unit in units {
    costs = Costs { planned: unit, emergency: 100.0 * unit }
    :replace(schedule) = advise(life, costs) else panic("a schedule saves over half")
    waiting = pricing.run_to_failure_rate(life, costs)
    expect schedule.cost_rate <= waiting
    if schedule.cost_rate >= 1e-307 and waiting <= 1e308 {
      expect (schedule.cost_rate / waiting).is_near(schedule.relative_cost, 1e-9)
    }
  }
}

test "any schedule agrees with the cost of waiting" (shape: Cost, scale: Cost, costs: Costs) {
  life = life_of(shape, scale)
  if advise(life, costs) is :replace(schedule) {
    expect schedule.agrees_with(pricing.run_to_failure_rate(life, costs))
  }
}
