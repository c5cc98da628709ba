import ./fitting { Fits }
import ./gap { Gap }
import ./likelihood { Fit }
import ./pricing { Costs }
import ./records { Record }
import ./samples {
  Small, failed, found_dead, life_of, removed, running, small_records, usual_costs,
}

fn forecast_for(records: [Record], period: F64, costs: Costs? = usual_costs) -> Forecast {
  of(analysis.analyze(records, costs), costs, period) else panic("the records have a fit")
}

fn projection_for(records: [Record], period: F64, costs: Costs? = usual_costs) -> Projection {
  :given(found) = forecast_for(records, period, costs) else panic("the records get a forecast")
  found
}

fn worn() -> List<Record> { failed([60.0, 90.0, 100.0, 110.0, 130.0]) }

expect of(analysis.analyze(running([5.0]), usual_costs), usual_costs, 10.0) is none

test "only running parts are in service, and each of them once" (smalls: List<Small>) {
  records = small_records(smalls) + failed([4.0, 9.0]) + running([3.0]) + removed([2.0, 8.0])
  count = smalls.count(small => small is :survivor(_)) + 1
  :fitted(findings) = analysis.analyze(records, none).outcome else panic("a part has failed")
  life = findings.fits.chosen_life()
  is_extreme = life.shape < 0.2 or life.shape > 50.0
  if is_extreme or life.median() < 0.1 {
    reason: NoForecast = if is_extreme { :too_extreme } else { :period_too_long }
    expect forecast_for(records, 2.0, none) == :refused(reason)
    return
  }

  found = projection_for(records, 2.0, none)
  expect found.in_service == count and found.planned_policy is none
  if findings.fits.chosen_model() is :constant {
    expect found.run_to_failure.demand.breakdowns.is_near(F64(count) * 2.0 / life.mean(), 1e-7)
  }
}

test "a part is due now from the very age that's recommended, unless it was removed" {
  records = worn() + running([10.0, 37.99, 38.0, 45.0]) + removed([38.0])
  costs = Costs { planned: 1.0, emergency: 50.0 }
  policy = projection_for(records, 0.001, costs).planned_policy else panic("these parts wear")
  expect policy.age == 38.0 and policy.due_now == 2
  expect policy.budget.demand.planned.is_near(2.0, 1e-12)
}

test "an age that's only an if gets no row" {
  records = failed([3000.0, 5000.0, 9000.0]) + running([4000.0, 2000.0, 7000.0, 8500.0])
  expect projection_for(records, 100.0).planned_policy is none
}

test "the first reason that applies is given" {
  unmeasured = failed([100.0])
  expect forecast_for(unmeasured + removed([50.0]), 1e9) == :refused(:none_in_service)

  costs = each(none, usual_costs, Costs { planned: 9.0, emergency: 5.0 })
  expect forecast_for(unmeasured + running([50.0]), 1e9, costs) == :refused(:cannot_tell)

  steep = failed([99.0, 100.0, 101.0]) + running([50.0])
  flat = failed([1e-9, 1e-4, 1.0, 1e4, 1e9]) + running([50.0])
  expect forecast_for(each(steep, flat), 1e99, costs) == :refused(:too_extreme)
  expect forecast_for(worn() + running([50.0]), 1e99, costs) == :refused(:period_too_long)
}

test "if older parts were found dead no more often, the forecast uses constant risk" {
  // The mean life is 5 / ln(14 / 9).
  found = projection_for(found_dead([(0.0, 5.0)]) + running([9.0]), 5.0)
  expect found.run_to_failure.demand.breakdowns.is_near((14.0 / 9.0).ln(), 1e-9)
}

test "shapes from 0.2 to 50 get a forecast" {
  (shape, is_given) = each((0.1999, false), (0.2, true), (50.0, true), (50.001, false))
  constant = Fit { life: life_of(1.0, 100.0), log_likelihood: -10.0 }
  fits = Fits {
    constant,
    weibull: :fitted(Fit { life: life_of(shape, 100.0), log_likelihood: 0.0 }),
  }

  widest_gap = Gap { age: 90.0, observed: 1.0, fitted: 1.0, is_before_drop: false }
  findings = Findings { fits, curve: [], verdict: :consistent, widest_gap, conclusion: :no_costs }
  found = of(Analysis { fleet: Fleet.of(running([90.0])), outcome: :fitted(findings) }, none, 20.0)
  expect if is_given { found is some(:given(_)) } else { found == :refused(:too_extreme) }
}

test "a Weibull fit that's passed over gets figures if its shape is above 1, and up to 50" {
  shape = each(0.9, 1.0, 1.0001, 50.0, 50.001)
  constant = Fit { life: life_of(1.0, 100.0), log_likelihood: -10.0 }
  fits = Fits { constant, weibull: :fitted(Fit { ..constant, life: life_of(shape, 100.0) }) }
  found = demand_if_wearing(fits, 20.0, [90.0])
  expect (found is none) == (shape <= 1.0)
  expect (found is some(:beyond_limits)) == (shape > 50.0)
}

test "a period may be 20 median lives, or 20 replacement ages as they're written" {
  life = life_of(1.0, 100.0)
  expect not is_too_long(1386.29, life, none) and is_too_long(1386.3, life, none)
  expect is_too_long(1386.3, life, 500.0)
  for digits in 100..1000 {
    age = F64.from_decimal(digits, -3)
    expect not is_too_long(F64.from_decimal(20 * digits, -3), life, age)
    expect is_too_long(F64.from_decimal(20_000_000 * digits + 1, -9), life, age)
  }
}

test "the cost comes from the unrounded numbers, and has three digits" {
  found = budget_for(
    Demand { breakdowns: 0.349, planned: 15.94, spares: 17 },
    Costs { planned: 800.0, emergency: 5000.0 },
  )

  expect found.cost == 14_500.0
}

test "a cost that a float can't hold is too extreme" {
  (breakdowns, emergency) = each((2.0, 1e308), (1.797, 1e308), (1e-10, 1e-300), (1e-320, 1e300))
  demand = Demand { breakdowns, planned: 0.0, spares: 0 }
  expect budget_for(demand, Costs { planned: 1.0, emergency }) fails NoForecast.too_extreme
  expect budget_for(demand, none) == Budget { demand, cost: none }
}
