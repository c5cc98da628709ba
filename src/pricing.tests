import ./weibull { Life }

// The cost rate at each of many ages, by adding up survival in small steps. The last age is so late
// that it stands for running to failure.
pub fn plain_rates(shape: F64, costs: Costs, last_age: F64) -> List<F64> {
  steps = 4000
  step = last_age / F64(steps)
  var service = 0.0, rates = List<F64>()
  for i in 0..steps {
    service += step * (-((F64(i) + 0.5) * step / 100.0).pow(shape)).exp()
    surviving = (-(F64(i + 1) * step / 100.0).pow(shape)).exp()
    rates.push((costs.planned * surviving + costs.emergency * (1.0 - surviving)) / service)
  }

  rates
}

pub fn plain_rate(shape: F64, costs: Costs, age: F64) -> F64 {
  plain_rates(shape, costs, age).last() else panic("there are rates")
}

test "running to failure has its cost even if the mean life is too long for a float" {
  // The scale is 2e308, and the mean is 0.886 of that.
  life = Life { shape: 2.0, anchor_age: 1e308, log_anchor_hazard: 0.25.ln() }
  rate = run_to_failure_rate(life, Costs { planned: 1.0, emergency: 1e308 })
  expect rate.is_near(0.5 / 0.886226925452758, 1e-9)
}

test "costs that don't bear out the saving disagree" {
  schedule = Schedule { age: 9.0, cost_rate: 3.0, relative_cost: 0.75, failure_share: 0.5 }
  expect schedule.agrees_with(4.0)
  expect not schedule.agrees_with(each(0.0, 2.0, 3.0, 3.999, 4.001))
}
