import random
import ./samples { life_of, usual_costs }

// The cost rate at each of many ages, by adding up survival in small steps. The last age is so late
// that it stands for running to failure.
fn plain_rates(shape: F64, costs: Costs, last_age: F64) -> List<F64> {
  steps = 4000
  step = last_age / F64(steps)
  var service = 0.0, rates = List<F64>()
  for i in 0..steps {
    service += step * (-((F64(i) + 0.5) * step / 100.0).pow(shape)).exp()
    surviving = (-(F64(i + 1) * step / 100.0).pow(shape)).exp()
    rates.push((costs.planned * surviving + costs.emergency * (1.0 - surviving)) / service)
  }

  rates
}

fn plain_rate(shape: F64, costs: Costs, age: F64) -> F64 {
  plain_rates(shape, costs, age).last() else panic("there are rates")
}

test "the advice is as cheap as any age that a plain search finds" {
  shape = each(0.8, 1.0, 1.05, 1.3, 2.0, 3.5, 10.0)
  costs = Costs { planned: each(1.0, 10.0, 50.0, 90.0, 100.0, 150.0), emergency: 100.0 }
  life = life_of(shape, 100.0)
  rates = plain_rates(shape, costs, 100.0 * 25.0.pow(1.0 / shape))
  waiting = rates.last() else panic("there are rates")
  cheapest = rates.min() else panic("there are rates")
  expect (run_to_failure_rate(life, costs) / waiting).is_near(1.0, 1e-4)
  if advise(life, costs) is :replace(schedule) {
    actual = plain_rate(shape, costs, schedule.age)
    expect actual < waiting and actual <= cheapest * 1.0002
    expect (schedule.cost_rate / actual).is_near(1.0, 1e-6)
    expect schedule.relative_cost.is_near(actual / waiting, 1e-4)
    expect schedule.failure_share.is_near(1.0 - (-(schedule.age / 100.0).pow(shape)).exp(), 1e-12)
  } else {
    expect advise(life, costs) is :run_to_failure(_) and cheapest >= waiting * 0.9989
  }
}

test "a schedule stops being advised where a plain search finds that it saves 0.1%" {
  shape = each(1.05, 1.3, 2.0, 3.5, 10.0)
  var advised = 0.001, refused = 1.0
  for _ in 0..30 {
    planned = (advised + refused) / 2.0
    is_advised = advise(life_of(shape, 100.0), Costs { planned, emergency: 1.0 }) is :replace(_)
    if is_advised { advised = planned } else { refused = planned }
  }

  costs = Costs { planned: advised, emergency: 1.0 }
  rates = plain_rates(shape, costs, 100.0 * 25.0.pow(1.0 / shape))
  waiting = rates.last() else panic("there are rates")
  cheapest = rates.min() else panic("there are rates")

  // Rounding the age may give up a further 0.01%.
  expect 0.000999 <= 1.0 - cheapest / waiting <= 0.0011
}

test "an age has a fourth digit only if three would cost over 0.01% more" {
  // The plain life's scale is 100. At these scales the best age is a little over 100, so three
  // digits make it a whole number.
  cheapest = plain_rates(20.0, usual_costs, 90.0).min() else panic("there are rates")
  var whole_count = 0
  for step in 0..40 {
    scale = 125.0 + F64(step) / 8.0
    :replace(schedule) = advise(life_of(20.0, scale), usual_costs) else panic("it saves over half")
    whole_age = schedule.age.floor()
    whole_rate = plain_rate(20.0, usual_costs, whole_age * 100.0 / scale)
    expect (schedule.age == whole_age) == (whole_rate <= cheapest * 1.0001)
    if schedule.age == whole_age { whole_count += 1 }
  }

  expect 5 < whole_count < 35
}

test "the best age is given as a round number" {
  // The exact optimum is 493.05.
  expect advise(life_of(2.5, 1000.0), usual_costs) is :replace(schedule) and schedule.age == 493.0

  // Here it's 493.79, and it's never rounded up.
  expect advise(life_of(2.5, 1001.5), usual_costs) is :replace(later) and later.age == 493.0
}

test "each reason to run to failure is given" {
  expect advise(life_of(each(0.5, 1.0), 9.0), usual_costs) == :run_to_failure(:risk_not_rising)
  expect advise(life_of(1.01, 9.0), usual_costs) == :run_to_failure(:saving_too_small)
  expect advise(life_of(4.0, 9.0), Costs { planned: 5.0, emergency: 5.0 })
    == :run_to_failure(:planned_not_cheaper)
}

test "a very steep life is replaced before it fails" {
  :replace(schedule) = advise(life_of(each(1e4, 1e9, 1e16), 1000.0), usual_costs)
    else panic("a schedule saves four fifths")

  expect 990.0 < schedule.age < 1000.0 and schedule.failure_share < 0.001
}

test "an age that a float can't hold isn't recommended" {
  expect advise(life_of(2.0, 1.0), Costs { planned: 1e-300, emergency: 1e300 }) == :out_of_range
  expect advise(life_of(2.0, 1e-300), Costs { planned: 1e-100, emergency: 1.0 }) == :out_of_range
}

test "any schedule has a real age" (shape: Cost, scale: Cost, costs: Costs) {
  if advise(life_of(shape, scale), costs) is :replace(schedule) {
    expect 0.0 < schedule.age <= F64.max_value() and 0.0 <= schedule.failure_share < 1.0
  }
}

test "the units of age and of cost change neither the advice nor the saving" {
  costs = Costs { planned: 2.0, emergency: 3.0 }
  :replace(plain) = advise(life_of(4.0, 1.0), costs) else panic("a schedule saves 6%")

  // The least unit of cost is the least float, so sums of those costs have no digits to spare.
  cost_unit = each(5e-324, 1e-300, 1e300)
  age_unit = each(1e-300, 1e300)
  in_units = Costs { planned: 2.0 * cost_unit, emergency: 3.0 * cost_unit }
  expect advise(life_of(4.0, age_unit), in_units) is :replace(schedule)
    and (schedule.age / age_unit).is_near(plain.age, 1e-12)
    and schedule.relative_cost.is_near(plain.relative_cost, 1e-9)
}

test "running to failure has its cost even if the mean life is too long for a float" {
  // The scale is 2e308, and the mean is 0.886 of that.
  life = Life { shape: 2.0, anchor_age: 1e308, log_anchor_hazard: 0.25.ln() }
  rate = run_to_failure_rate(life, Costs { planned: 1.0, emergency: 1e308 })
  expect rate.is_near(0.5 / 0.886226925452758, 1e-9)
}

test "a schedule's saving is the gap between the two costs, in any units" {
  units = [5e-324, 1e-307, 1e-100, 1.0, 1e100, 1e306]
  life = Life {
    shape: each(1.5, 4.0, 1e4),
    anchor_age: 170.0 * each(units[1..]),
    log_anchor_hazard: each(-3.0, 0.0, 3.0),
  }

  for unit in units {
    costs = Costs { planned: unit, emergency: 100.0 * unit }
    :replace(schedule) = advise(life, costs) else panic("a schedule saves over half")
    waiting = run_to_failure_rate(life, costs)
    expect schedule.cost_rate <= waiting
    if schedule.cost_rate >= 1e-307 and waiting <= 1e308 {
      expect (schedule.cost_rate / waiting).is_near(schedule.relative_cost, 1e-9)
    }
  }
}

test "any schedule agrees with the cost of waiting" (shape: Cost, scale: Cost, costs: Costs) {
  life = life_of(shape, scale)
  if advise(life, costs) is :replace(schedule) {
    expect schedule.agrees_with(run_to_failure_rate(life, costs))
  }
}

test "costs that don't bear out the saving disagree" {
  schedule = Schedule { age: 9.0, cost_rate: 3.0, relative_cost: 0.75, failure_share: 0.5 }
  expect schedule.agrees_with(4.0)
  expect not schedule.agrees_with(each(0.0, 2.0, 3.0, 3.999, 4.001))
}

test "the stakes are the advised schedule, and its plain cost under constant risk" {
  wearing = life_of(each(1.3, 3.5, 10.0), each(3.0, 80.0, 400.0))
  costs = Costs { planned: each(0.01, 1.0, 20.0), emergency: 100.0 }
  some(:bet(bet)) = stakes(wearing, life_of(1.0, 100.0), costs) else panic("a schedule would save")
  expect advise(wearing, costs) == :replace(bet.schedule)

  // The plain life's mean is 100, as is the cost of a breakdown, so waiting costs 1.
  rate = plain_rate(1.0, costs, bet.schedule.age)
  expect (rate / (1.0 + bet.extra_cost)).is_near(1.0, 1e-6)
}

test "there are no stakes if there'd be no schedule, whatever the reason" {
  (shape, planned, emergency) =
    each((0.5, 1.0, 5.0), (1.0, 1.0, 5.0), (4.0, 5.0, 5.0), (1.01, 1.0, 5.0), (2.0, 1e-300, 1e300))

  expect stakes(life_of(shape, 9.0), life_of(1.0, 9.0), Costs { planned, emergency }) is none
}

test "the units of age and of cost don't change the extra cost" {
  // Half of the parts reach this age, so there's one planned replacement for each breakdown.
  age_unit = each(1e-300, 1.0, 1e300)
  cost_unit = each(5e-324, 1.0, 1e300)
  costs = Costs { planned: 2.0 * cost_unit, emergency: 5.0 * cost_unit }
  expect extra_cost(life_of(1.0, age_unit), costs, 2.0.ln() * age_unit).is_near(0.4, 1e-12)
}

test "a schedule is at the better of the two nearest services, and has that age's plain figures" {
  shape = each(1.3, 2.0, 3.5, 10.0)
  costs = Costs { planned: each(1.0, 10.0, 30.0), emergency: 100.0 }
  life = life_of(shape, 100.0)
  waiting = run_to_failure_rate(life, costs)
  :replace(best) = advise(life, costs) else panic("a schedule would save")
  for interval in [1.0, 7.0, 25.0, 40.0, 90.0, 115.0, 130.0, 300.0] {
    remaining = [(best.age / interval).floor(), (best.age / interval).ceil()]
      .filter(count => count > 0.0)
      .map(count => (count * interval, plain_rate(shape, costs, count * interval)))
      .filter(((_, rate)) => rate / waiting <= 0.999)

    advice = advise(life, costs, interval)
    expect (advice is :run_to_failure(_)) == remaining.is_empty()
    if remaining.is_empty() { continue }
    is_later = remaining is [earlier, later] and (earlier.1 - later.1) / waiting >= 0.001
    (age, rate) = remaining[if is_later { 1 } else { 0 }]
    expect advice is :replace(schedule)
      and schedule.age == age
      and (schedule.cost_rate / rate).is_near(1.0, 1e-6)
      and schedule.relative_cost.is_near(rate / waiting, 1e-6)
      and schedule.failure_share.is_near(1.0 - (-(age / 100.0).pow(shape)).exp(), 1e-12)
  }
}

test "no service at all saves over 0.1 of a point more than the advice does" {
  var rng = random.new(1)
  for _ in 0..300 {
    shape = 20.0.pow(rng.float())
    costs = Costs { planned: 1.0 + 80.0 * rng.float(), emergency: 100.0 }
    life = life_of(shape, 100.0)

    // There's a rate for each tenth of a unit of age.
    rates = plain_rates(shape, costs, 400.0)
    tenths = 1 + rng.below(1500)
    advice = advise(life, costs, F64(tenths) / 10.0)
    advised = if advice is :replace(schedule) { schedule.relative_cost } else { 1.0 }
    waiting = run_to_failure_rate(life, costs)
    for service in tenths..=rates.size by tenths {
      expect advised - rates[service - 1] / waiting < 0.001001
    }
  }
}

test "a service that costs more than waiting isn't advised, even as an if" {
  life = life_of(10.0, 100.0)
  costs = Costs { planned: 80.0, emergency: 100.0 }
  rate = plain_rate(10.0, costs, 62.0)
  expect advise(life, costs) is :replace(_) and rate > 1.2 * run_to_failure_rate(life, costs)

  // Hardly any part reaches the second service.
  expect advise(life, costs, 62.0) == :run_to_failure(:no_service_saves)
  expect stakes(life, life_of(1.0, 100.0), costs, 62.0) is some(:no_service_saves)
  expect advise(life, costs, 48.0) is :replace(schedule) and schedule.age == 96.0
}

test "a first service that hardly any part reaches isn't advised" {
  // At a hazard of 720, the series for the time in service overflows.
  interval = each(9.0, 11.0, 720.0, 1e300).sqrt()
  expect advise(life_of(each(2.0, 1e9), 1.0), usual_costs, interval)
    == :run_to_failure(:no_service_saves)
}

test "services don't change advice that has no age" {
  (shape, planned, emergency) =
    each((0.5, 1.0, 5.0), (4.0, 5.0, 5.0), (1.01, 1.0, 5.0), (4.0, 4.6, 5.0), (2.0, 1e-300, 1e300))

  (life, costs) = (life_of(shape, 9.0), Costs { planned, emergency })
  expect advise(life, costs) is not :replace(_)
  expect advise(life, costs, each(1e-9, 2.0, 1e9)) == advise(life, costs)
}

test "any schedule at a service agrees with the cost of waiting" (
  shape: Cost,
  scale: Cost,
  costs: Costs,
  interval: Interval,
) {
  life = life_of(shape, scale)
  if advise(life, costs, interval) is :replace(schedule) {
    expect schedule.age >= interval and schedule.agrees_with(run_to_failure_rate(life, costs))
  }
}
