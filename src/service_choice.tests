import random
import ./betting
import ./pricing { Cost, Costs, plain_rate, plain_rates }
import ./replacement { advise }
import ./samples { life_of, usual_costs }

test "a schedule is at the better of the two nearest services, and has that age's plain figures" {
  shape = each(1.3, 2.0, 3.5, 10.0)
  costs = Costs { planned: each(1.0, 10.0, 30.0), emergency: 100.0 }
  life = life_of(shape, 100.0)
  waiting = pricing.run_to_failure_rate(life, costs)
  :replace(best) = advise(life, costs) else panic("a schedule would save")
  for interval in [1.0, 7.0, 25.0, 40.0, 90.0, 115.0, 130.0, 300.0] {
    remaining = [(best.age / interval).floor(), (best.age / interval).ceil()]
      .filter(count => count > 0.0)
      .map(count => (count * interval, plain_rate(shape, costs, count * interval)))
      .filter(((_, rate)) => rate / waiting <= 0.999)

    advice = advise(life, costs, interval)
    expect (advice is :run_to_failure(_)) == remaining.is_empty()
    if remaining.is_empty() { continue }
    is_later = remaining is [earlier, later] and (earlier.1 - later.1) / waiting >= 0.001
    (age, rate) = remaining[if is_later { 1 } else { 0 }]
    expect advice is :replace(schedule)
      and schedule.age == age
      and (schedule.cost_rate / rate).is_near(1.0, 1e-6)
      and schedule.relative_cost.is_near(rate / waiting, 1e-6)
      and schedule.failure_share.is_near(1.0 - (-(age / 100.0).pow(shape)).exp(), 1e-12)
  }
}

test "no service at all saves over 0.1 of a point more than the advice does" {
  var rng = random.new(1)
  for _ in 0..300 {
    shape = 20.0.pow(rng.float())
    costs = Costs { planned: 1.0 + 80.0 * rng.float(), emergency: 100.0 }
    life = life_of(shape, 100.0)

    // There's a rate for each tenth of a unit of age.
    rates = plain_rates(shape, costs, 400.0)
    tenths = 1 + rng.below(1500)
    advice = advise(life, costs, F64(tenths) / 10.0)
    advised = if advice is :replace(schedule) { schedule.relative_cost } else { 1.0 }
    waiting = pricing.run_to_failure_rate(life, costs)
    for service in tenths..=rates.size by tenths {
      expect advised - rates[service - 1] / waiting < 0.001001
    }
  }
}

test "a service that costs more than waiting isn't advised, even as an if" {
  life = life_of(10.0, 100.0)
  costs = Costs { planned: 80.0, emergency: 100.0 }
  rate = plain_rate(10.0, costs, 62.0)
  expect advise(life, costs) is :replace(_)
    and rate > 1.2 * pricing.run_to_failure_rate(life, costs)

  // Hardly any part reaches the second service.
  expect advise(life, costs, 62.0) == :run_to_failure(:no_service_saves)
  expect betting.stakes(life, life_of(1.0, 100.0), costs, 62.0) is some(:no_service_saves)
  expect advise(life, costs, 48.0) is :replace(schedule) and schedule.age == 96.0
}

test "a first service that hardly any part reaches isn't advised" {
  // At a hazard of 720, the series for the time in service overflows.
  interval = each(9.0, 11.0, 720.0, 1e300).sqrt()
  expect advise(life_of(each(2.0, 1e9), 1.0), usual_costs, interval)
    == :run_to_failure(:no_service_saves)
}

test "services don't change advice that has no age" {
  (shape, planned, emergency) =
    each((0.5, 1.0, 5.0), (4.0, 5.0, 5.0), (1.01, 1.0, 5.0), (4.0, 4.6, 5.0), (2.0, 1e-300, 1e300))

  (life, costs) = (life_of(shape, 9.0), Costs { planned, emergency })
  expect advise(life, costs) is not :replace(_)
  expect advise(life, costs, each(1e-9, 2.0, 1e9)) == advise(life, costs)
}

test "any schedule at a service agrees with the cost of waiting" (
  shape: Cost,
  scale: Cost,
  costs: Costs,
  interval: Interval,
) {
  life = life_of(shape, scale)
  if advise(life, costs, interval) is :replace(schedule) {
    expect schedule.age >= interval
      and schedule.agrees_with(pricing.run_to_failure_rate(life, costs))
  }
}
