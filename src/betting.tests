import ./pricing { Costs, plain_rate }
import ./replacement { advise }
import ./samples { life_of }

test "the stakes are the advised schedule, and its plain cost under constant risk" {
  wearing = life_of(each(1.3, 3.5, 10.0), each(3.0, 80.0, 400.0))
  costs = Costs { planned: each(0.01, 1.0, 20.0), emergency: 100.0 }
  some(:bet(bet)) = stakes(wearing, life_of(1.0, 100.0), costs) else panic("a schedule would save")
  expect advise(wearing, costs) == :replace(bet.schedule)

  // The plain life's mean is 100, as is the cost of a breakdown, so waiting costs 1.
  rate = plain_rate(1.0, costs, bet.schedule.age)
  expect (rate / (1.0 + bet.extra_cost)).is_near(1.0, 1e-6)
}

test "there are no stakes if there'd be no schedule, whatever the reason" {
  (shape, planned, emergency) =
    each((0.5, 1.0, 5.0), (1.0, 1.0, 5.0), (4.0, 5.0, 5.0), (1.01, 1.0, 5.0), (2.0, 1e-300, 1e300))

  expect stakes(life_of(shape, 9.0), life_of(1.0, 9.0), Costs { planned, emergency }) is none
}

test "the units of age and of cost don't change the extra cost" {
  // Half of the parts reach this age, so there's one planned replacement for each breakdown.
  age_unit = each(1e-300, 1.0, 1e300)
  cost_unit = each(5e-324, 1.0, 1e300)
  costs = Costs { planned: 2.0 * cost_unit, emergency: 5.0 * cost_unit }
  expect extra_cost(life_of(1.0, age_unit), costs, 2.0.ln() * age_unit).is_near(0.4, 1e-12)
}
