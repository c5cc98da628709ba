import ./pricing { Cost, Costs, plain_rate, plain_rates }
import ./replacement { advise }
import ./samples { life_of, usual_costs }

test "the best age is given as a round number" {
  // The exact optimum is 493.05.
  expect advise(life_of(2.5, 1000.0), usual_costs) is :replace(schedule) and schedule.age == 493.0

  // Here it's 493.79, and it's never rounded up.
  expect advise(life_of(2.5, 1001.5), usual_costs) is :replace(later) and later.age == 493.0
}

test "an age has a fourth digit only if three would cost over 0.01% more" {
  // The plain life's scale is 100. At these scales the best age is a little over 100, so three
  // digits make it a whole number.
  cheapest = plain_rates(20.0, usual_costs, 90.0).min() else panic("there are rates")
  var whole_count = 0
  for step in 0..40 {
    scale = 125.0 + F64(step) / 8.0
    :replace(schedule) = advise(life_of(20.0, scale), usual_costs) else panic("it saves over half")
    whole_age = schedule.age.floor()
    whole_rate = plain_rate(20.0, usual_costs, whole_age * 100.0 / scale)
    expect (schedule.age == whole_age) == (whole_rate <= cheapest * 1.0001)
    if schedule.age == whole_age { whole_count += 1 }
  }

  expect 5 < whole_count < 35
}

test "a very steep life is replaced before it fails" {
  :replace(schedule) = advise(life_of(each(1e4, 1e9, 1e16), 1000.0), usual_costs)
    else panic("a schedule saves four fifths")

  expect 990.0 < schedule.age < 1000.0 and schedule.failure_share < 0.001
}

test "an age that a float can't hold isn't recommended" {
  expect advise(life_of(2.0, 1.0), Costs { planned: 1e-300, emergency: 1e300 }) == :out_of_range
  expect advise(life_of(2.0, 1e-300), Costs { planned: 1e-100, emergency: 1.0 }) == :out_of_range
}

test "any schedule has a real age" (shape: Cost, scale: Cost, costs: Costs) {
  if advise(life_of(shape, scale), costs) is :replace(schedule) {
    expect 0.0 < schedule.age <= F64.max_value() and 0.0 <= schedule.failure_share < 1.0
  }
}
