import ./pricing { Schedule }
import ./records { Record }
import ./samples { failed, found_dead, removed, running }

fn is_untried(age: F64, others: [Record]) -> Bool {
  fleet = Fleet.of(failed([5.0, 6.0]) + others)
  schedule = Schedule { age, cost_rate: 1.0, relative_cost: 0.5, failure_share: 0.1 }
  for_advice(:replace(schedule), fleet, fitting.fit(fleet), :consistent).has(:age_not_reached)
}

test "a part of any kind that worked up to an age has tried it, and no later one" {
  others = each(running([10.0]), removed([10.0]), failed([10.0]), found_dead([(10.0, 20.0)]))
  expect not is_untried(10.0, others)
  expect is_untried(10.1, others)
}
