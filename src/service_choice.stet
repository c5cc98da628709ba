// Chooses between the two routine services around the best replacement age.
import ./pricing { Costs, Schedule }
import ./services { Interval }
import ./weibull { Life }

// How much more the later of two services has to save, for it to be chosen.
const min_extra_saving = 0.001

// Returns none if there's no such service, or if replacing there wouldn't save enough.
fn schedule_at(life: Life, costs: Costs, service: F64?) -> Schedule? {
  // The schedule is at that service, and its figures were worked out for that very age.
  claim if result is some(schedule) {
    service is some(service_age)
      and identical(service_age, schedule.age)
      and schedule.is_priced_for(life, costs)
  }

  // It's kept just if it saves 0.1%.
  claim every pricing.price returned priced {
    (result is not none) == (priced.relative_cost <= 0.999)
  }

  age = try service

  // So late an age can't save enough, and pricing it might overflow.
  if life.hazard(age) > pricing.max_hazard { return none }

  schedule = pricing.price(life, costs, age)
  if schedule.saves_enough() { schedule } else { none }
}

// Returns the schedule at one of the two services around the best age, or none if neither saves.
pub fn choose(life: Life, costs: Costs, best_age: F64, interval: Interval) -> Schedule? {
  claim if result is some(schedule) { schedule.relative_cost <= 0.999 }
  claim before services.around(age, length) { identical(age, best_age) and length == interval }
  claim before schedule_at(tried_life, given, _) { identical(tried_life, life) and given == costs }

  // Both services are tried, and the choice follows from what they gave.
  claim any services.around returned neighbors {
    any schedule_at(_, _, earlier_age) returned earlier {
      any schedule_at(_, _, later_age) returned later {
        identical(earlier_age, neighbors.earlier)
          and identical(later_age, neighbors.later)
          and is_choice_between(result, earlier, later)
      }
    }
  }

  neighbors = services.around(best_age, interval)
  match (schedule_at(life, costs, neighbors.earlier), schedule_at(life, costs, neighbors.later)) {
    (some(earlier), some(later)) => {
      extra_saving = earlier.relative_cost - later.relative_cost
      if extra_saving >= min_extra_saving { later } else { earlier }
    }
    (some(only), none) | (none, some(only)) => only
    (none, none) => none
  }
}

// For claims: a schedule is denied only if neither remains, and the later has to earn its place.
spec fn is_choice_between(chosen: Schedule?, earlier: Schedule?, later: Schedule?) -> Bool {
  is_later_better = earlier is some(first)
    and later is some(second)
    and first.relative_cost - second.relative_cost >= 0.001

  identical(chosen, if earlier is none or is_later_better { later } else { earlier })
}
