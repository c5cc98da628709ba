// Decides between replacing parts at a set age and running them to failure.
import ./age_search
import ./pricing { Costs, Schedule }
import ./service_choice
import ./services { Interval }
import ./weibull { Life }

pub type Reason = risk_not_rising | planned_not_cheaper | saving_too_small | no_service_saves

pub type Advice =
  | replace(Schedule)
  | run_to_failure(Reason)
  | out_of_range  // The best age, or the ratio of the costs, is beyond what a float can hold.

pub fn advise(life: Life, costs: Costs, service_every: Interval? = none) -> Advice {
  // Level or falling risk always means running to failure, and that reason is given only then.
  claim (result is :run_to_failure(:risk_not_rising)) == not (life.shape > 1.0)

  // A schedule never swaps a breakdown for dearer work, and saves at least 0.1%.
  claim if result is :replace(schedule) {
    costs.planned < costs.emergency and schedule.relative_cost <= 0.999
  }

  claim (result is :run_to_failure(:planned_not_cheaper))
    == (life.shape > 1.0 and costs.planned >= costs.emergency)

  // Services only move a schedule that would be advised without them, or else take it away.
  claim any advise_without_services(given_life, given_costs) returned advice {
    identical(given_life, life)
      and given_costs == costs
      and if advice is :replace(best) and service_every is some(interval) {
        is_moved_to_service(result, life, costs, best.age, interval)
      } else {
        identical(result, advice) and service_choice.choose never called
      }
  }

  advice = advise_without_services(life, costs)
  (:replace(best), some(interval)) = (advice, service_every) else return advice
  match service_choice.choose(life, costs, best.age, interval) {
    some(schedule) => :replace(schedule)
    none => :run_to_failure(:no_service_saves)
  }
}

// For claims: the advice is the service that was chosen, and blames the services if none was.
spec fn is_moved_to_service(
  advice: Advice,
  life: Life,
  costs: Costs,
  best_age: F64,
  interval: Interval,
) -> Bool {
  match advice {
    :replace(schedule) =>
      service_choice.choose(life, costs, best_age, interval) returned some(schedule)
    :run_to_failure(:no_service_saves) =>
      service_choice.choose(life, costs, best_age, interval) returned none
    else => false
  }
}

fn advise_without_services(life: Life, costs: Costs) -> Advice {
  // A schedule is the one that the search found, and it's advised just if it saves 0.1%.
  claim if result is :replace(schedule) {
    age_search.best_schedule(life, costs) returned some(schedule)
  }

  claim every age_search.best_schedule returned found {
    (result is :replace(_)) == (found is some(best) and best.relative_cost <= 0.999)
  }

  claim if result is :out_of_range { age_search.best_schedule returned none }
  claim result is not :run_to_failure(:no_service_saves)

  is_rising = life.shape > 1.0
  if not is_rising { return :run_to_failure(:risk_not_rising) }
  if costs.planned >= costs.emergency { return :run_to_failure(:planned_not_cheaper) }
  if age_search.is_best_too_late(life, costs) { return :run_to_failure(:saving_too_small) }

  best = age_search.best_schedule(life, costs) else return :out_of_range
  if best.saves_enough() { :replace(best) } else { :run_to_failure(:saving_too_small) }
}
