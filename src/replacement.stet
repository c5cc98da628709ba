// Decides between replacing parts at a set age and running them to failure.
import ./age_search
import ./pricing { Costs, Schedule }
import ./service_choice
import ./services { Interval }
import ./weibull { Life }

pub type Reason = risk_not_rising | planned_not_cheaper | saving_too_small | no_service_saves

pub type Advice =
  | replace(Schedule)
  | run_to_failure(Reason)
  | out_of_range  // The best age, or the ratio of the costs, is beyond what a float can hold.

pub fn advise(life: Life, costs: Costs, service_every: Interval? = none) -> Advice {
  // Level or falling risk always means running to failure, and that reason is given only then.
  claim (result is :run_to_failure(:risk_not_rising)) == not (life.shape > 1.0)

  // A schedule never swaps a breakdown for dearer work, and saves at least 0.1%.
  claim if result is :replace(schedule) {
    costs.planned < costs.emergency and schedule.relative_cost <= 0.999
  }

  claim (result is :run_to_failure(:planned_not_cheaper))
    == (life.shape > 1.0 and costs.planned >= costs.emergency)

  // Without services, the schedule is the one that the search found, and one that saves 0.1% is
  // never passed over.
  claim if service_every is none and result is :replace(schedule) {
    any age_search.best_schedule(searched, given) returned some(best) {
      identical(searched, life) and given == costs and identical(best, schedule)
    }
  }

  claim every age_search.best_schedule returned found {
    if service_every is none and found is some(best) and best.relative_cost <= 0.999 {
      result is :replace(_)
    }
  }

  claim if service_every is none { service_choice.advise_at_service never called }

  // With services, the schedule is the one that would be advised without them, moved to a service.
  claim if service_every is some(interval) and result is :replace(_) {
    any age_search.best_schedule(searched, given) returned some(best) {
      identical(searched, life)
        and given == costs
        and best.relative_cost <= 0.999
        and any service_choice.advise_at_service(
          moved_life, moved_costs, age, length,
        ) returned advice {
          identical(moved_life, life)
            and moved_costs == costs
            and identical(age, best.age)
            and length == interval
            and identical(advice, result)
        }
    }
  }

  claim after age_search.best_schedule(_, _) returned some(best) {
    if service_every is not none and best.relative_cost <= 0.999 {
      any service_choice.advise_at_service returned advice { identical(advice, result) }
    }
  }

  // The services are blamed just when they take away a schedule that would have been advised.
  claim (result is :run_to_failure(:no_service_saves))
    == (result is not :replace(_)
      and any age_search.best_schedule returned some(best) { best.relative_cost <= 0.999 })

  claim if result is :out_of_range { age_search.best_schedule returned none }

  is_rising = life.shape > 1.0
  if not is_rising { return :run_to_failure(:risk_not_rising) }
  if costs.planned >= costs.emergency { return :run_to_failure(:planned_not_cheaper) }
  if age_search.gain_from_waiting(life.shape, costs, pricing.max_hazard) >= 0.0 {
    return :run_to_failure(:saving_too_small)
  }

  best = age_search.best_schedule(life, costs) else return :out_of_range
  if not best.saves_enough() { return :run_to_failure(:saving_too_small) }
  interval = service_every else return :replace(best)
  service_choice.advise_at_service(life, costs, best.age, interval)
}
