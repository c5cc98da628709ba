// Decides between replacing parts at a set age and running them to failure.
//
// Under a schedule, a part is replaced when it fails or reaches the age, whichever is first. Over
// many parts, its cost rate is the mean cost of a replacement divided by the mean time in service.
import ./figures
import ./libm { Libm, failure_chances }
import ./roots
import ./services { Interval }
import ./weibull { Life }

// A smaller saving than this counts as a tie, which isn't worth keeping a schedule for.
pub const min_saving = 0.001

// How much more the later of two services has to save, for it to be chosen.
const min_extra_saving = 0.001

// A schedule can't save more than the share of parts that reach its age. After this much hazard,
// that's far below `min_saving`.
const max_hazard = 10.0

// How much dearer than the best age a rounder one may be.
const rounding_allowance = 1.0001

pub type Cost = F64 where 0.0 < it <= F64.max_value(), "has to be a number above 0"

// Each is the whole cost of one replacement.
pub data Costs { planned: Cost, emergency: Cost }

pub data Schedule {
  age: F64,
  cost_rate: F64,
  relative_cost: F64,  // as a share of the cost of running to failure
  failure_share: F64,  // the share of parts that fail before the age
}

// Whether the saving is the gap between this schedule's cost and the cost of running to failure.
pub fn Schedule.agrees_with(self, waiting_rate: F64) -> Bool {
  has_all_digits = @cost_rate >= F64.smallest_normal() and waiting_rate.is_finite()
  @cost_rate <= waiting_rate
    and (not has_all_digits or (@cost_rate / waiting_rate).is_near(@relative_cost, 1e-6))
}

fn Schedule.saves_enough(self) -> Bool { @relative_cost <= 1.0 - min_saving }

pub type Reason = risk_not_rising | planned_not_cheaper | saving_too_small | no_service_saves

pub type Advice =
  | replace(Schedule)
  | run_to_failure(Reason)
  | out_of_range  // The best age, or the ratio of the costs, is beyond what a float can hold.

// Cost rates are worked out in logarithms, since a step on the way may be beyond a float's range.
pub fn run_to_failure_rate(life: Life, costs: Costs) -> F64 {
  (costs.emergency.ln() - life.log_mean()).exp()
}

// The mean time in service, as a share of the age at which `hazard` has built up. This is the
// series for the incomplete gamma function, whose terms are all positive.
fn service_share(shape: F64, hazard: F64) -> F64 {
  var total = 0.0, term = 1.0, n = 0.0
  while term > total * F64.epsilon() {
    total += term
    n += 1.0
    term *= hazard / (1.0 / shape + n)
  }

  total * (-hazard).exp()
}

fn price(life: Life, costs: Costs, age: F64, log_hazard: F64) -> Schedule {
  hazard = log_hazard.exp()
  failure_share = failure_chances([hazard])[0]
  planned_share = costs.planned / costs.emergency
  cost_share = planned_share + (1.0 - planned_share) * failure_share
  service = service_share(life.shape, hazard)
  cost_rate = (costs.emergency.ln() + cost_share.ln() - age.ln() - service.ln()).exp()

  // Both ratios have no unit, so the decision is the same in any units.
  service_per_mean = (log_hazard / life.shape).exp() * service / life.mean_per_scale()
  Schedule { age, cost_rate, relative_cost: cost_share / service_per_mean, failure_share }
}

// Positive while replacing later would be cheaper. If risk rises with age, this only falls.
fn gain_from_waiting(shape: F64, costs: Costs, hazard: F64) -> F64 {
  wear = shape * hazard * service_share(shape, hazard) - failure_chances([hazard])[0]
  costs.planned / (costs.emergency - costs.planned) - wear
}

// Returns the roundest schedule that's about as cheap as the best. It's priced as it will be shown,
// since a steep life can have most of its failures within a rounding of the best age.
fn best_schedule(life: Life, costs: Costs) -> Schedule? {
  claim if result is some(schedule) {
    last price(priced_life, given, age, log_hazard) returned priced
      and identical(priced_life, life)
      and given == costs
      and identical(age, schedule.age)
      and identical(log_hazard, life.log_hazard(age))
      and identical(priced, schedule)
  }

  log_hazard = try roots.find_zero(F64.smallest_normal().ln(), 0.0, max_hazard.ln(), log_hazard => {
    gain_from_waiting(life.shape, costs, log_hazard.exp())
  })

  best = price(life, costs, life.age_at(log_hazard.exp()), log_hazard)
  if not (F64.smallest_normal() <= best.age <= F64.max_value()) { return none }

  // This keeps the error in the best age's last digits on the early side.
  latest = best.age * (1.0 - 1e-12)
  for digit_count in 3..=17 {
    age = figures.rounded(latest, digit_count, :down)
    schedule = price(life, costs, age, life.log_hazard(age))
    if schedule.relative_cost <= best.relative_cost * rounding_allowance { return schedule }
  }

  none
}

// Returns none if there's no such service, or if replacing there wouldn't save enough.
fn schedule_at(life: Life, costs: Costs, service: F64?) -> Schedule? {
  // The schedule is at that service, and its figures were worked out for that very age.
  claim if result is some(schedule) {
    service is some(service_age)
      and identical(service_age, schedule.age)
      and any price(priced_life, given, age, log_hazard) returned priced {
        identical(priced_life, life)
          and given == costs
          and identical(age, schedule.age)
          and identical(log_hazard, life.log_hazard(age))
          and identical(priced, schedule)
      }
  }

  // It's kept just if it saves 0.1%.
  claim every price returned priced { (result is not none) == (priced.relative_cost <= 0.999) }

  age = try service

  // So late an age can't save enough, and pricing it might overflow.
  if life.hazard(age) > max_hazard { return none }

  schedule = price(life, costs, age, life.log_hazard(age))
  if schedule.saves_enough() { schedule } else { none }
}

// Moves a schedule to one of the two routine services around its age, if it still saves there.
fn advise_at_service(life: Life, costs: Costs, best_age: F64, interval: Interval) -> Advice {
  claim before services.around(age, length) { identical(age, best_age) and length == interval }
  claim before schedule_at(tried_life, given, _) { identical(tried_life, life) and given == costs }

  // Both services are tried, and the advice follows from what they gave.
  claim any services.around returned neighbors {
    any schedule_at(_, _, earlier_age) returned earlier {
      any schedule_at(_, _, later_age) returned later {
        identical(earlier_age, neighbors.earlier)
          and identical(later_age, neighbors.later)
          and is_choice_between(result, earlier, later)
      }
    }
  }

  neighbors = services.around(best_age, interval)
  match (schedule_at(life, costs, neighbors.earlier), schedule_at(life, costs, neighbors.later)) {
    (some(earlier), some(later)) => {
      extra_saving = earlier.relative_cost - later.relative_cost
      :replace(if extra_saving >= min_extra_saving { later } else { earlier })
    }
    (some(only), none) | (none, some(only)) => :replace(only)
    (none, none) => :run_to_failure(:no_service_saves)
  }
}

// For claims: a schedule is denied only if neither remains, and the later has to earn its place.
spec fn is_choice_between(advice: Advice, earlier: Schedule?, later: Schedule?) -> Bool {
  is_later_better = earlier is some(first)
    and later is some(second)
    and first.relative_cost - second.relative_cost >= 0.001

  match if earlier is none or is_later_better { later } else { earlier } {
    some(chosen) => advice is :replace(schedule) and identical(schedule, chosen)
    none => advice is :run_to_failure(:no_service_saves)
  }
}

pub fn advise(life: Life, costs: Costs, service_every: Interval? = none) -> Advice {
  // Level or falling risk always means running to failure, and that reason is given only then.
  claim (result is :run_to_failure(:risk_not_rising)) == not (life.shape > 1.0)

  // A schedule never swaps a breakdown for dearer work, and saves at least 0.1%.
  claim if result is :replace(schedule) {
    costs.planned < costs.emergency and schedule.relative_cost <= 0.999
  }

  claim (result is :run_to_failure(:planned_not_cheaper))
    == (life.shape > 1.0 and costs.planned >= costs.emergency)

  // Without services, the schedule is the one that the search found, and one that saves 0.1% is
  // never passed over.
  claim if service_every is none and result is :replace(schedule) {
    any best_schedule(searched, given) returned some(best) {
      identical(searched, life) and given == costs and identical(best, schedule)
    }
  }

  claim every best_schedule returned found {
    if service_every is none and found is some(best) and best.relative_cost <= 0.999 {
      result is :replace(_)
    }
  }

  claim if service_every is none { advise_at_service never called }

  // With services, the schedule is the one that would be advised without them, moved to a service.
  claim if service_every is some(interval) and result is :replace(_) {
    any best_schedule(searched, given) returned some(best) {
      identical(searched, life)
        and given == costs
        and best.relative_cost <= 0.999
        and any advise_at_service(moved_life, moved_costs, age, length) returned advice {
          identical(moved_life, life)
            and moved_costs == costs
            and identical(age, best.age)
            and length == interval
            and identical(advice, result)
        }
    }
  }

  claim after best_schedule(_, _) returned some(best) {
    if service_every is not none and best.relative_cost <= 0.999 {
      any advise_at_service returned advice { identical(advice, result) }
    }
  }

  // The services are blamed just when they take away a schedule that would have been advised.
  claim (result is :run_to_failure(:no_service_saves))
    == (result is not :replace(_)
      and any best_schedule returned some(best) { best.relative_cost <= 0.999 })

  claim if result is :out_of_range { best_schedule returned none }

  is_rising = life.shape > 1.0
  if not is_rising { return :run_to_failure(:risk_not_rising) }
  if costs.planned >= costs.emergency { return :run_to_failure(:planned_not_cheaper) }
  if gain_from_waiting(life.shape, costs, max_hazard) >= 0.0 {
    return :run_to_failure(:saving_too_small)
  }

  best = best_schedule(life, costs) else return :out_of_range
  if not best.saves_enough() { return :run_to_failure(:saving_too_small) }
  interval = service_every else return :replace(best)
  advise_at_service(life, costs, best.age, interval)
}

// Both sides of a bet that parts wear: the schedule that would be advised if they do, and what it
// adds if they don't, as a share of the cost of running to failure.
pub data Bet { schedule: Schedule, extra_cost: F64 }

pub type Stakes = bet(Bet) | no_service_saves

// Returns none if the life `wearing` wouldn't get a schedule, even without services.
pub fn stakes(
  wearing: Life,
  constant: Life,
  costs: Costs,
  service_every: Interval? = none,
) -> Stakes? {
  // There are stakes just when that life's advice is a schedule, or would be but for the services.
  claim any advise(life, given, interval) returned advice {
    identical(life, wearing) and given == costs and interval == service_every and match result {
      some(:bet(found)) => advice is :replace(schedule) and identical(schedule, found.schedule)
      some(:no_service_saves) => advice is :run_to_failure(:no_service_saves)
      none => advice is not :replace(_) | :run_to_failure(:no_service_saves)
    }
  }

  // The extra cost is that of the same age, under the other life.
  claim if result is some(:bet(found)) {
    any extra_cost(life, given, age) returned share {
      identical(life, constant)
        and given == costs
        and identical(age, found.schedule.age)
        and identical(share, found.extra_cost)
    }
  }

  match advise(wearing, costs, service_every) {
    :replace(schedule) =>
      :bet(Bet { schedule, extra_cost: extra_cost(constant, costs, schedule.age) })
    :run_to_failure(:no_service_saves) => :no_service_saves
    else => none
  }
}

// Under constant risk, a schedule prevents no breakdowns. It only adds its planned replacements, of
// which there's one for every e^hazard - 1 breakdowns.
fn extra_cost(constant: Life, costs: Costs, age: F64) -> F64 {
  require constant.shape == 1.0

  var breakdowns = [constant.hazard(age)]
  Libm.expm1(edit breakdowns)
  costs.planned / costs.emergency / breakdowns[0]
}
