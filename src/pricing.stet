// What it costs to run parts to failure, or to replace them at a given age.
//
// Under a schedule, a part is replaced when it fails or reaches the age, whichever is first. Over
// many parts, its cost rate is the mean cost of a replacement divided by the mean time in service.
import ./floats { Positive }
import ./libm { failure_chances }
import ./weibull { Life }

// A smaller saving than this counts as a tie, which isn't worth keeping a schedule for.
const min_saving = 0.001

// A schedule can't save more than the share of parts that reach its age. After this much hazard,
// that's far below `min_saving`.
pub const max_hazard = 10.0

pub type Cost = Positive

// Each is the whole cost of one replacement.
pub data Costs { planned: Cost, emergency: Cost }

pub data Schedule {
  age: F64,
  cost_rate: F64,
  relative_cost: F64,  // as a share of the cost of running to failure
  failure_share: F64,  // the share of parts that fail before the age
}

// Whether the saving is the gap between this schedule's cost and the cost of running to failure.
pub fn Schedule.agrees_with(self, waiting_rate: F64) -> Bool {
  has_all_digits = @cost_rate >= F64.smallest_normal() and waiting_rate.is_finite()
  @cost_rate <= waiting_rate
    and (not has_all_digits or (@cost_rate / waiting_rate).is_near(@relative_cost, 1e-6))
}

pub fn Schedule.saves_enough(self) -> Bool { @relative_cost <= 1.0 - min_saving }

// Cost rates are worked out in logarithms, since a step on the way may be beyond a float's range.
pub fn run_to_failure_rate(life: Life, costs: Costs) -> F64 {
  (costs.emergency.ln() - life.log_mean()).exp()
}

// The mean time in service, as a share of the age at which `hazard` has built up. This is the
// series for the incomplete gamma function, whose terms are all positive.
pub fn service_share(shape: F64, hazard: F64) -> F64 {
  var total = 0.0, term = 1.0, n = 0.0
  while term > total * F64.epsilon() {
    total += term
    n += 1.0
    term *= hazard / (1.0 / shape + n)
  }

  total * (-hazard).exp()
}

// One part's time under a schedule, from new until it's replaced. No figure here has a unit, so the
// decision is the same in any units.
pub data Cycle {
  failure_share: F64,
  cost_share: F64,     // its mean cost, as a share of a breakdown's
  service_share: F64,  // its mean length, as a share of the replacement age
  relative_cost: F64,
}

// The replacement age is given by the logarithm of the hazard that has built up by then.
pub fn Cycle.of(life: Life, costs: Costs, log_hazard: F64) -> Cycle {
  hazard = log_hazard.exp()
  failure_share = failure_chances([hazard])[0]
  planned_share = costs.planned / costs.emergency
  cost_share = planned_share + (1.0 - planned_share) * failure_share
  service = service_share(life.shape, hazard)
  service_per_mean = (log_hazard / life.shape).exp() * service / life.mean_per_scale()
  relative_cost = cost_share / service_per_mean
  Cycle { failure_share, cost_share, service_share: service, relative_cost }
}

pub fn price(life: Life, costs: Costs, age: F64) -> Schedule {
  // Its figures come from the hazard at that very age.
  claim identical(result.age, age)
  claim before Cycle.of(given_life, given_costs, log_hazard) {
    identical(given_life, life)
      and given_costs == costs
      and identical(log_hazard, life.log_hazard(age))
  }

  cycle = Cycle.of(life, costs, life.log_hazard(age))
  log_cost = costs.emergency.ln() + cycle.cost_share.ln()
  Schedule {
    age,
    cost_rate: (log_cost - age.ln() - cycle.service_share.ln()).exp(),
    relative_cost: cycle.relative_cost,
    failure_share: cycle.failure_share,
  }
}

// For claims: the schedule's figures were worked out for its own age, this life and these costs.
pub spec fn Schedule.is_priced_for(self, life: Life, costs: Costs) -> Bool {
  last price(given_life, given_costs, age) returned schedule
    and identical(given_life, life)
    and given_costs == costs
    and identical(age, @age)
    and identical(schedule, self)
}
