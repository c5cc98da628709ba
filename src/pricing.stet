// What it costs to run parts to failure, or to replace them at a given age.
//
// Under a schedule, a part is replaced when it fails or reaches the age, whichever is first. Over
// many parts, its cost rate is the mean cost of a replacement divided by the mean time in service.
import ./libm { failure_chances }
import ./weibull { Life }

// A smaller saving than this counts as a tie, which isn't worth keeping a schedule for.
pub const min_saving = 0.001

// A schedule can't save more than the share of parts that reach its age. After this much hazard,
// that's far below `min_saving`.
pub const max_hazard = 10.0

pub type Cost = F64 where 0.0 < it <= F64.max_value(), "has to be a number above 0"

// Each is the whole cost of one replacement.
pub data Costs { planned: Cost, emergency: Cost }

pub data Schedule {
  age: F64,
  cost_rate: F64,
  relative_cost: F64,  // as a share of the cost of running to failure
  failure_share: F64,  // the share of parts that fail before the age
}

// Whether the saving is the gap between this schedule's cost and the cost of running to failure.
pub fn Schedule.agrees_with(self, waiting_rate: F64) -> Bool {
  has_all_digits = @cost_rate >= F64.smallest_normal() and waiting_rate.is_finite()
  @cost_rate <= waiting_rate
    and (not has_all_digits or (@cost_rate / waiting_rate).is_near(@relative_cost, 1e-6))
}

pub fn Schedule.saves_enough(self) -> Bool { @relative_cost <= 1.0 - min_saving }

// Cost rates are worked out in logarithms, since a step on the way may be beyond a float's range.
pub fn run_to_failure_rate(life: Life, costs: Costs) -> F64 {
  (costs.emergency.ln() - life.log_mean()).exp()
}

// The mean time in service, as a share of the age at which `hazard` has built up. This is the
// series for the incomplete gamma function, whose terms are all positive.
pub fn service_share(shape: F64, hazard: F64) -> F64 {
  var total = 0.0, term = 1.0, n = 0.0
  while term > total * F64.epsilon() {
    total += term
    n += 1.0
    term *= hazard / (1.0 / shape + n)
  }

  total * (-hazard).exp()
}

pub fn price(life: Life, costs: Costs, age: F64, log_hazard: F64) -> Schedule {
  hazard = log_hazard.exp()
  failure_share = failure_chances([hazard])[0]
  planned_share = costs.planned / costs.emergency
  cost_share = planned_share + (1.0 - planned_share) * failure_share
  service = service_share(life.shape, hazard)
  cost_rate = (costs.emergency.ln() + cost_share.ln() - age.ln() - service.ln()).exp()

  // Both ratios have no unit, so the decision is the same in any units.
  service_per_mean = (log_hazard / life.shape).exp() * service / life.mean_per_scale()
  Schedule { age, cost_rate, relative_cost: cost_share / service_per_mean, failure_share }
}
