// Searches for the replacement age that costs least, and rounds it.
import ./figures
import ./libm { failure_chances }
import ./pricing { Costs, Schedule }
import ./roots
import ./weibull { Life }

// How much dearer than the best age a rounder one may be.
const rounding_allowance = 1.0001

// Positive while replacing later would be cheaper. If risk rises with age, this only falls.
pub fn gain_from_waiting(shape: F64, costs: Costs, hazard: F64) -> F64 {
  wear = shape * hazard * pricing.service_share(shape, hazard) - failure_chances([hazard])[0]
  costs.planned / (costs.emergency - costs.planned) - wear
}

// Returns the roundest schedule that's about as cheap as the best. It's priced as it will be shown,
// since a steep life can have most of its failures within a rounding of the best age.
pub fn best_schedule(life: Life, costs: Costs) -> Schedule? {
  claim if result is some(schedule) {
    last pricing.price(priced_life, given, age, log_hazard) returned priced
      and identical(priced_life, life)
      and given == costs
      and identical(age, schedule.age)
      and identical(log_hazard, life.log_hazard(age))
      and identical(priced, schedule)
  }

  log_hazard = try roots.find_zero(
    F64.smallest_normal().ln(),
    0.0,
    pricing.max_hazard.ln(),
    log_hazard => { gain_from_waiting(life.shape, costs, log_hazard.exp()) },
  )

  best = pricing.price(life, costs, life.age_at(log_hazard.exp()), log_hazard)
  if not (F64.smallest_normal() <= best.age <= F64.max_value()) { return none }

  // This keeps the error in the best age's last digits on the early side.
  latest = best.age * (1.0 - 1e-12)
  for digit_count in 3..=17 {
    age = figures.rounded(latest, digit_count, :down)
    schedule = pricing.price(life, costs, age, life.log_hazard(age))
    if schedule.relative_cost <= best.relative_cost * rounding_allowance { return schedule }
  }

  none
}
