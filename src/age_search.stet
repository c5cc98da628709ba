// Searches for the replacement age that costs least, and rounds it.
import ./figures
import ./floats { is_in_range }
import ./libm { failure_chances }
import ./pricing { Costs, Cycle, Schedule }
import ./roots
import ./weibull { Life }

// How much dearer than the best age a rounder one may be.
const rounding_allowance = 1.0001

// Positive while replacing later would be cheaper. If risk rises with age, this only falls.
fn gain_from_waiting(shape: F64, costs: Costs, hazard: F64) -> F64 {
  wear = shape * hazard * pricing.service_share(shape, hazard) - failure_chances([hazard])[0]
  costs.planned / (costs.emergency - costs.planned) - wear
}

// Whether so few parts would reach the best age that no schedule could save enough.
pub fn is_best_too_late(life: Life, costs: Costs) -> Bool {
  gain_from_waiting(life.shape, costs, pricing.max_hazard) >= 0.0
}

// Returns the roundest schedule that's about as cheap as the best. It's priced as it will be shown,
// since a steep life can have most of its failures within a rounding of the best age.
pub fn best_schedule(life: Life, costs: Costs) -> Schedule? {
  claim if result is some(schedule) { schedule.is_priced_for(life, costs) }

  log_hazard = try roots.find_zero(
    F64.smallest_normal().ln(),
    0.0,
    pricing.max_hazard.ln(),
    log_hazard => { gain_from_waiting(life.shape, costs, log_hazard.exp()) },
  )

  best_age = life.age_at(log_hazard.exp())
  if not is_in_range(best_age) { return none }

  // This goes by the hazard, since for a steep life even the nearest float to the best age may cost
  // much more.
  best = Cycle.of(life, costs, log_hazard)

  // This keeps the error in the best age's last digits on the early side.
  latest = best_age * (1.0 - 1e-12)
  for digit_count in 3..=17 {
    age = figures.rounded(latest, digit_count, :down)
    schedule = pricing.price(life, costs, age)
    if schedule.relative_cost <= best.relative_cost * rounding_allowance { return schedule }
  }

  none
}
