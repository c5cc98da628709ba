// Weighs a bet on wear that the records only hint at, for the report's two "If" lines.
import ./libm { Libm }
import ./pricing { Costs, Schedule }
import ./replacement
import ./services { Interval }
import ./weibull { Life }

// Both sides of a bet that parts wear: the schedule that would be advised if they do, and what it
// adds if they don't, as a share of the cost of running to failure.
pub data Bet { schedule: Schedule, extra_cost: F64 }

pub type Stakes = bet(Bet) | no_service_saves

// Returns none if the life `wearing` wouldn't get a schedule, even without services.
pub fn stakes(
  wearing: Life,
  constant: Life,
  costs: Costs,
  service_every: Interval? = none,
) -> Stakes? {
  // There are stakes just when that life's advice is a schedule, or would be but for the services.
  claim any replacement.advise(life, given, interval) returned advice {
    identical(life, wearing) and given == costs and interval == service_every and match result {
      some(:bet(found)) => advice is :replace(schedule) and identical(schedule, found.schedule)
      some(:no_service_saves) => advice is :run_to_failure(:no_service_saves)
      none => advice is not :replace(_) | :run_to_failure(:no_service_saves)
    }
  }

  // The extra cost is that of the same age, under the other life.
  claim if result is some(:bet(found)) {
    any extra_cost(life, given, age) returned share {
      identical(life, constant)
        and given == costs
        and identical(age, found.schedule.age)
        and identical(share, found.extra_cost)
    }
  }

  match replacement.advise(wearing, costs, service_every) {
    :replace(schedule) =>
      :bet(Bet { schedule, extra_cost: extra_cost(constant, costs, schedule.age) })
    :run_to_failure(:no_service_saves) => :no_service_saves
    else => none
  }
}

// Under constant risk, a schedule prevents no breakdowns. It only adds its planned replacements, of
// which there's one for every e^hazard - 1 breakdowns.
fn extra_cost(constant: Life, costs: Costs, age: F64) -> F64 {
  require constant.shape == 1.0

  var breakdowns = [constant.hazard(age)]
  Libm.expm1(edit breakdowns)
  costs.planned / costs.emergency / breakdowns[0]
}
