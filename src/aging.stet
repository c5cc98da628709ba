// When a part of a known age will fail, given that it has survived so far.
//
// This uses Stet's own expm1 and log1p. A forecast needs millions of them, a few at a time, and
// each call of the C library crosses to another process.
import math
import ./weibull { Life }

// The methods measure time from now, in spans. The fields measure it in the greater of the age and
// the span, so that neither can overflow.
pub type Part { shape: F64, age: F64, span: F64, log_unit_hazard: F64, log_past_hazard: F64 }

pub fn Part.new(life: Life, age: F64, span: F64) -> Part {
  require age >= 0.0, span > 0.0

  unit = max(age, span)
  Part {
    shape: life.shape,
    age: age.abs() / unit,  // -0 has to divide as 0.
    span: span / unit,
    log_unit_hazard: life.log_hazard(unit),
    log_past_hazard: life.log_hazard(age),
  }
}

// The hazard that builds up from now on. A difference of two hazards would lose a short time's.
fn Part.hazard_within(self, time: F64) -> F64 {
  wait = time * @span
  if wait == 0.0 { return 0.0 }
  new_share = -(-@shape * (wait / @age).log1p()).expm1()
  new_share * (@log_unit_hazard + @shape * (@age + wait).ln()).exp()
}

// The inverse of `hazard_within`, for a hazard above 0.
fn Part.time_until(self, hazard: F64) -> F64 {
  growth = (hazard.ln() - @log_past_hazard).exp()
  wait = if growth <= 1.0 {
    @age * (growth.log1p() / @shape).expm1()
  } else {
    ((hazard.ln() + (1.0 / growth).log1p() - @log_unit_hazard) / @shape).exp() - @age
  }

  wait / @span
}

pub fn Part.survival(self, time: F64) -> F64 { (-@hazard_within(time)).exp() }

// A point between 0 and 1, and its weight in an average over that range.
data Node { share: F64, weight: F64 }

// The tanh-sinh rule. Its points crowd toward both ends, so a function may be steep there.
const rule: List<Node> = tanh_sinh(24, 0.125)

fn tanh_sinh(side_count: Int, step: F64) -> List<Node> {
  points = List.filled_by(2 * side_count + 1, i => {
    x = step * F64(i - side_count)
    odds = (math.pi * x.sinh()).exp()
    Node { share: odds / (1.0 + odds), weight: x.cosh() * odds / (1.0 + odds).powi(2) }
  })

  total = math.sum_of(points, point => point.weight)
  points.map(point => Node { ..point, weight: point.weight / total })
}

pub data PossibleFailure { time: F64, chance: F64 }

// Returns a few failures that stand for all those between two times. Their chances add up to that
// of failing then, and give the mean of any function of the time that's smooth between the two.
pub fn Part.failures(self, from: F64, to: F64) -> List<PossibleFailure> {
  require 0.0 <= from <= to

  before = @hazard_within(from)
  chance_if_reached = -(before - @hazard_within(to)).expm1()
  total = (-before).exp() * chance_if_reached
  rule.filter_map(node => {
    chance = total * node.weight
    hazard = before - (-node.share * chance_if_reached).log1p()
    is_possible = chance > 0.0 and hazard > 0.0  // Either may be too small for a float.
    if is_possible {
      PossibleFailure { time: @time_until(hazard).clamp(from, to), chance }
    } else {
      none
    }
  })
}
