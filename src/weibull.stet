// A Weibull lifetime. Constant risk is the case where the shape is 1.
//
// A *hazard* here is the risk that has built up by some age. The chance of surviving that long is
// e^-hazard, and the hazard is proportional to age^shape.
import math
import ./floats { is_in_range }
import ./libm { Libm }

// The curve is pinned at an age from the records, and not by the usual scale, which can overflow.
pub data Life { shape: F64, anchor_age: F64, log_anchor_hazard: F64 }

// Returns ln(a / b), even if a / b is too large or too small for a float.
pub fn log_ratio(a: F64, b: F64) -> F64 {
  ratio = a / b
  if is_in_range(ratio) { ratio.ln() } else { a.ln() - b.ln() }
}

pub fn Life.log_hazard(self, age: F64) -> F64 {
  @log_anchor_hazard + @shape * log_ratio(age, @anchor_age)
}

pub fn Life.hazard(self, age: F64) -> F64 { @log_hazard(age).exp() }

pub fn Life.survival(self, age: F64) -> F64 { (-@hazard(age)).exp() }

pub fn Life.age_at(self, hazard: F64) -> F64 {
  (@anchor_age.ln() + (hazard.ln() - @log_anchor_hazard) / @shape).exp()
}

// The age by which 63.2% have failed.
pub fn Life.scale(self) -> F64 { @age_at(1.0) }

pub fn Life.median(self) -> F64 { @age_at(2.0.ln()) }

pub fn Life.mean_per_scale(self) -> F64 { Libm.tgamma(1.0 + 1.0 / @shape) }

// A float can hold this even where the scale, the mean or their ratio is beyond its range.
pub fn Life.log_mean(self) -> F64 {
  ratio = @mean_per_scale()
  log_mean_per_scale = if ratio.is_finite() { ratio.ln() } else { log_factorial(1.0 / @shape) }
  @anchor_age.ln() - @log_anchor_hazard / @shape + log_mean_per_scale
}

pub fn Life.mean(self) -> F64 { @log_mean().exp() }

// Stirling's series, which is good to nine digits wherever the factorial is too large for a float.
fn log_factorial(x: F64) -> F64 {
  x * (x.ln() - 1.0) + (math.tau * x).ln() / 2.0 + 1.0 / (12.0 * x)
}
