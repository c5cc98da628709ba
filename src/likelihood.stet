// How likely a Weibull life makes the records, and the likeliest life of a given shape.
//
// Every part contributes its chance of surviving as long as it's known to have worked. A failed
// part also contributes the risk at that age, and a part found dead its chance of then failing
// within its window. A running or removed part contributes nothing more.
import math
import ./libm { Libm, failure_chances }
import ./records { Fleet, Window }
import ./roots
import ./weibull { Life, log_ratio }

// No two floats are further apart than a factor of e^1500, so the best hazard lies within this.
const max_log_hazard = 10_000.0

// A window's end, and ln(found / last_ok), which is infinite if the part was never seen working.
data LogWindow { end: F64, width: F64 }

// Each age is held as ln(age / oldest), so that no power of an age that was reached can overflow.
pub type Sample { oldest: F64, reached: List<F64>, failed: List<F64>, windows: List<LogWindow> }

pub data Fit { life: Life, log_likelihood: F64 }

// For claims: the sample has each failure once, as its own kind, and each part's time at work once.
// So a survivor is only ever in `reached`. An age of 0 adds no time at work, and is left out.
pub spec fn Sample.stands_for(self, fleet: Fleet) -> Bool {
  worked = fleet.records().map(record => record.age_reached()).filter(age => age > 0.0)
  identical(@reached, worked.map(age => log_ratio(age, @oldest)))
    and identical(@failed, fleet.failed.map(age => log_ratio(age, @oldest)))
    and @windows.size == fleet.found_dead.size
    and every i, window in fleet.found_dead {
      identical(@windows[i].end, log_ratio(window.found, @oldest))
    }
}

// `oldest` is the greatest age at which any part is known to have worked.
pub fn Sample.of(fleet: Fleet, oldest: F64) -> Sample {
  require oldest > 0.0

  claim result.stands_for(fleet)

  Sample {
    oldest,
    reached: fleet.ages_reached().filter(age => age > 0.0).map(age => log_ratio(age, oldest)),
    failed: fleet.failed.map(age => log_ratio(age, oldest)),
    windows: log_windows(fleet.found_dead, oldest),
  }
}

fn log_windows(windows: [Window], oldest: F64) -> List<LogWindow> {
  // log1p keeps a narrow window's width from rounding to 0.
  var widths = windows.map(window => (window.found - window.last_ok) / window.last_ok.abs())
  Libm.log1p(edit widths)
  List.filled_by(windows.size, i => LogWindow {
    end: log_ratio(windows[i].found, oldest),
    width: if widths[i].is_finite() {
      widths[i]
    } else {
      log_ratio(windows[i].found, windows[i].last_ok)
    },
  })
}

// Returns x / (e^x - 1) for each x. It falls from 1 at 0, to 0 at infinity.
fn over_expm1(take values: List<F64>) -> List<F64> {
  var divisors = copy values
  Libm.expm1(edit divisors)
  for i, edit x in values {
    x = if x == 0.0 { 1.0 } else if divisors[i].is_finite() { x / divisors[i] } else { 0.0 }
  }

  values
}

// The likeliest life of one shape, with the hazard that it puts on all the ages reached, and the
// logarithm of the hazard within each window.
data Solution { life: Life, reached_hazard: F64, log_window_hazards: List<F64> }

fn Sample.solve(self, shape: F64) -> Solution {
  // These are relative to the hazard at the oldest age, which is what's sought.
  exposure = math.sum_of(@reached, age => (shape * age).exp())
  shares = failure_chances(@windows.map(window => shape * window.width))
  log_windows = List.filled_by(@windows.size, i => shape * @windows[i].end + shares[i].ln())

  // With no windows, this first guess is the answer: failures divided by exposure.
  guess = (F64(@failed.size + @windows.size) / exposure).ln()
  log_hazard = roots.find_zero(-max_log_hazard, guess, max_log_hazard, log_hazard => {
    weights = over_expm1(log_windows.map(log_window => (log_hazard + log_window).exp()))
    F64(@failed.size) + math.sum(weights) - log_hazard.exp() * exposure
  }) else panic("with a failure and some time at work, one hazard is likeliest")

  Solution {
    life: Life { shape, anchor_age: @oldest, log_anchor_hazard: log_hazard },
    reached_hazard: log_hazard.exp() * exposure,
    log_window_hazards: log_windows.map(log_window => log_hazard + log_window),
  }
}

// Returns the likeliest life that has this shape. The sample has to have a failure.
pub fn Sample.fit_with_shape(self, shape: F64) -> Fit {
  claim identical(result.life.shape, shape)

  Solution { life, reached_hazard, log_window_hazards } = @solve(shape)
  log_oldest_risk = life.log_anchor_hazard + log_ratio(shape, @oldest)
  log_risks = math.sum_of(@failed, age => log_oldest_risk + (shape - 1.0) * age)

  // A chance that's too small for a float equals its hazard.
  chances = failure_chances(log_window_hazards.map(log_hazard => log_hazard.exp()))
  log_chances = math.sum_of_pairs(chances, log_window_hazards, (chance, log_hazard) => {
    if chance < F64.smallest_normal() { log_hazard } else { chance.ln() }
  })

  Fit { life, log_likelihood: log_risks + log_chances - reached_hazard }
}

// Returns how fast the best log-likelihood for a shape rises with that shape. It's concave in the
// shape, so this slope only falls, and is 0 at the likeliest shape.
pub fn Sample.slope(self, shape: F64) -> F64 {
  Solution { life, log_window_hazards, .. } = @solve(shape)
  weights = over_expm1(log_window_hazards.map(log_hazard => log_hazard.exp()))
  narrowness = over_expm1(@windows.map(window => shape * window.width))
  window_slopes = List.filled_by(@windows.size, i => @windows[i].end + narrowness[i] / shape)

  from_failed = math.sum_of(@failed, age => age + 1.0 / shape)
  from_reached = math.sum_of(@reached, age => age * (life.log_anchor_hazard + shape * age).exp())
  from_failed + math.dot(weights, window_slopes) - from_reached
}
