// Tests a fitted life against the records, by asking whether any band of ages needs another risk.
//
// The ages are cut into bands, and each band's risk is scaled by the factor that suits the records
// best. If the life is right, that freedom makes the records only a little likelier. Unlike a limit
// on the gap between two curves, this allows for how little a running or found-dead part tells.
//
// Everything here is measured in the fitted life's hazard, and not in age.
import math
import ./libm { failure_chances }
import ./records { Fleet }
import ./roots
import ./weibull { Life }

const band_count = 5

// The 95th percentile of chi-squared with `band_count - 1` degrees of freedom.
const evidence_needed = 9.487729036781154

// That percentile is only a fair guide with about three failures in each band.
pub const failures_needed = 3 * band_count

// Failure is certain after this much hazard, even in a band whose risk is scaled to almost nothing.
const certain_hazard = 1e12

// Each band is credited with this share of a failure, so that its best factor is above 0 and is the
// only best one. That's too little to show in the evidence.
const token_failure = 1e-5

// The search ends when it can't add this much to the log-likelihood. It has to be well below
// `token_failure`, which may be all that the first step gains for a factor that's near 0.
const least_gain = 1e-7

type PerBand = [F64; band_count]

// In each band: the exact failures, the hazard that parts survived, and each window's hazard.
data Bands { failures: [Int; band_count], exposure: F64, windows: List<PerBand> }

// For claims: the bands have each failure once, and each part's time at work once.
spec fn Bands.stand_for(self, fleet: Fleet, life: Life) -> Bool {
  reached = fleet.records().map(record => life.hazard(record.age_reached()))
  @failures.sum() + @windows.size == fleet.failure_count()
    and identical(@exposure, band_exposure(reached))
}

fn band_exposure(reached: [F64]) -> F64 { math.sum(reached) / F64(band_count) }

// Returns the edges of bands in which the parts survived equal hazards.
fn band_edges(reached: [F64]) -> List<F64> {
  total = math.sum(reached)
  inner = List.filled_by(band_count - 1, i => {
    wanted = total * F64(i + 1) / F64(band_count)
    log_edge = roots.find_zero(-800.0, 0.0, 700.0, log_edge => {
      edge = log_edge.exp()
      wanted - math.sum_of(reached, hazard => min(hazard, edge))
    }) else panic("the hazard below an edge goes from none to all of it")

    log_edge.exp()
  })

  [0.0] + inner + [F64.infinity()]
}

fn Bands.of(fleet: Fleet, life: Life) -> Bands {
  claim result.stand_for(fleet, life)

  reached = fleet.ages_reached().map(age => life.hazard(age))
  edges = band_edges(reached)
  var exact = fleet.failed.map(age => life.hazard(age)), windows = List<PerBand>()
  for at, window in fleet.found_dead {
    invariant exact.size + windows.size == fleet.failed.size + at

    start = life.hazard(window.last_ok)
    end = min(life.hazard(window.found), start + certain_hazard)
    if end - start <= 1e-9 * end {
      exact.push(end)  // Rounding would swamp so narrow a window.
    } else {
      var overlaps: PerBand = [0.0; band_count]
      for i in 0..band_count {
        overlaps[i] = max(min(end, edges[i + 1]) - max(start, edges[i]), 0.0)
      }

      windows.push(overlaps)
    }
  }

  var failures: [Int; band_count] = [0; band_count]
  for at, hazard in exact {
    invariant failures.sum() == at

    failures[edges[1..].partition_point(edge => edge < hazard)] += 1
  }

  Bands { failures, exposure: band_exposure(reached), windows }
}

// A factor for each band's risk, and the records' log-likelihood with those, less a constant.
data Trial { factors: PerBand, log_likelihood: F64 }

fn Bands.trial(self, factors: PerBand) -> Trial {
  chances = failure_chances(@windows.map(overlaps => math.dot(overlaps, factors)))
  var log_likelihood = math.sum_of(chances, chance => chance.ln())
  for i, factor in factors {
    log_likelihood += (F64(@failures[i]) + token_failure) * factor.ln() - factor * @exposure
  }

  Trial { factors, log_likelihood }
}

// Returns the log-likelihood's slopes, and its second derivatives negated. Both are for a change in
// each factor that's measured as a share of that factor.
fn Bands.derivatives(self, factors: PerBand) -> (PerBand, [PerBand; band_count]) {
  hazards = @windows.map(overlaps => math.dot(overlaps, factors))
  chances = failure_chances(hazards)
  dampings = hazards.map(hazard => (-hazard / 2.0).exp())
  pulls = List.filled_by(band_count, i => {
    List.filled_by(@windows.size, at => factors[i] * @windows[at][i] / chances[at] * dampings[at])
  })

  var slopes = [0.0; band_count], curvatures = [[0.0; band_count]; band_count]
  for i, factor in factors {
    failures = F64(@failures[i]) + token_failure
    slopes[i] = failures + math.dot(pulls[i], dampings) - factor * @exposure

    // Over many windows, a plain sum's rounding could outweigh the token failure.
    for j in 0..band_count { curvatures[i][j] = math.exact_dot(pulls[i], pulls[j]) }
    curvatures[i][i] += failures
  }

  (slopes, curvatures)
}

// Solves rows * x = values by Gauss-Jordan elimination. The rows have to be positive definite.
fn solve(take rows: [PerBand; band_count], take values: PerBand) -> PerBand {
  for i in 0..band_count {
    for other in 0..band_count {
      if other == i { continue }
      ratio = rows[other][i] / rows[i][i]
      for j in 0..band_count { rows[other][j] -= ratio * rows[i][j] }
      values[other] -= ratio * values[i]
    }
  }

  for i in 0..band_count { values[i] /= rows[i][i] }
  values
}

// Returns likelier factors, or none if these are the likeliest. It's a round of Newton's method,
// which knows how much is left to gain. A slower method's small steps can't be told from the end.
fn Bands.improve(self, current: Trial) -> Trial? {
  (slopes, curvatures) = @derivatives(current.factors)
  changes = solve(curvatures, slopes)
  promised = math.dot(slopes, changes)
  if promised.is_nan() { panic("each window has some chance of a failure") }

  // No factor moves by over 90% in a round, so each stays above 0.
  var step = 1.0
  for change in changes { step = min(step, 0.9 / change.abs()) }

  while step * promised > least_gain {
    var factors = current.factors
    for i, change in changes { factors[i] *= 1.0 + step * change }
    next = @trial(factors)
    if next.log_likelihood > current.log_likelihood { return next }
    step /= 2.0
  }

  none
}

pub fn contradict(fleet: Fleet, life: Life) -> Bool {
  claim before Bands.trial(bands, _) { bands.stand_for(fleet, life) }
  claim before Bands.improve(bands, _) { bands.stand_for(fleet, life) }

  bands = Bands.of(fleet, life)
  as_fitted = bands.trial([1.0; band_count])
  var best = as_fitted
  loop {
    best = bands.improve(best) else return false
    if 2.0 * (best.log_likelihood - as_fitted.log_likelihood) > evidence_needed { return true }
  }
}
