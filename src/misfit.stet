// Tests whether the records stray from a fitted life by more than luck would explain.
//
// The ages are cut into bands, and each band's risk is scaled by the factor that suits the records
// best. If the life is right, that freedom makes the records only a little likelier. Unlike a limit
// on the gap between two curves, this allows for how little a running or found-dead part tells.
//
// Everything here is measured in the fitted life's hazard, and not in age.
import math
import ./libm { failure_chances }
import ./records { Fleet }
import ./roots
import ./weibull { Life }

const band_count = 5

// The 95th percentile of chi-squared with `band_count - 1` degrees of freedom.
const evidence_needed = 9.487729036781154

// That percentile is only a fair guide with about three failures in each band.
pub const failures_needed = 3 * band_count

// Failure is certain after this much hazard, to a float's precision.
const certain_hazard = 40.0

pub type Verdict = consistent | poor | too_few_failures

type PerBand = [F64; band_count]

// In each band: the exact failures, the hazard that parts survived, and each window's hazard.
data Bands { failures: [Int; band_count], exposure: F64, windows: List<PerBand> }

// For claims: the bands have each failure once, and each part's time at work once.
spec fn Bands.stand_for(self, fleet: Fleet, life: Life) -> Bool {
  reached = fleet.records().map(record => life.hazard(record.age_reached()))
  @failures.sum() + @windows.size == fleet.failure_count()
    and identical(@exposure, band_exposure(reached))
}

fn band_exposure(reached: [F64]) -> F64 { math.sum(reached) / F64(band_count) }

// Returns the edges of bands in which the parts survived equal hazards.
fn band_edges(reached: [F64]) -> List<F64> {
  total = math.sum(reached)
  inner = List.filled_by(band_count - 1, i => {
    wanted = total * F64(i + 1) / F64(band_count)
    log_edge = roots.find_zero(-800.0, 0.0, 700.0, log_edge => {
      edge = log_edge.exp()
      wanted - math.sum_of(reached, hazard => min(hazard, edge))
    }) else panic("the hazard below an edge goes from none to all of it")

    log_edge.exp()
  })

  [0.0] + inner + [F64.infinity()]
}

fn Bands.of(fleet: Fleet, life: Life) -> Bands {
  claim result.stand_for(fleet, life)

  reached = fleet.ages_reached().map(age => life.hazard(age))
  edges = band_edges(reached)
  var exact = fleet.failed.map(age => life.hazard(age)), windows = List<PerBand>()
  for at, window in fleet.found_dead {
    invariant exact.size + windows.size == fleet.failed.size + at

    start = life.hazard(window.last_ok)
    end = min(life.hazard(window.found), start + certain_hazard)
    if end - start <= 1e-9 * end {
      exact.push(end)  // Rounding would swamp so narrow a window.
    } else {
      var overlaps: PerBand = [0.0; band_count]
      for i in 0..band_count {
        overlaps[i] = max(min(end, edges[i + 1]) - max(start, edges[i]), 0.0)
      }

      windows.push(overlaps)
    }
  }

  var failures: [Int; band_count] = [0; band_count]
  for at, hazard in exact {
    invariant failures.sum() == at

    failures[edges[1..].partition_point(edge => edge < hazard)] += 1
  }

  Bands { failures, exposure: band_exposure(reached), windows }
}

// Returns the log-likelihood of these factors, less a constant, and factors that are likelier. It's
// a round of expectation-maximization, in which a window holds one or more Poisson events.
fn Bands.improve(self, factors: PerBand) -> (F64, PerBand) {
  chances = failure_chances(@windows.map(overlaps => math.dot(overlaps, factors)))
  var log_likelihood = math.sum_of(chances, chance => chance.ln()), better = factors
  for i, factor in factors {
    failures = F64(@failures[i])
    log_likelihood -= factor * @exposure
    if failures > 0.0 { log_likelihood += failures * factor.ln() }

    in_windows = math.sum_of_pairs(@windows, chances, (overlaps, chance) => overlaps[i] / chance)
    exposure = @exposure + math.sum_of(@windows, overlaps => overlaps[i])
    better[i] = (failures + factor * in_windows) / exposure
  }

  (log_likelihood, better)
}

pub fn judge(fleet: Fleet, life: Life) -> Verdict {
  // It takes 15 failures, and running parts don't count toward them.
  claim (result == :too_few_failures) == (fleet.failure_count() < 15)
  claim before Bands.improve(bands, _) { bands.stand_for(fleet, life) }

  if fleet.failure_count() < failures_needed { return :too_few_failures }

  bands = Bands.of(fleet, life)
  (as_fitted, first_factors) = bands.improve([1.0; band_count])
  var factors = first_factors, best = as_fitted
  loop {
    (log_likelihood, better) = bands.improve(factors)
    if 2.0 * (log_likelihood - as_fitted) > evidence_needed { return :poor }

    is_rising = log_likelihood - best > 0.001
    if not is_rising { return :consistent }
    best = log_likelihood
    factors = better
  }
}
