// Tests a fitted life against just the oldest parts, which many young ones would drown out.
//
// It cuts the ages where only 2 parts go further, then 4, 8 and so on, up to half of the fleet.
// Beyond each cut, there should be about one failure for each unit of hazard that parts ran.
//
// Everything here is measured in the fitted life's hazard, and not in age.
import math
import ./records { Fleet }
import ./weibull { Life }

// Luck alone exceeds this at about one cut in 10,000, by chi-squared with one degree of freedom. It
// has to be that rare, since bands.stet may already fail a right life one time in 20.
const evidence_needed = 15.136705226623606

// A failure came between these two hazards, which are equal if its age is known.
data FailureBounds { earliest: F64, latest: F64 }

pub fn contradict(fleet: Fleet, life: Life) -> Bool {
  // Each cut is given each part's time at work once, and the right number of failures.
  claim before evidence_beyond(_, given_reached, given_failures) {
    is_permutation(given_reached, fleet.records().map(record => life.hazard(record.age_reached())))
      and given_failures.size == fleet.failure_count()
  }

  reached = fleet.ages_reached().map(age => life.hazard(age)).sorted_by(hazard => -hazard)
  exact = fleet.failed.map(age => life.hazard(age))
  failures = exact.map(hazard => FailureBounds { earliest: hazard, latest: hazard })
    + fleet.found_dead.map(window => {
      FailureBounds { earliest: life.hazard(window.last_ok), latest: life.hazard(window.found) }
    })

  var older_count = 2
  while older_count <= reached.size / 2 {
    if evidence_beyond(reached[older_count], reached, failures) > evidence_needed { return true }
    older_count *= 2
  }

  false
}

// The evidence that risk beyond the cut isn't as fitted. A window gets the benefit of the doubt,
// since one that stands for a roughly known age may end later than the part could have failed.
fn evidence_beyond(cut: F64, reached: [F64], failures: [FailureBounds]) -> F64 {
  possible = failures.filter(failure => failure.latest > cut)
  least_due = math.sum_of(reached, hazard => max(hazard - cut, 0.0))
  if F64(possible.size) < least_due { return surprise(possible.size, least_due) }

  // One failure isn't enough, since its age may just be more up to date than the running parts'.
  certain = possible.count(failure => failure.earliest >= cut)
  unwatched = math.sum_of(possible, failure => failure.latest - max(failure.earliest, cut))
  most_due = least_due + unwatched
  if certain > 1 and F64(certain) > most_due { surprise(certain, most_due) } else { 0.0 }
}

// The likelihood-ratio statistic for a count of failures, where `due` were expected.
fn surprise(count: Int, due: F64) -> F64 {
  if count == 0 { return 2.0 * due }
  seen = F64(count)
  2.0 * (seen * (seen / due).ln() - seen + due)
}
