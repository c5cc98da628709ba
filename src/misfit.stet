// Judges whether the records stray from a fitted life by more than luck would explain.
//
// bands.stet looks at all ages. Even its last band may be mostly young parts, so oldest.stet looks
// at the old ones alone.
import ./bands
import ./oldest
import ./records { Fleet }
import ./weibull { Life }

pub type Verdict = consistent | poor | too_few_failures

pub fn judge(fleet: Fleet, life: Life) -> Verdict {
  // It takes 15 failures, and running or removed parts don't count toward them.
  claim (result == :too_few_failures) == (fleet.failure_count() < 15)

  // A life passes only if neither method finds that this fleet contradicts it.
  claim if result == :consistent {
    oldest.contradict(fleet, life) returned false and bands.contradict(fleet, life) returned false
  }

  if fleet.failure_count() < bands.failures_needed { return :too_few_failures }
  if oldest.contradict(fleet, life) or bands.contradict(fleet, life) { :poor } else { :consistent }
}
