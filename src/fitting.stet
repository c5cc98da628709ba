// Fits the lifetime models by maximum likelihood, or says why there's no fit.
import ./likelihood { Fit, Sample }
import ./records { Fleet }

pub type NoFit = no_failures | never_seen_working

pub data Fits { constant: Fit }

pub fn fit(fleet: Fleet) -> Fits {
  claim (fails NoFit.no_failures) == (fleet.failure_count() == 0)

  if fleet.failure_count() == 0 { fail NoFit.no_failures }
  oldest = fleet.ages_reached().max() else panic("a failure is a record")
  if oldest == 0.0 { fail NoFit.never_seen_working }

  sample = Sample.of(fleet, oldest)
  Fits { constant: sample.fit_with_shape(1.0) }
}
