import ./records { Record }
import ./samples { Small, failed, found_dead, running, small_records }

// The textbook formula, with none of the program's code.
fn plain_log_likelihood(records: [Record], shape: F64, scale: F64) -> F64 {
  var total = 0.0
  for record in records {
    total += match record {
      :failed(age) =>
        (shape / scale).ln() + (shape - 1.0) * (age / scale).ln() - (age / scale).pow(shape)
      :running(age) => -(age / scale).pow(shape)
      :found_dead(window) => {
        before = (window.last_ok / scale).pow(shape)
        (1.0 - (before - (window.found / scale).pow(shape)).exp()).ln() - before
      }
    }
  }

  total
}

test "under constant risk, the mean life is all the time at work per failure" {
  expect fit(samples.remissions()).constant.life.mean().is_near(359.0 / 9.0, 1e-9)
}

test "a part found dead isn't taken to have failed at the inspection" {
  // Half survive to 100, so that's the median.
  fits = fit(Fleet.of(found_dead([(0.0, 100.0)]) + running([100.0])))
  expect fits.constant.life.median().is_near(100.0, 1e-8)
  expect fits.constant.log_likelihood.is_near(0.25.ln(), 1e-12)
}

test "without failures there's no fit" {
  expect fit(Fleet.of([])) fails NoFit.no_failures
  expect fit(Fleet.of(running([0.0, 5.0, 1e9]))) fails NoFit.no_failures
}

test "if no part was ever seen working there's no fit" {
  expect fit(
    Fleet.of(found_dead([(0.0, 5.0), (0.0, 9.0)]) + running([0.0]))
  ) fails NoFit.never_seen_working
}

test "no other constant risk makes the records likelier" (smalls: List<Small>) {
  records = small_records(smalls) + failed([3.0])
  Fit { life, log_likelihood } = fit(Fleet.of(records)).constant
  expect log_likelihood.is_near(plain_log_likelihood(records, 1.0, life.scale()), 1e-8)
  for factor in [0.5, 0.9999, 1.0001, 2.0] {
    expect plain_log_likelihood(records, 1.0, life.scale() * factor) < log_likelihood
  }
}
