import math
import ./records { Record }
import ./samples { Small, Watch, failed, found_dead, life_of, running, small_records }

// The textbook formula, with none of the program's code.
fn plain_log_likelihood(records: [Record], shape: F64, scale: F64) -> F64 {
  var total = 0.0
  for record in records {
    total += match record {
      :failed(age) =>
        (shape / scale).ln() + (shape - 1.0) * (age / scale).ln() - (age / scale).pow(shape)
      :running(age) | :removed(age) => -(age / scale).pow(shape)
      :found_dead(window) => {
        before = (window.last_ok / scale).pow(shape)
        (1.0 - (before - (window.found / scale).pow(shape)).exp()).ln() - before
      }
    }
  }

  total
}

test "under constant risk, the mean life is all the time at work per failure" {
  expect fit(samples.remissions()).constant.life.mean().is_near(359.0 / 9.0, 1e-9)
}

test "a part found dead isn't taken to have failed at the inspection" {
  // Half survive to 100, so that's the median.
  fits = fit(Fleet.of(found_dead([(0.0, 100.0)]) + running([100.0])))
  expect fits.constant.life.median().is_near(100.0, 1e-8)
  expect fits.constant.log_likelihood.is_near(0.25.ln(), 1e-12)
}

test "without failures there's no fit" {
  expect fit(Fleet.of([])) fails NoFit.no_failures
  expect fit(Fleet.of(running([0.0, 5.0, 1e9]))) fails NoFit.no_failures
}

test "if no part was ever seen working there's no fit" {
  expect fit(
    Fleet.of(found_dead([(0.0, 5.0), (0.0, 9.0)]) + running([0.0]))
  ) fails NoFit.never_seen_working
}

test "ages too far apart for a float get no fit" {
  expect fit(Fleet.of(running([1e-300]) + found_dead([(0.0, 1e300)]))) fails NoFit.out_of_range

  // Just within range, the mean is the window's end over ln(1 + end / time at work).
  mean = fit(Fleet.of(running([1.0]) + found_dead([(0.0, 1e300)]))).constant.life.mean()
  expect (mean * 1e300.ln() / 1e300).is_near(1.0, 1e-8)
}

test "no other constant risk makes the records likelier" (smalls: List<Small>) {
  records = small_records(smalls) + failed([3.0])
  Fit { life, log_likelihood } = fit(Fleet.of(records)).constant
  expect log_likelihood.is_near(plain_log_likelihood(records, 1.0, life.scale()), 1e-8)
  for factor in [0.5, 0.9999, 1.0001, 2.0] {
    expect plain_log_likelihood(records, 1.0, life.scale() * factor) < log_likelihood
  }
}

fn weibull_of(fleet: Fleet) -> Fit {
  :fitted(weibull) = fit(fleet).weibull else panic("these records have a Weibull fit")
  weibull
}

test "the published Weibull fits are matched" {
  bearings = weibull_of(samples.bearings())
  expect bearings.life.shape.is_near(2.102, 0.0005) and bearings.life.scale().is_near(81.88, 0.005)

  remissions = weibull_of(samples.remissions())
  expect remissions.life.shape.is_near(1.354, 0.0005)
  expect remissions.life.scale().is_near(33.765, 0.0005)
}

test "the Weibull fit is chosen only if it's clearly better" {
  expect fit(samples.bearings()).chosen_model() == :weibull
  expect fit(samples.remissions()).chosen_model() == :constant
}

test "luck alone exceeds the evidence that's needed one time in 20" {
  // The statistic is the square of a normal variable, so this adds up the bell curve.
  step = evidence_needed.sqrt() / 10_000.0
  heights = List.filled_by(10_000, i => (-((F64(i) + 0.5) * step).powi(2) / 2.0).exp())
  expect (2.0 * step * math.sum(heights) / math.tau.sqrt()).is_near(0.95, 1e-9)
}

test "evidence that just equals what's needed isn't enough" {
  life = life_of(1.0, 1.0)
  for (evidence, model) in [
    (evidence_needed, Model.constant),
    (evidence_needed.nextafter(9.0), Model.weibull),
  ] {
    weibull = Fit { life: Life { ..life, shape: 2.0 }, log_likelihood: evidence / 2.0 }
    fits = Fits { constant: Fit { life, log_likelihood: 0.0 }, weibull: :fitted(weibull) }
    expect fits.evidence_for(weibull) == evidence and fits.chosen_model() == model
  }
}

test "a known life is recovered, however the parts were watched" {
  shape = each(0.6, 1.0, 3.0)
  life = weibull_of(samples.simulated(1, 3000, shape, each(Watch.all))).life
  expect (life.shape / shape).is_near(1.0, 0.15) and life.scale().is_near(100.0, 10.0)
}

test "no other Weibull life makes the records likelier" (smalls: List<Small>) {
  records = small_records(smalls)
  fits = fit(Fleet.of(records)) catch reason {
    expect reason != :out_of_range
    return
  }

  is_inspected_once = smalls.all(small => small is :survivor(_) | :window(0, _))
  expect is_inspected_once or fits.weibull is not :no_later_failures

  :fitted(Fit { life, log_likelihood }) = fits.weibull else return
  expect log_likelihood.is_near(plain_log_likelihood(records, life.shape, life.scale()), 1e-8)
  expect log_likelihood >= fits.constant.log_likelihood - 1e-9
  for shape_factor in [0.5, 0.999, 1.0, 1.001, 2.0] {
    for scale_factor in [0.5, 0.999, 1.0, 1.001, 2.0] {
      other = plain_log_likelihood(records, life.shape * shape_factor, life.scale() * scale_factor)
      expect other <= log_likelihood + 1e-9
    }
  }
}

test "there's no Weibull fit if no part outlived a failure" {
  records = each(
    failed([5.0]),
    failed([5.0, 5.0]) + running([2.0, 5.0]),
    found_dead([(2.0, 6.0), (4.0, 9.0)]) + running([3.0]),
    found_dead([(0.0, 5.0)]) + running([5.0]),
  )

  expect fit(Fleet.of(records)).weibull is :no_failure_outlived
}

test "there's no Weibull fit if older parts were found dead no more often" {
  records = each(
    found_dead([(0.0, 5.0)]) + running([9.0]),
    found_dead([(0.0, 5.0), (0.0, 9.0)]) + running([5.0, 9.0]),
  )

  expect fit(Fleet.of(records)).weibull is :no_later_failures
}

// Every fleet of up to two parts in each of these six states.
test "parts that were each inspected once get a Weibull fit just when one is likeliest" {
  dead = [2.0, 3.0, 7.0].flat_map(age => List.filled(each(0..3), age))
  alive = [2.0, 3.0, 7.0].flat_map(age => List.filled(each(0..3), age))
  if dead.is_empty() or alive.is_empty() { return }

  // The likelihood rises from a shape of 0 if the dead parts' ages have the higher geometric mean.
  gap = dead.sum(age => age.ln()) / F64(dead.size) - alive.sum(age => age.ln()) / F64(alive.size)
  weibull = fit(Fleet.of(found_dead(dead.map(age => (0.0, age))) + running(alive))).weibull
  if dead.all(found => alive.all(age => age <= found)) {
    expect weibull is :no_failure_outlived
  } else if gap < 1e-9 {
    expect weibull is :no_later_failures
  } else {
    expect weibull is :fitted(_)
  }
}

test "the unit of age doesn't matter" {
  unit = each(1e-300, 1e-3, 1e300)
  in_units = weibull_of(
    Fleet.of(failed([2.0 * unit]) + found_dead([(3.0 * unit, 5.0 * unit)]) + running([4.0 * unit]))
  )

  plain = weibull_of(Fleet.of(failed([2.0]) + found_dead([(3.0, 5.0)]) + running([4.0])))
  expect in_units.life.shape.is_near(plain.life.shape, 1e-9)
  expect (in_units.life.scale() / unit).is_near(plain.life.scale(), 1e-9)
}

test "a very narrow window acts as an exact age" {
  others = failed([40.0, 170.0]) + running([90.0])
  narrow = weibull_of(Fleet.of(others + found_dead([(100.0, 100.0.nextafter(200.0))])))
  exact = weibull_of(Fleet.of(others + failed([100.0])))
  expect narrow.life.shape.is_near(exact.life.shape, 1e-9)
}

test "any ages at all give a finite fit or a reason" (records: List<Record>) {
  fits = fit(Fleet.of(records)) catch _ { return }
  expect fits.constant.log_likelihood.is_finite()
  if fits.weibull is :fitted(weibull) { expect weibull.log_likelihood.is_finite() }
}
