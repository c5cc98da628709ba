import random
import ./fitting
import ./records { Record }
import ./samples { Watch, failed, found_dead, life_of, running }

fn contradict_their_fit(fleet: Fleet) -> Bool {
  contradict(fleet, fitting.fit(fleet).chosen_life())
}

test "the oldest parts hardly ever contradict a true Weibull life" {
  watch = each(Watch.all)
  shape = each(1.0, 2.5)
  var alarms = 0
  for seed in 0..200 {
    if contradict_their_fit(samples.simulated(seed, 64, shape, watch)) { alarms += 1 }
  }

  expect alarms <= 1
}

test "roughly known ages of failure aren't taken for parts that got older than the rest" {
  // Every part was first used 410 ago, and failures are known only to the nearest 50.
  var rng = random.new(each(0..10)), records = List<Record>()
  for _ in 0..2000 {
    life = samples.weibull_life(edit rng, 1.0, 2000.0)
    from = (life / 50.0).floor() * 50.0
    records += if life <= 410.0 { found_dead([(from, from + 50.0)]) } else { running([410.0]) }
  }

  expect not contradict_their_fit(Fleet.of(records))
}

test "it takes two failures just past all the other parts" {
  others = running(List.filled(50, 500.0))
  expect not contradict(Fleet.of(others + failed([500.001])), life_of(1.0, 1000.0))
  expect contradict(Fleet.of(others + failed([501.0, 502.0])), life_of(1.0, 1000.0))
}

test "a window across the cut may be a failure beyond it, but isn't sure to be" {
  across = FailureBounds { earliest: 0.5, latest: 1.25 }
  expect evidence_beyond(1.0, [9.0, 0.5], []) == 16.0
  expect evidence_beyond(1.0, [9.0, 0.5], [across]).is_near(14.0 - 2.0 * 8.0.ln(), 1e-12)

  // Two failures are certain, where at most 0.75 were due.
  failures = [
    FailureBounds { earliest: 1.25, latest: 1.25 },
    FailureBounds { ..across, earliest: 1.0 },
    across,
  ]
  expect evidence_beyond(1.0, [1.25, 1.0, 0.5], failures)
    .is_near(4.0 * (2.0 / 0.75).ln() - 2.5, 1e-12)
}
