import ./misfit { judge, judge_chosen }
import ./records { Record }
import ./samples { failed, found_dead, life_of, running }

test "a poor fit is called poor when most parts were found dead at their one inspection" {
  // Fifty parts were inspected at each age. A plain search puts the evidence at 9.77.
  records = [(100.0, 17), (200.0, 46), (400.0, 48), (2000.0, 50)].flat_map(((age, dead)) => {
    found_dead(List.filled(dead, (0.0, age))) + running(List.filled(50 - dead, age))
  })

  expect judge_chosen(Fleet.of(records)) == :poor
}

test "parts that were found dead long after any could have lasted don't hide a poor fit" {
  life = life_of(1.0, 1.0)
  records = failed(List.filled(15, 1.0)) + found_dead(List.filled(each(0, 200_000), (0.0, 1e6)))
  expect judge(Fleet.of(records), life) == :poor
}

test "parts that were found dead very late don't hide that none fails in the last band" {
  // Five failures are due in each band, and the last has none, which puts the evidence at 10.
  life = life_of(1.0, 1000.0)
  records = failed(List.filled_by(20, i => F64(i) + 0.5)) + running(List.filled(1000, 25.0))
  expect judge(Fleet.of(records + found_dead(List.filled(each(0, 100), (0.0, 1e9)))), life) == :poor
}

// The rest is a plain version of the check by bands. It takes the records as they're given, and
// tries each band's factor in turn.

// Returns the x from `low` to `high` at which `is_past` becomes true.
fn bisect(low: F64, high: F64, is_past: fn(F64) -> Bool) -> F64 {
  var below = low, above = high
  for _ in 0..30 {
    middle = (below + above) / 2.0
    if is_past(middle) { above = middle } else { below = middle }
  }

  above
}

// The life's hazard is the age itself, and then each band's part of that is scaled.
fn scaled_hazard(age: F64, edges: [F64], factors: [F64]) -> F64 {
  var total = 0.0
  for i, factor in factors {
    total += factor * (age.clamp(edges[i], edges[i + 1]) - edges[i])
  }

  total
}

fn plain_log_likelihood(records: [Record], edges: [F64], factors: [F64]) -> F64 {
  records.sum(record => match record {
    :failed(age) =>
      factors[edges.count(edge => edge < age) - 1].ln() - scaled_hazard(age, edges, factors)
    :running(age) | :removed(age) => -scaled_hazard(age, edges, factors)
    :found_dead(window) => {
      before = (-scaled_hazard(window.last_ok, edges, factors)).exp()
      (before - (-scaled_hazard(window.found, edges, factors)).exp()).ln()
    }
  })
}

fn plain_evidence(records: [Record]) -> F64 {
  worked = records.map(record => match record {
    :failed(age) => F64(age)
    :found_dead(window) => F64(window.last_ok)
    :running(age) | :removed(age) => F64(age)
  })

  inner = [0.2, 0.4, 0.6, 0.8].map(share => {
    bisect(0.0, 100.0, edge => worked.sum(age => min(age, edge)) > share * worked.sum())
  })

  edges = [0.0] + inner + [F64.infinity()]
  var factors = [1.0; 5]
  as_fitted = plain_log_likelihood(records, edges, factors)
  var best = as_fitted
  loop {
    for i in 0..5 {
      log_factor = bisect(-20.0, 5.0, log_factor => {
        var here = copy factors, next = copy factors
        here[i] = log_factor.exp()
        next[i] = here[i] * 1.0001
        plain_log_likelihood(records, edges, next) < plain_log_likelihood(records, edges, here)
      })

      factors[i] = log_factor.exp()
    }

    before = replace(edit best, plain_log_likelihood(records, edges, factors))
    if best - before < 1e-5 { return 2.0 * (best - as_fitted) }
  }
}

test "a fit turns poor where a plain search finds that the evidence reaches 9.49" {
  // These parts have about the risk of this life, and are then made to wear out more and more.
  life = life_of(1.0, 1.0)
  window_count = each(0, 1, 3)
  spread = each(0.05, 0.2)
  tipping_shape = bisect(1.0, 4.0, shape => {
    judge(Fleet.of(worn(shape, window_count, spread)), life) == :poor
  })

  // The verdict can also turn at a jump, when a failure crosses into another band.
  expect plain_evidence(worn(tipping_shape - 1e-6, window_count, spread)) < 9.51
  expect plain_evidence(worn(tipping_shape + 1e-6, window_count, spread)) > 9.48
}

// Parts with evenly spread lives. One in five is still running, and of the other four,
// `window_count` were found dead.
fn worn(shape: F64, window_count: Int, spread: F64) -> List<Record> {
  List.filled_by(40, i => i).flat_map(i => {
    life = (-((F64(i) + 0.5) / 40.0).ln()).pow(1.0 / shape)
    if i % 5 == 4 {
      running([0.7 * life])
    } else if i % 5 < window_count {
      found_dead([((1.0 - spread) * life, (1.0 + spread) * life)])
    } else {
      failed([life])
    }
  })
}

// How long after its failure a part was found, in mean lives.
table Delay    | mean_lives: F64 {
  soon         | 0.1
  late         | 3.0
  very_late    | 100.0
  far_too_late | 1e6
}

type Sighting = seen_failing | still_running | seen_before(Delay) | never_seen(Delay)
type Sightings = List<Sighting> where it.size <= 6

// Parts with evenly spread lives, whose mean is `mean_life`. They take the sightings in turn.
fn sighted(sightings: [Sighting], mean_life: F64) -> List<Record> {
  List.filled_by(32, i => i).flat_map(i => {
    life = -mean_life * ((F64(i) + 0.5) / 32.0).ln()
    match sightings[i % sightings.size] {
      :seen_failing => failed([life])
      :still_running => running([0.7 * life])
      :seen_before(delay) => found_dead([(0.7 * life, life + delay.mean_lives * mean_life)])
      :never_seen(delay) => found_dead([(0.0, life + delay.mean_lives * mean_life)])
    }
  })
}

test "however parts were watched, the verdict turns where a plain search says that it should" (
  first: Delay,
  others: Sightings,
) {
  set_time_limit(120s)

  life = life_of(1.0, 1.0)
  sightings = [Sighting.seen_before(first), :seen_failing] + others
  if Fleet.of(sighted(sightings, 1.0)).failure_count() < 15 { return }

  // The parts' lives are made shorter and shorter, until they no longer suit this one.
  tipping_ratio = bisect(1.0, 100.0, ratio => {
    judge(Fleet.of(sighted(sightings, 1.0 / ratio)), life) == :poor
  })

  for ratio in [tipping_ratio - 1e-6, tipping_ratio + 1e-6] {
    records = sighted(sightings, 1.0 / ratio)
    evidence = plain_evidence(records)
    expect if judge(Fleet.of(records), life) == :poor { evidence > 9.48 } else { evidence < 9.5 }
  }
}

test "luck alone exceeds the evidence that's needed one time in 20" {
  // This is the upper tail of chi-squared with four degrees of freedom.
  expect band_count == 5
  expect ((-evidence_needed / 2.0).exp() * (1.0 + evidence_needed / 2.0)).is_near(0.05, 1e-12)
}
