import math
import random
import ./samples { life_of }

fn mean_of(outlook: Outlook) -> F64 {
  math.sum(List.filled_by(outlook.chances.size, n => F64(n) * outlook.chances[n]))
}

test "under constant risk the replacements are Poisson, whatever the age" {
  mean = each(1e-6, 0.3, 13.8)
  renewals = Renewals(life_of(1.0, 100.0), none, 100.0 * mean)
  for age in [0.0, 70.0, 5000.0] {
    outlook = renewals.outlook(age)
    expect (outlook.breakdowns / mean).is_near(1.0, 1e-8)

    var poisson = (-mean).exp()
    for n in 0..60 {
      expect outlook.chance_of(n).is_near(poisson, 1e-8)
      poisson *= mean / F64(n + 1)
    }
  }
}

// Smith and Leadbetter's series (1963) for a new part's expected breakdowns. Its terms alternate,
// so it only suits a small hazard.
fn series(shape: F64, hazard: F64) -> F64 {
  moments = List.filled_by(60, n => {
    ((F64(n) * shape + 1.0).ln_gamma() - (F64(n) + 1.0).ln_gamma()).exp()
  })

  var factors: List<F64> = [0.0], total = 0.0
  for n in 1..moments.size {
    factors.push(moments[n] - math.sum(List.filled_by(n, j => factors[j] * moments[n - j])))
    total -= factors[n] * (-hazard).powi(n) / (F64(n) * shape + 1.0).gamma()
  }

  total
}

test "a new part's breakdowns are those of the published series" {
  shape = each(0.2, 0.35, 0.7, 1.1, 2.5)
  hazard = each(0.01, 1.26)
  outlook = Renewals(life_of(shape, 1.0), none, hazard.pow(1.0 / shape)).outlook(0.0)
  expect (outlook.breakdowns / series(shape, hazard)).is_near(1.0, 1e-7)
  expect (mean_of(outlook) / outlook.breakdowns).is_near(1.0, 1e-9)
  expect math.sum(outlook.chances).is_near(1.0, 1e-12)
}

test "over many lives, the breakdowns approach the line that renewal theory gives" {
  shape = each(1.5, 3.0)
  life = life_of(shape, 1.0)
  mean = (1.0 + 1.0 / shape).gamma()
  period = 20.0 * life.median()
  line = period / mean + (1.0 + 2.0 / shape).gamma() / (2.0 * mean * mean) - 1.0
  expect Renewals(life, none, period).outlook(0.0).breakdowns.is_near(line, 1e-7)
}

test "a very steep life fails like clockwork" {
  // Each life is within a few of 99, so the fourth ends near 396 less the age.
  renewals = Renewals(life_of(50.0, 100.0), none, 350.0)
  expect renewals.outlook(0.0).chances[3] > 0.9999
  expect renewals.outlook(90.0).chances[4] > 0.9999
}

test "under constant risk, a schedule prevents no breakdowns" {
  period = each(20.0, 50.0, 130.0, 1000.0)
  renewals = Renewals(life_of(1.0, 100.0), 50.0, period)
  for age in [0.0, 20.0, 35.0, 50.0, 900.0] {
    outlook = renewals.outlook(age)
    expect outlook.breakdowns.is_near(period / 100.0, 1e-8)
    expect mean_of(outlook).is_near(outlook.breakdowns + outlook.planned, 1e-9)
    expect math.sum(outlook.chances).is_near(1.0, 1e-12)
  }
}

// Plays out one part's period by the README's words. Returns its breakdowns and its planned work.
fn play(
  edit rng: random.Rng,
  shape: F64,
  replace_at: F64,
  first_age: F64,
  period: F64,
) -> (Int, Int) {
  var age = first_age, left = period, breakdowns = 0, planned = 0
  loop {
    fails_at = 100.0 * ((age / 100.0).pow(shape) - (1.0 - rng.float()).ln()).pow(1.0 / shape)
    left -= max(min(fails_at, replace_at) - age, 0.0)
    if left < 0.0 { return (breakdowns, planned) }
    if fails_at < replace_at { breakdowns += 1 } else { planned += 1 }
    age = 0.0
  }
}

test "an outlook matches many periods that are played out" {
  (shape, replace_at) =
    each((0.3, none), (4.0, none), (1.3, 150.0), (2.7, 45.0), (12.0, 80.0), (40.0, 102.0))
  period = each(30.0, 320.0)
  renewals = Renewals(life_of(shape, 100.0), replace_at, period)
  var rng = random.new(1)
  for age in [0.0, 15.0, 70.0, 160.0] {
    plays = List.filled_by(20_000, _ => {
      play(edit rng, shape, replace_at else F64.infinity(), age, period)
    })

    // Each limit is over four standard errors.
    outlook = renewals.outlook(age)
    expect (F64(plays.sum(counts => counts.0)) / 20_000.0).is_near(outlook.breakdowns, 0.08)
    expect (F64(plays.sum(counts => counts.1)) / 20_000.0).is_near(outlook.planned, 0.04)
    for n, chance in outlook.chances {
      expect (F64(plays.count(counts => counts.0 + counts.1 == n)) / 20_000.0).is_near(
        chance,
        0.015,
      )
    }
  }
}

test "a finer table changes no outlook" {
  (shape, replace_at, period) = each(
    (0.2, none, 3.1),
    (0.6, none, 10.0),
    (50.0, none, 6.9),
    (1.2, 3.0, 9.4),
    (50.0, 0.93, 2.7),
    (50.0, 1.03, 4.1),
  )

  usual = Renewals(life_of(shape, 1.0), replace_at, period)
  var finer = Renewals { ..usual, steps: 2 * usual.steps, entries: [] }
  finer.fill_table()
  for age in [0.0, 0.01, 0.5, 0.9, 1.02] {
    (outlook, better) = (usual.outlook(age), finer.outlook(age))
    expect outlook.breakdowns.is_near(better.breakdowns, 1e-7)
    expect outlook.planned.is_near(better.planned, 1e-7)
  }
}

test "a replacement at the period's very end counts, in any decimal unit" {
  // These parts all but never fail, so whole numbers give the answer.
  exponent = each(0, -1, -2, -7, 290)
  life = life_of(2.0, F64.from_decimal(1, exponent + 12))
  for period in [1, 2, 6, 7, 8, 20, 21, 135] {
    renewals = Renewals(life, F64.from_decimal(7, exponent), F64.from_decimal(period, exponent))
    for age in 0..10 {
      count = (min(age, 7) + period) / 7
      outlook = renewals.outlook(F64.from_decimal(age, exponent))
      expect outlook.planned.is_near(F64(count), 1e-9) and outlook.chances[count].is_near(1.0, 1e-9)
    }
  }
}

test "a replacement just after the period's end doesn't count" {
  life = life_of(2.0, 1e12)
  expect Renewals(life, 7.0, 2.0).outlook(4.999_999_999_99).planned == 0.0
  expect Renewals(life, 7.0, 13.999_999_999_99).outlook(0.0).planned.is_near(1.0, 1e-9)
  expect Renewals(life_of(2.0, 1e305), 1e300, 1e-300).outlook(5.0).planned == 0.0
}

test "rare breakdowns keep their digits, since each may cost a great deal" {
  // A due part is replaced at once, and then come two whole cycles and half of one.
  outlook = Renewals(life_of(20.0, 100.0), 1.0, 2.5).outlook(3.0)
  expect (outlook.breakdowns / (2e-40 + 0.005.powi(20))).is_near(1.0, 1e-7)
}

test "a part that's due within a rounding is replaced, however short the period" {
  outlook = Renewals(life_of(2.0, 1e305), 1e300, 1e-300).outlook(1e300.nextafter(0.0))
  expect outlook.planned == 1.0 and outlook.chance_of(1) == 1.0
}
