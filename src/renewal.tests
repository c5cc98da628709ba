import math
import ./samples { life_of }

fn mean_of(outlook: Outlook) -> F64 {
  math.sum(List.filled_by(outlook.chances.size, n => F64(n) * outlook.chances[n]))
}

test "under constant risk the replacements are Poisson, whatever the age" {
  mean = each(1e-6, 0.3, 13.8)
  renewals = Renewals(life_of(1.0, 100.0), 100.0 * mean)
  for age in [0.0, 70.0, 5000.0] {
    outlook = renewals.outlook(age)
    expect (outlook.breakdowns / mean).is_near(1.0, 1e-8)

    var poisson = (-mean).exp()
    for n in 0..60 {
      expect (outlook.chances.get(n) else 0.0).is_near(poisson, 1e-8)
      poisson *= mean / F64(n + 1)
    }
  }
}

// Smith and Leadbetter's series (1963) for a new part's expected breakdowns. Its terms alternate,
// so it only suits a small hazard.
fn series(shape: F64, hazard: F64) -> F64 {
  moments = List.filled_by(60, n => {
    ((F64(n) * shape + 1.0).ln_gamma() - (F64(n) + 1.0).ln_gamma()).exp()
  })

  var factors: List<F64> = [0.0], total = 0.0
  for n in 1..moments.size {
    factors.push(moments[n] - math.sum(List.filled_by(n, j => factors[j] * moments[n - j])))
    total -= factors[n] * (-hazard).powi(n) / (F64(n) * shape + 1.0).gamma()
  }

  total
}

test "a new part's breakdowns are those of the published series" {
  shape = each(0.2, 0.35, 0.7, 1.1, 2.5)
  hazard = each(0.01, 1.26)
  outlook = Renewals(life_of(shape, 1.0), hazard.pow(1.0 / shape)).outlook(0.0)
  expect (outlook.breakdowns / series(shape, hazard)).is_near(1.0, 1e-7)
  expect (mean_of(outlook) / outlook.breakdowns).is_near(1.0, 1e-9)
  expect math.sum(outlook.chances).is_near(1.0, 1e-12)
}

test "over many lives, the breakdowns approach the line that renewal theory gives" {
  shape = each(1.5, 3.0)
  life = life_of(shape, 1.0)
  mean = (1.0 + 1.0 / shape).gamma()
  period = 20.0 * life.median()
  line = period / mean + (1.0 + 2.0 / shape).gamma() / (2.0 * mean * mean) - 1.0
  expect Renewals(life, period).outlook(0.0).breakdowns.is_near(line, 1e-7)
}

test "a very steep life fails like clockwork" {
  // Each life is within a few of 99, so the fourth ends near 396 less the age.
  renewals = Renewals(life_of(50.0, 100.0), 350.0)
  expect renewals.outlook(0.0).chances[3] > 0.9999
  expect renewals.outlook(90.0).chances[4] > 0.9999
}
