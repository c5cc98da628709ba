// How many spares cover the replacements of many independent parts.
import math

const coverage = 0.95
const normal_at_coverage = 1.6448536269514722  // The 95th percentile of the normal distribution.

// Above this variance, a skewed bell curve gives the total's chances to within 0.01 of a point, and
// adding them up exactly would be slow.
const max_exact_variance = 10_000.0

// Totals that are less likely than this are dropped.
const least_chance = 1e-16

// So many parts, each of which needs just n spares with the chance `chances[n]`.
pub data Batch { size: Size, chances: List<F64> }

pub fn needed(batches: [Batch]) -> Int {
  moments = Moments.of(batches)
  if moments.variance > max_exact_variance {
    moments.percentile()
  } else {
    total(batches).percentile()
  }
}

// The total's mean, and its second and third moments about that. Each is a sum over the parts.
data Moments { mean: F64 = 0.0, variance: F64 = 0.0, third: F64 = 0.0 }

fn Moments.of(batches: [Batch]) -> Moments {
  var moments = Moments {}
  for batch in batches {
    mean = math.sum(List.filled_by(batch.chances.size, n => F64(n) * batch.chances[n]))
    moments.mean += F64(batch.size) * mean
    for n, chance in batch.chances {
      moments.variance += F64(batch.size) * chance * (F64(n) - mean).powi(2)
      moments.third += F64(batch.size) * chance * (F64(n) - mean).powi(3)
    }
  }

  moments
}

// The Cornish-Fisher expansion. A whole number covers the curve up to half way to the next.
fn Moments.percentile(self) -> Int {
  skew = (normal_at_coverage.powi(2) - 1.0) * @third / (6.0 * @variance)
  point = @mean + normal_at_coverage * @variance.sqrt() + skew
  (point - 0.5).ceil().to_int() else panic("each part needs a limited number")
}

// `chances[i]` is the chance of a total of `least + i`.
data Total { least: Int = 0, chances: List<F64> = [1.0] }

fn Total.plus(self, other: Total) -> Total {
  var chances = List.filled(@chances.size + other.chances.size - 1, 0.0)
  for i, chance in @chances {
    for j, other_chance in other.chances { chances[i + j] += chance * other_chance }
  }

  first = chances.find_where(chance => chance >= least_chance) else panic("some total is likely")
  last = chances.find_last_where(chance => chance >= least_chance) else panic("that one is")
  Total { least: @least + other.least + first, chances: copy chances[first..=last] }
}

fn Total.times(self, count: Size) -> Total {
  if count == 0 { return Total {} }
  half = @times(count / 2)
  if count % 2 == 0 { half.plus(half) } else { half.plus(half).plus(self) }
}

// Adding by halves keeps most of the sums short.
fn total(batches: [Batch]) -> Total {
  match batches {
    [] => Total {}
    [batch] => Total { chances: batch.chances }.times(batch.size)
    else => total(batches[..batches.size / 2]).plus(total(batches[batches.size / 2..]))
  }
}

fn Total.percentile(self) -> Int {
  var covered = 0.0
  for i, chance in @chances {
    covered += chance
    if covered >= coverage { return @least + i }
  }

  panic("the chances add up to 1")
}
