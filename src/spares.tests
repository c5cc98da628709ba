fn coin(size: Size, chance: F64) -> Batch { Batch { size, chances: [1.0 - chance, chance] } }

test "a few parts get the fewest spares that are enough 95% of the time" {
  expect needed([]) == 0
  expect needed([coin(1, 0.049)]) == 0 and needed([coin(1, 0.051)]) == 1

  // All three fail 4.7% of the time, and then 5.1%.
  expect needed([coin(3, 0.36)]) == 2 and needed([coin(3, 0.37)]) == 3
}

expect needed([Batch { size: 1_000_000, chances: [0.0, 0.0, 1.0] }]) == 2_000_000

// A million rare failures are Poisson. With a mean of 1, up to 2 has 92% and up to 3 has 98%.
expect needed([coin(1_000_000, 1e-6)]) == 3

type Weight = Int where 0 <= it <= 9
data SmallBatch { size: Weight, weights: [Weight; 3] }

test "the spares match adding one part at a time" (smalls: List<SmallBatch>) {
  batches = smalls.first_items(8).map(small => {
    // The odd last weight keeps a sum of chances from landing on 95% itself.
    weights = small.weights.map(weight => F64(weight)) + [0.123]
    Batch { size: small.size, chances: weights.map(weight => weight / math.sum(weights)) }
  })

  var chances: List<F64> = [1.0]
  for batch in batches {
    for _ in 0..batch.size {
      chances = List.filled_by(chances.size + 3, sum => {
        math.sum(List.filled_by(4, n => batch.chances[n] * (chances.get(sum - n) else 0.0)))
      })
    }
  }

  count = needed(batches)
  expect math.sum(chances[..count]) < 0.95 <= math.sum(chances[..count + 1])
}

test "the bell curve is good to 0.01 of a point where it takes over" {
  // The last has the long tail of parts whose risk falls steeply.
  chances: List<F64> =
    each([0.5, 0.5], [0.99, 0.01], [0.01, 0.99], List.filled_by(120, n => 0.28 * 0.72.powi(n)))

  variance = Moments.of([Batch { size: 1, chances }]).variance
  for excess in [1.001, 1.0137, 1.029, 1.05] {
    size = (excess * max_exact_variance / variance).ceil().to_int() else panic("it's small")
    batches = [Batch { size, chances }]
    exact = total(batches)
    at = needed(batches) - exact.least
    expect math.sum(exact.chances[..at]) < 0.9501 and math.sum(exact.chances[..at + 1]) >= 0.9499
  }
}
