// Finds where a falling function crosses zero. Each fit, and the best replacement age, is one of
// these. The callers search over logarithms, so a step of 1 is a sensible size.

const tolerance = 1e-12

data Point { x: F64, y: F64 }

// Returns the x where `falling` crosses zero, or none if that isn't between `low` and `high`.
pub fn find_zero(low: F64, start: F64, high: F64, falling: fn(F64) -> F64) -> F64? {
  require low <= start <= high

  var near = Point { x: start, y: falling(start) }
  if near.y == 0.0 { return start }

  // Walk toward the crossing, in steps that double, until it has been passed.
  var step = near.y.sign()
  loop {
    x = (near.x + step).clamp(low, high)
    if x == near.x { return none }
    far = Point { x, y: falling(x) }
    if far.y.sign() != near.y.sign() { return narrow(far, near, falling) }
    near = far
    step *= 2.0
  }
}

// Chandrupatla's method. The zero always lies between `newest` and `opposite`.
fn narrow(first: Point, second: Point, f: fn(F64) -> F64) -> F64 {
  var newest = first, opposite = second, share = 0.5
  loop {
    if newest.y.is_nan() { panic("the function has a value everywhere") }
    width = opposite.x - newest.x
    least_share = tolerance * max(1.0, newest.x.abs()) / width.abs()
    if newest.y == 0.0 or least_share >= 0.5 {
      return if newest.y.abs() <= opposite.y.abs() { newest.x } else { opposite.x }
    }

    x = newest.x + share.clamp(least_share, 1.0 - least_share) * width
    next = Point { x, y: f(x) }
    dropped = if next.y.sign() == newest.y.sign() { newest } else { replace(edit opposite, newest) }
    newest = next
    share = next_share(newest, opposite, dropped)
  }
}

// Returns how far to go from `a` toward `b`. That's by a parabola through the three points if they
// lie smoothly enough, and otherwise halfway.
fn next_share(a: Point, b: Point, c: Point) -> F64 {
  across = (a.x - b.x) / (c.x - b.x)
  up = (a.y - b.y) / (c.y - b.y)
  is_smooth = up * up < across and (1.0 - up) * (1.0 - up) < 1.0 - across
  if not is_smooth { return 0.5 }

  toward_b = a.y / (b.y - a.y) * (c.y / (b.y - c.y))
  toward_c = a.y / (c.y - a.y) * (b.y / (c.y - b.y))
  toward_b + toward_c * (c.x - a.x) / (b.x - a.x)
}
