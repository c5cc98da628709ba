// What a period holds for one part in service, and for the new parts that take its place in turn.
//
// After the first replacement, what's left is a new part's outlook for the remaining time. So those
// outlooks are tabulated first, from the shortest time up, each from the ones before it.
import math
import ./aging { Part }
import ./weibull { Life }

// The table is read by a polynomial through this many of its entries.
const stencil_size = 8

// A list of chances ends where they fall below this.
const least_chance = 1e-15

// Decimals such as 0.1 + 0.2 and 0.3 may be equal as written, and differ by this share as floats.
pub const rounding = 4.0 * F64.epsilon()

// The expected number of each kind of replacement. `chances[n]` is the chance of just n in all.
pub data Outlook { breakdowns: F64, planned: F64, chances: List<F64> }

pub fn Outlook.chance_of(self, count: Int) -> F64 { @chances.get(count) else 0.0 }

// Adds a share of another outlook, which follows one replacement.
fn Outlook.add_sequel(edit self, sequel: Outlook, weight: F64) {
  @breakdowns += weight * sequel.breakdowns
  @planned += weight * sequel.planned
  @chances.grow_to(sequel.chances.size + 1, 0.0)
  for n, chance in sequel.chances { @chances[n + 1] += weight * chance }
}

// Adds a share of the outlook that results, as its own sequel.
fn Outlook.add_itself(edit self, weight: F64) {
  require weight.abs() < 1.0

  @breakdowns /= 1.0 - weight
  @planned /= 1.0 - weight
  for n in 1..@chances.size { @chances[n] += weight * @chances[n - 1] }
  while @chances.last() is some(last) and last.abs() >= least_chance {
    @chances.push(weight * last)
  }

  while @chances.last() is some(last) and last.abs() < least_chance { _ = @chances.pop() }
}

// So many whole spans, and a share of one more. A span is the period or the replacement age,
// whichever is less.
data Time { spans: Size, share: F64 }

// `entries[n][i]` is a new part's outlook for n + (i / steps)^crowding spans. Each span has its own
// list, since an outlook jumps at every multiple of the replacement age. The entries crowd toward
// the span's start, where the chance of failing isn't a smooth function of time.
pub type Renewals {
  life: Life,
  replace_at: F64?,
  span: F64,
  period: Time,
  steps: Int,
  crowding: F64,
  entries: List<List<Outlook>>,
}

// With no `replace_at`, parts run to failure. The work grows with the shape, and with how many
// lives fit in the period, so the caller has to limit both.
pub fn Renewals.new(life: Life, replace_at: F64?, period: F64) -> Renewals {
  (span, time) = if replace_at is some(age) and age <= period {
    spans = (period / age * (1.0 + rounding)).floor()
    share = max(period / age - spans, 0.0)
    (age, Time { spans: spans.to_int() else panic("the period has a limit"), share })
  } else {
    (period, Time { spans: 0, share: 1.0 })
  }

  // A steeper life has sharper turns, and a longer span has more of them.
  lives = max(span / life.median(), 1.0)
  steps = ((100.0 + 20.0 * life.shape) * lives.cbrt()).to_int() else panic("the period has a limit")
  crowding = max(3.0, 1.5 / life.shape)

  var renewals = Renewals { life, replace_at, span, period: time, steps, crowding, entries: [] }
  renewals.fill_table()
  renewals
}

fn Renewals.fill_table(edit self) {
  part = Part(@life, 0.0, @span)
  for spans in 0..=@period.spans {
    @entries.push([])
    for i in 0..=@steps {
      share = (F64(i) / F64(@steps)).pow(@crowding)
      after_due = if spans > 0 { Time { spans: spans - 1, share } } else { none }
      entry = @follow(part, Time { spans, share }, 1.0, after_due)
      @entries[spans].push(entry)
    }
  }
}

pub fn Renewals.outlook(self, age: F64) -> Outlook {
  part = Part(@life, age, @span)
  replace_at = @replace_at else return @follow(part, @period, F64.infinity(), none)

  // A part at or past the age is due at once, and one that's due at the period's very end counts.
  wait = max(replace_at - age, 0.0)
  slack = rounding * replace_at * F64(@period.spans + 1)
  is_within_share = wait - @period.share * @span <= slack
  due_in = if is_within_share { min(wait / @span, @period.share) } else { wait / @span }
  after_due = if is_within_share {
    Time { spans: @period.spans, share: @period.share - due_in }
  } else if @period.spans > 0 {
    Time { spans: @period.spans - 1, share: 1.0 + @period.share - due_in }
  } else {
    none
  }

  @follow(part, @period, due_in, after_due)
}

// Returns a part's outlook for a time. Unless it fails first, it's replaced after `due_in` spans,
// which leaves the time `after_due`. That's none if the time ends sooner.
fn Renewals.follow(self, part: Part, time: Time, due_in: F64, after_due: Time?) -> Outlook {
  // Each way for the first replacement to go, as its chance and the time that it leaves.
  var ways = part.failures(0.0, min(time.share, due_in)).map(failure => {
    (failure.chance, Time { spans: time.spans, share: time.share - failure.time })
  })

  if time.spans > 0 and time.share < due_in {
    ways += part.failures(time.share, due_in).map(failure => {
      (failure.chance, Time { spans: time.spans - 1, share: 1.0 + time.share - failure.time })
    })
  }

  var outlook = Outlook {
    breakdowns: math.sum_of(ways, way => way.0),
    planned: 0.0,
    chances: [0.0],
  }

  if after_due is some(left) {
    outlook.planned = part.survival(due_in)
    ways.push((outlook.planned, left))
  } else {
    outlook.chances[0] = part.survival(time.share)
  }

  var own_weight = 0.0
  for (chance, left) in ways { own_weight += @add_entries(edit outlook, left, chance) }
  outlook.add_itself(own_weight)
  outlook
}

// Adds a new part's outlook for the time that's left, as a sequel that has this chance. That may
// take a share of the entry that's still being worked out, which is returned.
fn Renewals.add_entries(self, edit outlook: Outlook, left: Time, chance: F64) -> F64 {
  entries = @entries[left.spans]
  position = F64(@steps) * left.share.pow(1.0 / @crowding)
  end = min(entries.size, @steps) + 1
  size = min(stencil_size, end)
  first = (position + 1.0 - F64(size / 2)).to_int_clamped(0, end - size)

  var own_weight = 0.0
  for i in 0..size {
    weight = chance * lagrange_weight(i, size, position - F64(first))
    if first + i == entries.size {
      own_weight = weight
    } else {
      outlook.add_sequel(entries[first + i], weight)
    }
  }

  own_weight
}

// How much the value at `point` counts at `x`, in the polynomial through the points `0..size`.
fn lagrange_weight(point: Int, size: Int, x: F64) -> F64 {
  var above = 1.0, below = 1.0
  for other in 0..size {
    if other == point { continue }
    above *= x - F64(other)
    below *= F64(point - other)
  }

  above / below
}
