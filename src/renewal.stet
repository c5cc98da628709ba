// What a period holds for one part in service, and for the new parts that take its place in turn.
//
// After the first replacement, what's left is a new part's outlook for the remaining time. So those
// outlooks are tabulated first, from the shortest time up, each from the ones before it.
import ./aging { Part }
import ./weibull { Life }

// The table is read by a polynomial through this many of its entries.
const stencil_size = 8

// A list of chances ends where they fall below this.
const least_chance = 1e-15

// The expected number of breakdowns. `chances[n]` is the chance of just n replacements.
pub data Outlook { breakdowns: F64 = 0.0, chances: List<F64> = [] }

// Adds a share of another outlook, which follows one replacement.
fn Outlook.add_sequel(edit self, sequel: Outlook, weight: F64) {
  @breakdowns += weight * sequel.breakdowns
  @chances.grow_to(sequel.chances.size + 1, 0.0)
  for n, chance in sequel.chances { @chances[n + 1] += weight * chance }
}

// Adds a share of the outlook that results, as its own sequel.
fn Outlook.add_itself(edit self, weight: F64) {
  require weight.abs() < 1.0

  @breakdowns /= 1.0 - weight
  for n in 1..@chances.size { @chances[n] += weight * @chances[n - 1] }
  while @chances.last() is some(last) and last.abs() >= least_chance {
    @chances.push(weight * last)
  }

  while @chances.last() is some(last) and last.abs() < least_chance { _ = @chances.pop() }
}

// `entries[i]` is a new part's outlook for (i / steps)^crowding of the period. They crowd toward 0,
// where the chance of failing isn't a smooth function of time.
pub type Renewals { life: Life, period: F64, steps: Int, crowding: F64, entries: List<Outlook> }

pub fn Renewals.new(life: Life, period: F64) -> Renewals {
  // A steeper life has sharper turns, and a longer period has more of them.
  lives = max(period / life.median(), 1.0)
  steps = ((100.0 + 20.0 * life.shape) * lives.cbrt()).to_int() else panic("the period has a limit")
  crowding = max(3.0, 1.5 / life.shape)

  var renewals = Renewals { life, period, steps, crowding, entries: [] }
  part = Part(life, 0.0, period)
  for i in 0..=steps {
    entry = renewals.follow(part, (F64(i) / F64(steps)).pow(crowding))
    renewals.entries.push(entry)
  }

  renewals
}

pub fn Renewals.outlook(self, age: F64) -> Outlook { @follow(Part(@life, age, @period), 1.0) }

// Returns a part's outlook for this share of the period.
fn Renewals.follow(self, part: Part, time: F64) -> Outlook {
  var outlook = Outlook { chances: [part.survival(time)] }, own_weight = 0.0
  for failure in part.failures(0.0, time) {
    outlook.breakdowns += failure.chance
    own_weight += @add_entries(edit outlook, time - failure.time, failure.chance)
  }

  outlook.add_itself(own_weight)
  outlook
}

// Adds a new part's outlook for the time that's left, as a sequel that has this chance. That may
// take a share of the entry that's still being worked out, which is returned.
fn Renewals.add_entries(self, edit outlook: Outlook, left: F64, chance: F64) -> F64 {
  position = F64(@steps) * left.pow(1.0 / @crowding)
  end = min(@entries.size, @steps) + 1
  size = min(stencil_size, end)
  first = (position + 1.0 - F64(size / 2)).to_int_clamped(0, end - size)

  var own_weight = 0.0
  for i in 0..size {
    weight = chance * lagrange_weight(i, size, position - F64(first))
    if first + i == @entries.size {
      own_weight = weight
    } else {
      outlook.add_sequel(@entries[first + i], weight)
    }
  }

  own_weight
}

// How much the value at `point` counts at `x`, in the polynomial through the points `0..size`.
fn lagrange_weight(point: Int, size: Int, x: F64) -> F64 {
  var above = 1.0, below = 1.0
  for other in 0..size {
    if other == point { continue }
    above *= x - F64(other)
    below *= F64(point - other)
  }

  above / below
}
