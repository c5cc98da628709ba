// The survival curve that the records give with no model: Turnbull's estimate, which is the
// Kaplan-Meier curve when no part was found dead.
//
// The likeliest curve drops only within *stretches* of age, where records overlap most. Below,
// `survival[i]` is the share that's alive on entering stretch i, so it runs from 1 down to 0.
import math
import ./records { Fleet, Record }

// The share of parts that survive to an age.
pub data Point { age: F64, survival: F64 }

// An exact failure's stretch is a single age. The last stretch may never end.
data Stretch { from: F64, to: F64 }

// The stretches `first..end`, in which a record's part failed, or has yet to.
data Span { first: Int, end: Int, is_survivor: Bool }

// At one age, an exact failure is inside a window that ends there, and outside one that starts
// there. So that's the order of these cases.
type Side = at | through | after
data Edge { age: F64, side: Side, record: Int }

// For claims: where the range of ages in which a record's part fails begins, and where it ends.
spec fn first_edge(index: Size, record: Record) -> Edge {
  side: Side = if record is :failed(_) { :at } else { :after }
  Edge { age: record.age_reached().abs(), side, record: index }
}

spec fn last_edge(index: Size, record: Record) -> Edge {
  Edge { age: record.age_failed_by() else F64.infinity(), side: :through, record: index }
}

fn sorted_edges(fleet: Fleet) -> List<Edge> {
  // Each record has its two edges, and there are no others.
  claim result.size == 2 * fleet.size()
  claim every i, record in fleet.records() {
    result.has(first_edge(i, record)) and result.has(last_edge(i, record))
  }

  claim every edge in result {
    0 <= edge.record < fleet.size() and {
      record = fleet.records()[edge.record]
      edge == first_edge(edge.record, record) or edge == last_edge(edge.record, record)
    }
  }

  bounds = fleet.failed.map(age => (Side.at, F64(age), F64(age)))
    + fleet.found_dead.map(window => (Side.after, F64(window.last_ok), F64(window.found)))
    + fleet.survivors.map(part => (Side.after, F64(part.age), F64.infinity()))

  var edges = List<Edge>()
  for record, (side, from, to) in bounds {
    edges.push(Edge { age: from.abs(), side, record })  // -0 has to sort as 0.
    edges.push(Edge { age: to, side: :through, record })
  }

  edges.sort_by(edge => (edge.age, Int(edge.side)))
  edges
}

// For claims: there's one span for each record, which is a survivor's just if that part hasn't
// failed.
spec fn has_each_record(spans: [Span], fleet: Fleet) -> Bool {
  spans.size == fleet.size()
    and every i, record in fleet.records() { spans[i].is_survivor == not record.is_failure() }
}

// A stretch runs from the start of one record's range to the end of one, with no edge between.
fn stretches_and_spans(fleet: Fleet) -> (List<Stretch>, List<Span>) {
  claim has_each_record(result.1, fleet)

  var stretches = List<Stretch>(), start: F64? = none
  var spans = List.filled(fleet.size(), Span { first: 0, end: 0, is_survivor: false })
  edges = sorted_edges(fleet)
  for at, edge in edges {
    invariant every i in 0..fleet.failure_count() { not spans[i].is_survivor }
    invariant every done in edges[..at] {
      if done.side is :through and not done.age.is_finite() { spans[done.record].is_survivor }
    }

    edit span = spans[edge.record]
    if edge.side is :through {
      if start.take() is some(from) { stretches.push(Stretch { from, to: edge.age }) }
      span.end = stretches.size
      span.is_survivor = not edge.age.is_finite()
    } else {
      start = edge.age
      span.first = stretches.size
    }
  }

  (stretches, spans)
}

fn Span.chance(self, survival: [F64]) -> F64 { survival[@first] - survival[@end] }

// One round of expectation-maximization. It shares each failure among its stretches as the current
// curve would, and then takes the Kaplan-Meier curve of those shares.
fn reshared(spans: [Span], survival: [F64]) -> List<F64> {
  count = survival.size - 1
  var weight_changes = List.filled(count + 1, 0.0), leaving = List.filled(count + 1, 0.0)
  for span in spans {
    if span.is_survivor {
      leaving[span.first] += 1.0
    } else {
      weight_changes[span.first] += 1.0 / span.chance(survival)
      weight_changes[span.end] -= 1.0 / span.chance(survival)
    }
  }

  var failures = List<F64>(), weight = 0.0
  for i in 0..count {
    weight += weight_changes[i]
    failures.push(weight * (survival[i] - survival[i + 1]))
  }

  // A survivor is among those that outlast a stretch, but never among the failures.
  var outlasting = List.filled(count, 0.0)
  for i in reverse 1..count { outlasting[i - 1] = outlasting[i] + failures[i] + leaving[i] }

  var next: List<F64> = [1.0]
  for i in 0..count - 1 {
    next.push(next[i] * (outlasting[i] / (outlasting[i] + failures[i])))
  }

  next.push(0.0)
  next
}

// Returns the falling sequence that's nearest to the targets, which have these weights.
fn nearest_falling(targets: [F64], weights: [F64]) -> List<F64> {
  var pools = List<Pool>()
  for i, target in targets {
    var pool = Pool { total: target * weights[i], weight: weights[i], size: 1 }
    while pools.last() is some(before) and before.mean() < pool.mean() {
      pool = Pool {
        total: before.total + pool.total,
        weight: before.weight + pool.weight,
        size: before.size + pool.size,
      }

      _ = pools.pop()
    }

    pools.push(pool)
  }

  pools.flat_map(pool => List.filled(pool.size, pool.mean()))
}

// Neighbors that have to share one value.
data Pool { total: F64, weight: F64, size: Size }

fn Pool.mean(self) -> F64 { @total / @weight }

// Returns the curve from 1 down to 0 whose inner shares are nearest to the targets.
fn nearest_curve(targets: [F64], weights: [F64]) -> List<F64> {
  [1.0] + nearest_falling(targets, weights).map(share => share.clamp(0.0, 1.0)) + [0.0]
}

// Where Newton's method would move each share, kept in order and between 1 and 0.
fn newton_target(spans: [Span], survival: [F64]) -> List<F64> {
  var slopes = List.filled(survival.size, 0.0), weights = List.filled(survival.size, 0.0)
  for span in spans {
    pull = 1.0 / span.chance(survival)
    slopes[span.first] += pull
    slopes[span.end] -= pull
    weights[span.first] += pull * pull
    weights[span.end] += pull * pull
  }

  last = survival.size - 1
  targets = List.filled_by(last - 1, i => survival[i + 1] + slopes[i + 1] / weights[i + 1])
  nearest_curve(targets, weights[1..last])
}

fn is_likelier(spans: [Span], survival: [F64], than: [F64]) -> Bool {
  math.sum_of(spans, span => (span.chance(survival) / span.chance(than)).ln()) > 0.0
}

// One round of the iterative convex minorant method. It goes toward Newton's target, as far as
// that makes the records likelier. Without it, wide windows take very many rounds to settle.
fn stepped(spans: [Span], survival: [F64]) -> List<F64> {
  target = newton_target(spans, survival)

  // A whole step makes neighbors swing back and forth, and momentum would feed that.
  for step in [0.5, 0.25, 0.125] {
    next = List.filled_by(survival.size, i => (1.0 - step) * survival[i] + step * target[i])
    if is_likelier(spans, next, than: survival) { return next }
  }

  survival
}

// The search for the likeliest curve. A round moves failures only between overlapping windows, so
// crossing a long chain of them is slow. Nesterov's momentum cuts the rounds to about their square
// root. `streak` counts the rounds since the momentum last failed to help.
type Search {
  survival: List<F64>,
  previous: List<F64>,
  streak: F64 = 0.0,
  is_settled: Bool = false,
}

fn Search.new(count: Int) -> Search {
  survival = List.filled_by(count + 1, i => F64(count - i) / F64(count))
  Search { survival, previous: survival }
}

// Where the curve would be if it kept moving as it did in the last round.
fn Search.carried_on(self) -> List<F64> {
  momentum = @streak / (@streak + 3.0)
  targets = List.filled_by(@survival.size - 2, i => {
    @survival[i + 1] + momentum * (@survival[i + 1] - @previous[i + 1])
  })

  nearest_curve(targets, List.filled(targets.size, 1.0))
}

// The search ends when a round moves no share by more than this. A large fleet's slowest changes
// are each about one part's share, which is too small to print, so it needn't wait for them.
fn tolerance(record_count: Int) -> F64 { min(1e-11 * F64(record_count), 1e-7) }

fn Search.run_round(edit self, spans: [Span]) {
  ahead = @carried_on()
  has_helped = is_likelier(spans, ahead, than: @survival)
  next = reshared(spans, stepped(spans, if has_helped { ahead } else { @survival }))
  @streak = if has_helped { @streak + 1.0 } else { 1.0 }
  @is_settled = every i, share in next { share.is_near(@survival[i], tolerance(spans.size)) }
  @previous = replace(edit @survival, next)
}

fn likeliest_survival(spans: [Span], count: Int) -> List<F64> {
  var search = Search.new(count)
  while not search.is_settled { search.run_round(spans) }
  search.survival
}

// Returns the curve at each end of each stretch, in order. Inside a stretch the records don't fix
// it. An exact failure has two points at its age, for just before and just after.
pub fn curve(fleet: Fleet) -> List<Point> {
  require fleet.size() > 0

  // Every round of the search uses each record once, and takes no survivor for a failure.
  claim before reshared(spans, _) { has_each_record(spans, fleet) }
  claim before stepped(spans, _) { has_each_record(spans, fleet) }

  (stretches, spans) = stretches_and_spans(fleet)
  survival = likeliest_survival(spans, stretches.size)
  var points = List<Point>()
  for i, stretch in stretches {
    if stretch.from > 0.0 {
      points.push(Point { age: stretch.from, survival: survival[i] })
    }

    if stretch.to.is_finite() {
      points.push(Point { age: stretch.to, survival: survival[i + 1] })
    }
  }

  points
}
