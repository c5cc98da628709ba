import ./records { Record }
import ./samples { Few, Small, failed, found_dead, running, small_records }

fn survival_at(points: [Point], age: F64) -> F64 {
  points.last_where(point => point.age <= age)?.survival else 1.0
}

test "the published Kaplan-Meier curve is matched" {
  points = curve(samples.remissions())
  for (age, share) in [(6.0, 0.857), (7.0, 0.807), (13.0, 0.69), (22.0, 0.538), (35.0, 0.448)] {
    expect survival_at(points, age).is_near(share, 0.0005)
  }
}

test "with exact ages it's the plain Kaplan-Meier product" (deaths: List<Few>, alive: List<Few>) {
  death_ages = deaths.map(age => F64(age + 1))
  alive_ages = alive.map(age => F64(age)) + [0.0]
  points = curve(Fleet.of(failed(death_ages) + running(alive_ages)))
  var product = 1.0
  for step in 1..=9 {
    age = F64(step)
    dying = death_ages.count(other => other == age)
    at_risk = (death_ages + alive_ages).count(other => other >= age)
    if dying > 0 { product *= 1.0 - F64(dying) / F64(at_risk) }
    expect survival_at(points, age).is_near(product, 1e-9)
  }
}

test "inspections that disagree are pooled" {
  // 1 of 4 was dead at 10. Then 2 of 2 at 20 and 1 of 2 at 30, which can't both be the share.
  records = found_dead([(0.0, 10.0), (0.0, 20.0), (0.0, 20.0), (0.0, 30.0)])
    + running([10.0, 10.0, 10.0, 30.0])

  points = curve(Fleet.of(records))
  for (age, share) in [(10.0, 0.75), (20.0, 0.25), (30.0, 0.25)] {
    expect survival_at(points, age).is_near(share, 1e-6)
  }
}

// Whether a record allows its part to fail at this age.
fn allows(record: Record, age: F64) -> Bool {
  match record {
    :failed(exact) => age == exact
    :found_dead(window) => window.last_ok < age <= window.found
    :running(reached) | :removed(reached) => age > reached
  }
}

fn chance_of(record: Record, points: [Point]) -> F64 {
  match record {
    :failed(age) => survival_at(points, age - 0.5) - survival_at(points, age)
    :found_dead(window) => survival_at(points, window.last_ok) - survival_at(points, window.found)
    :running(age) | :removed(age) => survival_at(points, age)
  }
}

// Ages here are whole numbers, so a drop within a stretch is taken to be at its end.
test "moving failures to any other age makes the records no likelier" (smalls: List<Small>) {
  records = small_records(smalls) + running([0.0])
  points = curve(Fleet.of(records))
  for age in 1..=18 {
    gain = records
      .filter(record => allows(record, F64(age)))
      .sum(record => 1.0 / chance_of(record, points))

    expect gain <= F64(records.size) * (1.0 + 1e-5)
  }
}

test "for any ages, the curve only falls, from 1 toward 0" (records: List<Record>) {
  var last = Point { age: 0.0, survival: 1.0 }
  for point in curve(Fleet.of(records + running([0.0]))) {
    expect point.age >= last.age and 0.0 <= point.survival <= last.survival
    last = point
  }
}

// Sharing out failures alone would take far too many rounds on records like these.
test "a large fleet's curve is near its true life" {
  points = curve(samples.simulated(2, 10_000, 2.0, each(samples.Watch.all)))
  for age in [40.0, 80.0, 120.0] {
    expect survival_at(points, age).is_near((-(age / 100.0).powi(2)).exp(), 0.05)
  }
}

// How the windows of a fleet overlap. One part in `exact_every` was seen to fail.
data Layout { width: Width, exact_every: Spacing? }
type Width = Int where 3 <= it <= 60
type Spacing = Int where 2 <= it <= 200

test "however a fleet's windows overlap, its likeliest curve is soon found" (layout: Layout) {
  records = List.filled_by(200, i => i).flat_map(i => {
    is_exact = layout.exact_every is some(spacing) and i % spacing == 0
    start = F64(2 * i)
    if is_exact { failed([start + 1.0]) } else { found_dead([(start, start + F64(layout.width))]) }
  })

  // Each round reads every record, so it takes few rounds to keep a large fleet from hanging.
  (stretches, spans) = stretches_and_spans(Fleet.of(records))
  var search = Search.new(stretches.size)
  for _ in 0..5 * records.size {
    if not search.is_settled { search.run_round(spans) }
  }

  expect search.is_settled

  points = curve(Fleet.of(records))
  weighted = records.map(record => (record, 1.0 / chance_of(record, points)))
  for age in 1..=460 {
    gain = weighted.sum(((record, weight)) => if allows(record, F64(age)) { weight } else { 0.0 })
    expect gain <= F64(records.size) * (1.0 + 1e-4)
  }
}
