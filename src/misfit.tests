import random
import ./fitting
import ./records { Record, Window }
import ./samples { Watch, failed, found_dead, life_of, running }

pub fn judge_chosen(fleet: Fleet) -> Verdict { judge(fleet, fitting.fit(fleet).chosen_life()) }

test "a true Weibull life is seldom called poor" {
  watch = each(Watch.all)
  shape = each(1.0, 2.5)
  var alarms = 0
  for seed in 0..40 {
    if judge_chosen(samples.simulated(seed, 120, shape, watch)) == :poor { alarms += 1 }
  }

  expect alarms <= 5  // One in 20 would be 2.
}

// Draws 100 fleets, of 980 parts first used up to 400 ago and 20 first used 1500 ago, and returns
// how many are called poor.
fn poor_young_fleets(watch: Watch, draw_life: fn(edit random.Rng) -> F64) -> Int {
  var rng = random.new(1), poor_count = 0
  for _ in 0..100 {
    records = List.filled_by(1000, i => {
      now = if i < 980 { 400.0 * (1.0 - rng.float()) } else { 1500.0 }
      samples.observe_at(now, draw_life(edit rng), watch, 50.0)
    })

    if judge_chosen(Fleet.of(records)) == :poor { poor_count += 1 }
  }

  poor_count
}

test "wear-out that only a few old parts have reached is called poor 19 times in 20" {
  poor_count = poor_young_fleets(each(Watch.closely, :at_inspections), rng => {
    min(samples.weibull_life(edit rng, 0.7, 5000.0), samples.weibull_life(edit rng, 20.0, 1000.0))
  })

  expect poor_count >= 95
}

test "a true Weibull life with only a few old parts is called poor at most one time in 20" {
  watch = each(Watch.all)
  var alarms = 0
  for (shape, scale) in [(0.7, 5000.0), (1.0, 2000.0), (2.5, 1000.0)] {
    alarms += poor_young_fleets(watch, rng => samples.weibull_life(edit rng, shape, scale))
  }

  expect alarms <= 15
}

test "no number of young parts hides old ones that fail far too soon, or last far too long" {
  life = life_of(1.0, 1000.0)
  old_ages = List.filled_by(each(5, 15, 40), i => 450.0 + F64(i))
  old_parts = each(
    failed(old_ages),
    found_dead(old_ages.map(age => (age - 20.0, age))),
    running(old_ages.map(age => 10.0 * age)),
  )

  young_count = each(200, 20_000)
  young = List.filled_by(young_count, i => {
    age = life.age_at(-((F64(i) + 0.5) / F64(young_count)).ln())
    samples.observe_at(400.0, age, :closely, 50.0)
  })

  expect judge(Fleet.of(young), life) == :consistent
  expect judge(Fleet.of(young + old_parts), life) == :poor
}

test "constant risk is called poor for parts that wear out" {
  fleet = samples.simulated(3, 200, 3.0, each(Watch.all))
  expect judge(fleet, fitting.fit(fleet).constant.life) == :poor
}

test "a mix of weak and strong parts is called poor" {
  watch = each(Watch.all)
  var rng = random.new(4), records = List<Record>()
  for i in 0..600 {
    life = samples.weibull_life(edit rng, 6.0, if i % 3 == 0 { 15.0 } else { 120.0 })
    records.push(samples.observe(edit rng, life, watch))
  }

  expect judge_chosen(Fleet.of(records)) == :poor
}

test "constant risk is called poor when all fail together" {
  records = each(failed(List.filled(15, 5.0)), found_dead(List.filled(15, (900.0, 1000.0))))
  expect judge_chosen(Fleet.of(records)) == :poor
}

test "fewer than 15 failures aren't judged, however many parts are running" {
  records = failed(List.filled(14, 5.0)) + running(List.filled(100, 50.0))
  expect judge_chosen(Fleet.of(records)) == :too_few_failures
}

test "any ages at all get a verdict" (records: List<Record>, extra: Window) {
  fleet = Fleet.of(records + List.filled(15, Record.found_dead(extra)))
  fits = fitting.fit(fleet) catch _ { return }
  expect judge(fleet, fits.chosen_life()) != :too_few_failures
}
