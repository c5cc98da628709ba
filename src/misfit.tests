import random
import ./records { Record, Window }
import ./samples { Watch, failed, found_dead, running }
import ./fitting

fn judge_chosen(fleet: Fleet) -> Verdict { judge(fleet, fitting.fit(fleet).chosen().1.life) }

test "a true Weibull life is seldom called poor" {
  watch = each(Watch.all)
  shape = each(1.0, 2.5)
  var alarms = 0
  for seed in 0..40 {
    if judge_chosen(samples.simulated(seed, 120, shape, watch)) == :poor { alarms += 1 }
  }

  expect alarms <= 5  // One in 20 would be 2.
}

test "constant risk is called poor for parts that wear out" {
  fleet = samples.simulated(3, 200, 3.0, each(Watch.all))
  expect judge(fleet, fitting.fit(fleet).constant.life) == :poor
}

test "a mix of weak and strong parts is called poor" {
  watch = each(Watch.all)
  var rng = random.new(4), records = List<Record>()
  for i in 0..600 {
    life = samples.weibull_life(edit rng, 6.0, if i % 3 == 0 { 15.0 } else { 120.0 })
    records.push(samples.observe(edit rng, life, watch))
  }

  expect judge_chosen(Fleet.of(records)) == :poor
}

test "constant risk is called poor when all fail together" {
  records = each(failed(List.filled(15, 5.0)), found_dead(List.filled(15, (900.0, 1000.0))))
  expect judge_chosen(Fleet.of(records)) == :poor
}

test "fewer than 15 failures aren't judged, however many parts are running" {
  records = failed(List.filled(14, 5.0)) + running(List.filled(100, 50.0))
  expect judge_chosen(Fleet.of(records)) == :too_few_failures
}

test "any ages at all get a verdict" (records: List<Record>, extra: Window) {
  fleet = Fleet.of(records + List.filled(15, Record.found_dead(extra)))
  fits = fitting.fit(fleet) catch _ { return }
  expect judge(fleet, fits.chosen().1.life) != :too_few_failures
}
