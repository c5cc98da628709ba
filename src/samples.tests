// Records, lives and costs for the tests of several modules.
import random
import ./pricing { Costs }
import ./records { Age, FailureAge, Fleet, Record, Window }
import ./weibull { Life }

pub const usual_costs = Costs { planned: 1.0, emergency: 5.0 }

pub fn failed(ages: [F64]) -> List<Record> { ages.map(age => Record.failed(FailureAge(age))) }

pub fn running(ages: [F64]) -> List<Record> { ages.map(age => Record.running(Age(age))) }

pub fn removed(ages: [F64]) -> List<Record> { ages.map(age => Record.removed(Age(age))) }

pub fn found_dead(windows: [(F64, F64)]) -> List<Record> {
  windows.map(((last_ok, found)) => Record.found_dead(Window { last_ok, found }))
}

// Freireich's 6-MP remission times (1963), whose fits and survival curve are in many textbooks.
pub fn remissions() -> Fleet {
  Fleet.of(
    failed([6.0, 6.0, 6.0, 7.0, 10.0, 13.0, 16.0, 22.0, 23.0])
      + running([6.0, 9.0, 10.0, 11.0, 17.0, 19.0, 20.0, 25.0, 32.0, 32.0, 34.0, 35.0])
  )
}

// Generated records use few ages, so that they often tie and overlap.
pub type Few = Int where 0 <= it <= 8
pub type Small = failure(Few) | window(Few, Few) | survivor(Few)

pub fn small_records(smalls: [Small]) -> List<Record> {
  smalls.flat_map(small => match small {
    :failure(age) => failed([F64(age + 1)])
    :window(start, width) => found_dead([(F64(start), F64(start + width + 1))])
    :survivor(age) => running([F64(age)])
  })
}

// Lieblein and Zelen's ball bearings (1956), in millions of revolutions.
pub fn bearings() -> Fleet {
  Fleet.of(failed([
    17.88, 28.92, 33.0, 41.52, 42.12, 45.6, 48.48, 51.84, 51.96, 54.12, 55.56, 67.8, 68.64, 68.64,
    68.88, 84.12, 93.12, 98.64, 105.12, 105.84, 127.92, 128.04, 173.4,
  ]))
}

pub fn life_of(shape: F64, scale: F64) -> Life {
  Life { shape, anchor_age: scale, log_anchor_hazard: 0.0 }
}

pub fn weibull_life(edit rng: random.Rng, shape: F64, scale: F64) -> F64 {
  scale * (-(1.0 - rng.float()).ln()).pow(1.0 / shape)
}

// How a simulated part is watched: all the time, at regular inspections, or just once.
pub type Watch = closely | at_inspections | once

// Returns what would be recorded of a part that lasts for `life`, at a random age up to 150. Any
// inspections are at every 20 units of age.
pub fn observe(edit rng: random.Rng, life: F64, watch: Watch) -> Record {
  observe_at(150.0 * (1.0 - rng.float()), life, watch, 20.0)
}

// The same for a part that was first used `now` ago, with this long between any inspections.
pub fn observe_at(now: F64, life: F64, watch: Watch, interval: F64) -> Record {
  match watch {
    :closely => if life <= now { :failed(FailureAge(life)) } else { :running(Age(now)) }
    :at_inspections => {
      last_ok = (min(life, now) / interval).floor() * interval
      found = last_ok + interval
      if found <= now { :found_dead(Window { last_ok, found }) } else { :running(Age(last_ok)) }
    }
    :once => if life <= now {
      :found_dead(Window { last_ok: 0.0, found: now })
    } else {
      :running(Age(now))
    }
  }
}

// Parts with a Weibull life whose scale is 100.
pub fn simulated(seed: Int, count: Size, shape: F64, watch: Watch) -> Fleet {
  var rng = random.new(seed), records = List<Record>()
  for _ in 0..count {
    life = weibull_life(edit rng, shape, 100.0)
    records.push(observe(edit rng, life, watch))
  }

  Fleet.of(records)
}
