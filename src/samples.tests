// Records for the tests of several modules.
import ./records { Age, FailureAge, Fleet, Record, Window }

pub fn failed(ages: [F64]) -> List<Record> { ages.map(age => Record.failed(FailureAge(age))) }

pub fn running(ages: [F64]) -> List<Record> { ages.map(age => Record.running(Age(age))) }

pub fn found_dead(windows: [(F64, F64)]) -> List<Record> {
  windows.map(((last_ok, found)) => Record.found_dead(Window { last_ok, found }))
}

// Freireich's 6-MP remission times (1963), whose fits and survival curve are in many textbooks.
pub fn remissions() -> Fleet {
  Fleet.of(
    failed([6.0, 6.0, 6.0, 7.0, 10.0, 13.0, 16.0, 22.0, 23.0])
      + running([6.0, 9.0, 10.0, 11.0, 17.0, 19.0, 20.0, 25.0, 32.0, 32.0, 34.0, 35.0])
  )
}

// Generated records use few ages, so that they often tie and overlap.
pub type Few = Int where 0 <= it <= 8
pub type Small = failure(Few) | window(Few, Few) | survivor(Few)

pub fn small_records(smalls: [Small]) -> List<Record> {
  smalls.flat_map(small => match small {
    :failure(age) => failed([F64(age + 1)])
    :window(start, width) => found_dead([(F64(start), F64(start + width + 1))])
    :survivor(age) => running([F64(age)])
  })
}
