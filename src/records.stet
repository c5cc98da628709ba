// What's known about each part's life, and the same facts sorted by kind for the statistics.

// Ages are in any one unit, such as hours or cycles.
pub type Age = F64 where 0.0 <= it <= F64.max_value()
pub type FailureAge = F64 where 0.0 < it <= F64.max_value()

// The part was working at the age `last_ok`, and had failed by the age `found`.
pub data Window { last_ok: Age, found: FailureAge } where last_ok < found

pub type Record = failed(FailureAge) | found_dead(Window) | running(Age)

// For claims: the age up to which a record's part is known to have worked.
pub spec fn Record.age_reached(self) -> F64 {
  match self {
    :failed(age) => age
    :found_dead(window) => window.last_ok
    :running(age) => age
  }
}

// For claims: the age by which a record's part is known to have failed.
pub spec fn Record.age_failed_by(self) -> F64? {
  match self {
    :failed(age) => F64(age)
    :found_dead(window) => F64(window.found)
    :running(_) => none
  }
}

pub type Fleet {
  pub readonly failed: List<FailureAge>,
  pub readonly found_dead: List<Window>,
  pub readonly running: List<Age>,
}

// For claims: the fleet's lists as records again.
pub spec fn Fleet.records(self) -> [Record] {
  @failed.map(age => Record.failed(age))
    + @found_dead.map(window => Record.found_dead(window))
    + @running.map(age => Record.running(age))
}

pub fn Fleet.of(records: [Record]) -> Fleet {
  // The fleet holds just these records, with their ages, and each as often as it was given.
  claim is_permutation(result.records(), records)

  // Each record is counted exactly once, and as its own kind.
  claim result.size() == records.size
  claim result.failed.size == records.count(record => record is :failed(_))
  claim result.found_dead.size == records.count(record => record is :found_dead(_))
  claim result.running.size == records.count(record => record is :running(_))

  // A part that's still running is never a failure.
  claim result.failure_count() == records.count(record => record is not :running(_))

  var failed = List<FailureAge>(), found_dead = List<Window>(), running = List<Age>()
  for record in records {
    match record {
      :failed(age) => failed.push(age)
      :found_dead(window) => found_dead.push(window)
      :running(age) => running.push(age)
    }
  }

  Fleet { failed, found_dead, running }
}

pub fn Fleet.failure_count(self) -> Int { @failed.size + @found_dead.size }

pub fn Fleet.size(self) -> Int { @failure_count() + @running.size }

// The age up to which each part is known to have worked.
pub fn Fleet.ages_reached(self) -> List<F64> {
  claim identical(result, @records().map(record => record.age_reached()))
  claim every age in result { age >= 0.0 }

  @failed.map(age => F64(age))
    + @found_dead.map(window => F64(window.last_ok))
    + @running.map(age => F64(age))
}

// The age by which each failure is known to have happened.
pub fn Fleet.ages_failed_by(self) -> List<F64> {
  claim identical(result, @records().filter_map(record => record.age_failed_by()))

  @failed.map(age => F64(age)) + @found_dead.map(window => F64(window.found))
}
