// What's known about each part's life, and the same facts sorted by kind for the statistics.

// Ages are in any one unit, such as hours or cycles.
pub type Age = F64 where 0.0 <= it <= F64.max_value()
pub type FailureAge = F64 where 0.0 < it <= F64.max_value()

// The part was working at the age `last_ok`, and had failed by the age `found`.
pub data Window { last_ok: Age, found: FailureAge } where last_ok < found

pub type Record =
  | failed(FailureAge)
  | found_dead(Window)
  | running(Age)
  | removed(Age)  // It was taken out while it worked.

// For claims: the part broke down, whether or not anyone saw when.
pub spec fn Record.is_failure(self) -> Bool { self is :failed(_) | :found_dead(_) }

// For claims: the age up to which a record's part is known to have worked.
pub spec fn Record.age_reached(self) -> F64 {
  match self {
    :failed(age) => age
    :found_dead(window) => window.last_ok
    :running(age) | :removed(age) => age
  }
}

// For claims: the age by which a record's part is known to have failed.
pub spec fn Record.age_failed_by(self) -> F64? {
  match self {
    :failed(age) => F64(age)
    :found_dead(window) => F64(window.found)
    :running(_) | :removed(_) => none
  }
}

// For claims: the present age of a record's part, if it's in service.
pub spec fn Record.age_in_service(self) -> Age? {
  if self is :running(age) { age } else { none }
}

// A part that hasn't failed. Running and removed parts share one list, in the order given, so that
// not even a sum's rounding depends on which is which.
pub data Survivor { age: Age, is_removed: Bool }

pub spec fn Survivor.record(self) -> Record {
  if @is_removed { :removed(@age) } else { :running(@age) }
}

pub type Fleet {
  pub readonly failed: List<FailureAge>,
  pub readonly found_dead: List<Window>,
  pub readonly survivors: List<Survivor>,
}

// For claims: the fleet's lists as records again.
pub spec fn Fleet.records(self) -> [Record] {
  @failed.map(age => Record.failed(age))
    + @found_dead.map(window => Record.found_dead(window))
    + @survivors.map(part => part.record())
}

pub fn Fleet.of(records: [Record]) -> Fleet {
  // The fleet holds just these records, with their ages, and each as often as it was given.
  claim is_permutation(result.records(), records)

  // Each record is counted exactly once, and as its own kind.
  claim result.size() == records.size
  claim result.failed.size == records.count(record => record is :failed(_))
  claim result.found_dead.size == records.count(record => record is :found_dead(_))
  claim result.running_count() == records.count(record => record is :running(_))
  claim result.removed_count() == records.count(record => record is :removed(_))

  // A part that's still running, or was removed, is never a failure.
  claim result.failure_count() == records.count(record => record.is_failure())

  var failed = List<FailureAge>(), found_dead = List<Window>(), survivors = List<Survivor>()
  for record in records {
    match record {
      :failed(age) => failed.push(age)
      :found_dead(window) => found_dead.push(window)
      :running(age) => survivors.push(Survivor { age, is_removed: false })
      :removed(age) => survivors.push(Survivor { age, is_removed: true })
    }
  }

  Fleet { failed, found_dead, survivors }
}

pub fn Fleet.failure_count(self) -> Int { @failed.size + @found_dead.size }

pub fn Fleet.running_count(self) -> Int { @survivors.count(part => not part.is_removed) }

pub fn Fleet.removed_count(self) -> Int { @survivors.count(part => part.is_removed) }

pub fn Fleet.size(self) -> Int { @failure_count() + @survivors.size }

// The age up to which each part is known to have worked.
pub fn Fleet.ages_reached(self) -> List<F64> {
  claim identical(result, @records().map(record => record.age_reached()))
  claim every age in result { age >= 0.0 }

  @failed.map(age => F64(age))
    + @found_dead.map(window => F64(window.last_ok))
    + @survivors.map(part => F64(part.age))
}

// The age by which each failure is known to have happened.
pub fn Fleet.ages_failed_by(self) -> List<F64> {
  claim identical(result, @records().filter_map(record => record.age_failed_by()))

  @failed.map(age => F64(age)) + @found_dead.map(window => F64(window.found))
}

// The present age of each part that's running.
pub fn Fleet.ages_in_service(self) -> List<Age> {
  claim identical(result, @records().filter_map(record => record.age_in_service()))

  @survivors.filter_map(part => if part.is_removed { none } else { part.age })
}
