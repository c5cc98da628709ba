// Words the results for a maintenance planner.
import ./records { Fleet }

pub fn counts(fleet: Fleet) -> Text {
  total = fleet.size().with_noun("record", "records")
  failures = "{fleet.failed.size} failed, {fleet.found_dead.size} found dead"
  "{total}: {failures}, {fleet.running.size} still running\n"
}
