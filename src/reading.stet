// Reads records from CSV. One bad row refuses the whole file, since skipping it would bias the fit.
import csv
import ./records { Age, FailureAge, Record, Window }

pub table Problem    | message: LogLine {
  missing_column     | "the first row has to name the columns status and age"
  bad_status         | "status has to be failed, running or found_dead"
  bad_age            | "age has to be a number, 0 or more"
  failed_at_zero     | "a failure's age has to be above 0"
  bad_last_ok        | "found_dead needs last_ok: the age when it was last seen working, or 0"
  last_ok_too_late   | "last_ok has to be below age (if the exact age is known, use failed)"
  unexpected_last_ok | "last_ok is only for found_dead, so leave it empty"
}

pub data BadRow { line: Int, problem: Problem }

fn parse_age(cell: Str) -> Age? { Age.of(try cell.to_float()) }

fn parse_window(last_ok_cell: Str, found: FailureAge) -> Window {
  last_ok = parse_age(last_ok_cell) else fail Problem.bad_last_ok
  if last_ok >= found { fail Problem.last_ok_too_late }
  Window { last_ok, found }
}

fn parse_record(status: Str, age_cell: Str, last_ok_cell: Str) -> Record {
  claim if succeeds { (result is :running(_)) == (status == "running") }

  if status is not "failed" | "running" | "found_dead" { fail Problem.bad_status }
  age = parse_age(age_cell) else fail Problem.bad_age
  if status != "found_dead" and not last_ok_cell.is_empty() { fail Problem.unexpected_last_ok }
  if status == "running" { return :running(age) }

  failure_age = FailureAge.of(age) else fail Problem.failed_at_zero
  if status == "failed" { return :failed(failure_age) }
  :found_dead(parse_window(last_ok_cell, failure_age))
}

pub fn parse_records(text: Str) -> List<Record> {
  var reader = csv.named_reader(text, ',')
  reader.rename_columns(name => name.trim().lower_ascii())
  if not reader.names.has("status") or not reader.names.has("age") {
    fail BadRow { line: reader.line, problem: :missing_column }
  }

  var records = List<Record>()
  while reader.next() {
    // Spreadsheets save a blank row as a line of commas.
    if reader.row.all(cell => cell.is_blank()) { continue }

    status = reader.get("status") else panic("the header has a status column")
    age = reader.get("age") else panic("the header has an age column")
    last_ok = reader.get("last_ok") else ""  // A file with no found_dead rows needs no such column.
    record = parse_record(status.trim().lower_ascii(), age.trim(), last_ok.trim()) catch problem {
      fail BadRow { line: reader.line, problem }
    }

    records.push(record)
  }

  records
}
