// Reads records from CSV. One bad row refuses the whole file, since skipping it would bias the fit.
import csv
import ./records { Age, FailureAge, Record, Window }

pub table Problem    | message: LogLine {
  missing_column     | "the first row has to name the columns status and age"
  bad_status         | "status has to be failed, running or found_dead"
  bad_age            | "age has to be a number, 0 or more"
  failed_at_zero     | "a failure's age has to be above 0"
  bad_last_ok        | "found_dead needs last_ok: the age when it was last seen working, or 0"
  last_ok_too_late   | "last_ok has to be below age (if the exact age is known, use failed)"
  unexpected_last_ok | "last_ok is only for found_dead, so leave it empty"
}

pub data BadRow { line: Int, problem: Problem }

fn parse_age(cell: Str) -> Age? { Age.of(try cell.to_float()) }

fn parse_window(last_ok_cell: Str, found: FailureAge) -> Window {
  last_ok = parse_age(last_ok_cell) else fail Problem.bad_last_ok
  if last_ok >= found { fail Problem.last_ok_too_late }
  Window { last_ok, found }
}

// For claims: the record is of the kind that the status names, with the ages in its cells.
spec fn is_written(record: Record, status: Str, age_cell: Str, last_ok_cell: Str) -> Bool {
  match record {
    :failed(age) => status == "failed" and age_cell.to_float() == F64(age)
    :running(age) => status == "running" and age_cell.to_float() == F64(age)
    :found_dead(window) => status == "found_dead"
      and age_cell.to_float() == F64(window.found)
      and last_ok_cell.to_float() == F64(window.last_ok)
  }
}

fn parse_record(status: Str, age_cell: Str, last_ok_cell: Str) -> Record {
  claim if succeeds { (result is :running(_)) == (status == "running") }
  claim if succeeds { is_written(result, status, age_cell, last_ok_cell) }

  if status is not "failed" | "running" | "found_dead" { fail Problem.bad_status }
  age = parse_age(age_cell) else fail Problem.bad_age
  if status != "found_dead" and not last_ok_cell.is_empty() { fail Problem.unexpected_last_ok }
  if status == "running" { return :running(age) }

  failure_age = FailureAge.of(age) else fail Problem.failed_at_zero
  if status == "failed" { return :failed(failure_age) }
  :found_dead(parse_window(last_ok_cell, failure_age))
}

type Row = part(Record) | blank | end_of_file

fn read_row(edit reader: csv.Reader) -> Row {
  // It takes exactly one row, and skips it only if all of its cells are blank.
  claim csv.Reader.next.calls.size == 1
  claim if succeeds {
    any csv.Reader.next returned has_row { has_row == (result is not :end_of_file) }
  }

  claim if succeeds and result is not :end_of_file {
    (result is :blank) == reader.row.all(cell => cell.is_blank())
  }

  claim if succeeds and result is :part(record) {
    last_ok = reader.get("last_ok") else ""
    reader.get("status") is some(status)
      and reader.get("age") is some(age)
      and is_written(record, status.trim().lower_ascii(), age.trim(), last_ok.trim())
  }

  if not reader.next() { return :end_of_file }

  // Spreadsheets save a blank row as a line of commas.
  if reader.row.all(cell => cell.is_blank()) { return :blank }

  status = reader.get("status") else panic("the header has a status column")
  age = reader.get("age") else panic("the header has an age column")
  last_ok = reader.get("last_ok") else ""  // A file with no found_dead rows needs no such column.
  record = parse_record(status.trim().lower_ascii(), age.trim(), last_ok.trim()) catch problem {
    fail BadRow { line: reader.line, problem }
  }

  :part(record)
}

// For claims: the records in the rows that have been read so far.
spec fn records_read() -> [Record] {
  read_row.calls.filter_map(call => if call.result is some(:part(record)) { record } else { none })
}

pub fn parse_records(text: Str) -> List<Record> {
  // The result has each row's record once, in order, up to the end of the text.
  claim if succeeds {
    identical(result, records_read()) and last read_row returned :end_of_file
  }

  claim csv.named_reader.calls.size == 1
  claim before csv.named_reader(source, _, _) { source == text }
  claim never uses csv.Reader.next except [csv.named_reader, read_row]

  // One bad row refuses the whole file.
  claim if succeeds { read_row never failed }

  var reader = csv.named_reader(text, ',')
  reader.rename_columns(name => name.trim().lower_ascii())
  if not reader.names.has("status") or not reader.names.has("age") {
    fail BadRow { line: reader.line, problem: :missing_column }
  }

  var records = List<Record>()
  loop {
    match read_row(edit reader) {
      :part(record) => records.push(record)
      :blank => {}
      :end_of_file => return records
    }
  }
}
