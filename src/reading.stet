// Reads records from CSV. One bad row refuses the whole file, since skipping it would bias the fit.
import csv
import ./records { Age, FailureAge, Record, Window }

const cell_ends = ascii_set(",\r\n")

pub table Problem    | message: LogLine {
  missing_column     | "the first row has to name the columns status and age"
  bad_status         | "status has to be failed, running, removed or found_dead"
  bad_age            | "age has to be a number, 0 or more"
  failed_at_zero     | "a failure's age has to be above 0"
  bad_last_ok        | "found_dead needs last_ok: the age when it was last seen working, or 0"
  last_ok_too_late   | "last_ok has to be below age (if the exact age is known, use failed)"
  unexpected_last_ok | "last_ok is only for found_dead, so leave it empty"
  hidden_record      | "a quoted cell seems to hide a record"
}

pub data BadRow { line: Int, problem: Problem }

fn is_status(word: Str) -> Bool { word is "failed" | "running" | "removed" | "found_dead" }

fn parse_age(cell: Str) -> Age? { Age.of(try cell.to_float()) }

fn parse_window(last_ok_cell: Str, found: FailureAge) -> Window {
  last_ok = parse_age(last_ok_cell) else fail Problem.bad_last_ok
  if last_ok >= found { fail Problem.last_ok_too_late }
  Window { last_ok, found }
}

// For claims: the record is of the kind that the status names, with the ages in its cells.
spec fn is_written(record: Record, status: Str, age_cell: Str, last_ok_cell: Str) -> Bool {
  match record {
    :failed(age) => status == "failed" and age_cell.to_float() == F64(age)
    :running(age) => status == "running" and age_cell.to_float() == F64(age)
    :removed(age) => status == "removed" and age_cell.to_float() == F64(age)
    :found_dead(window) => status == "found_dead"
      and age_cell.to_float() == F64(window.found)
      and last_ok_cell.to_float() == F64(window.last_ok)
  }
}

fn parse_record(status: Str, age_cell: Str, last_ok_cell: Str) -> Record {
  claim if succeeds { (result is :running(_)) == (status == "running") }
  claim if succeeds { (result is :removed(_)) == (status == "removed") }
  claim if succeeds { is_written(result, status, age_cell, last_ok_cell) }

  if not is_status(status) { fail Problem.bad_status }
  age = parse_age(age_cell) else fail Problem.bad_age
  if status != "found_dead" and not last_ok_cell.is_empty() { fail Problem.unexpected_last_ok }
  if status == "running" { return :running(age) }
  if status == "removed" { return :removed(age) }

  failure_age = FailureAge.of(age) else fail Problem.failed_at_zero
  if status == "failed" { return :failed(failure_age) }
  :found_dead(parse_window(last_ok_cell, failure_age))
}

// Where a row has the cells that are used. A file with no found_dead rows needs no last_ok.
data Columns { count: Size, status: Size, age: Size, last_ok: Size? }

// Other columns are ignored, so only a name that's looked for has to be unique.
fn find_column(names: [Text], wanted: Str, line: Size) -> Size? {
  claim if succeeds {
    every at, name in names { (name == wanted) == (result == at) }
  }

  at = try names.find_where(name => name == wanted)
  if names[at + 1..].any(name => name == wanted) {
    fail csv.ParseError { line, kind: :duplicate_column }
  }

  at
}

// Such a row is skipped wherever it is, and however many cells it has.
fn is_only_spaces(row: [Text]) -> Bool {
  // Nothing is written in it.
  claim if result { row.all(cell => cell.is_blank()) }

  prove every cell in row {
    if cell.bytes.all(byte => byte is ' ' | '\t') { cell.is_blank() }
  } by {
    spaces_are_blank(cell.bytes)
  }

  row.all(cell => cell.bytes.all(byte => byte is ' ' | '\t'))
}

proof fn spaces_are_blank(bytes: [u8]) {
  require bytes.all(byte => byte is ' ' | '\t')
  claim every code in utf8_chars(bytes) { is_blank_char(code) }

  if not bytes.is_empty() { spaces_are_blank(bytes[1..]) }
}

// To CSV, two ditto marks are the quotes around one cell, which takes in all that's between them.
fn hides_record(cell: Str) -> Bool {
  cell.has(',')
    and (cell.has('\n') or cell.has('\r'))
    and cell.split_in(cell_ends).any(piece => is_status(piece.trim().lower_ascii()))
}

// Returns false if no row is left.
fn next_row(edit reader: csv.Reader) -> Bool {
  if not reader.next() { return false }
  if reader.row.any(cell => hides_record(cell)) {
    fail BadRow { line: reader.line, problem: :hidden_record }
  }

  true
}

// Returns none if the next row is one to skip.
fn read_header(edit reader: csv.Reader) -> Columns? {
  // It takes exactly one row, and skips it just if it's only spaces and tabs.
  claim csv.Reader.next.calls.size == 1
  claim if succeeds { (result is none) == is_only_spaces(reader.row) }

  // Each column is the only one there that has its name.
  claim if succeeds and result is some(columns) {
    columns.count == reader.row.size and every at, heading in reader.row {
      name = heading.trim().lower_ascii()
      (name == "status") == (columns.status == at)
        and (name == "age") == (columns.age == at)
        and (name == "last_ok") == (columns.last_ok == at)
    }
  }

  has_row = next_row(edit reader)
  line = reader.line
  missing = BadRow { line, problem: :missing_column }
  if not has_row { fail missing }
  if is_only_spaces(reader.row) { return none }

  names = reader.row.map(name => name.trim().lower_ascii())
  Columns {
    count: names.size,
    status: find_column(names, "status", line) else fail missing,
    age: find_column(names, "age", line) else fail missing,
    last_ok: find_column(names, "last_ok", line),
  }
}

type Row = part(Record) | blank | end_of_file

fn read_row(edit reader: csv.Reader, columns: Columns) -> Row {
  // It takes exactly one row, and skips it only if all of its cells are blank.
  claim csv.Reader.next.calls.size == 1
  claim if succeeds {
    any csv.Reader.next returned has_row { has_row == (result is not :end_of_file) }
  }

  claim if succeeds and result is not :end_of_file {
    (result is :blank) == reader.row.all(cell => cell.is_blank())
  }

  // Only a row of spaces and tabs may have the wrong number of cells.
  claim if succeeds and result is not :end_of_file {
    reader.row.size == columns.count or is_only_spaces(reader.row)
  }

  claim if succeeds and result is :part(record) {
    last_ok = if columns.last_ok is some(at) { reader.row.get(at) else "" } else { "" }
    reader.row.size == columns.count
      and reader.row.get(columns.status) is some(status)
      and reader.row.get(columns.age) is some(age)
      and is_written(record, status.trim().lower_ascii(), age.trim(), last_ok.trim())
  }

  if not next_row(edit reader) { return :end_of_file }
  if is_only_spaces(reader.row) { return :blank }
  if reader.row.size != columns.count {
    fail csv.ParseError { line: reader.line, kind: :wrong_cell_count }
  }

  // A spreadsheet's blank row may hold other white space, such as no-break spaces.
  if reader.row.all(cell => cell.is_blank()) { return :blank }

  status = reader.row[columns.status]
  age = reader.row[columns.age]
  last_ok: Str = if columns.last_ok is some(at) { reader.row[at] } else { "" }
  record = parse_record(status.trim().lower_ascii(), age.trim(), last_ok.trim()) catch problem {
    fail BadRow { line: reader.line, problem }
  }

  :part(record)
}

fn find_header(edit reader: csv.Reader) -> Columns {
  loop {
    if read_header(edit reader) is some(columns) { return columns }
  }
}

// For claims: the records in the rows that have been read so far.
spec fn records_read() -> [Record] {
  read_row.calls.filter_map(call => if call.result is some(:part(record)) { record } else { none })
}

pub fn parse_records(text: Str) -> List<Record> {
  // The result has each row's record once, in order, up to the end of the text.
  claim if succeeds {
    identical(result, records_read()) and last read_row returned :end_of_file
  }

  claim csv.reader.calls.size == 1
  claim before csv.reader(source, _) { source == text }
  claim never uses csv.Reader.next except [read_header, read_row]

  // The header is the first row that isn't skipped.
  claim before read_header(_) {
    every read_header returned found { found is none }
  }

  claim before read_row(_, columns) { last read_header returned some(found) and found == columns }

  // One bad row refuses the whole file.
  claim if succeeds { read_header never failed and read_row never failed }

  // A named reader would refuse a file in which two of the other columns have the same name.
  var reader = csv.reader(text, ',')
  columns = find_header(edit reader)
  var records = List<Record>()
  loop {
    match read_row(edit reader, columns) {
      :part(record) => records.push(record)
      :blank => {}
      :end_of_file => return records
    }
  }
}
