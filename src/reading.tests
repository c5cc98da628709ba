const header = "status,age,last_ok\n"

test "each kind of record is read" {
  expect parse_records(header + "failed,12.5,\nrunning,0,\nfound_dead,30,20\nfound_dead,1e3,0\n")
    == [
      :failed(12.5),
      :running(0.0),
      :found_dead(Window { last_ok: 20.0, found: 30.0 }),
      :found_dead(Window { last_ok: 0.0, found: 1000.0 }),
    ]
}

expect parse_records(header + " Removed ,7,\nremoved,0,\n") == [:removed(7.0), :removed(0.0)]

test "a spreadsheet's export is read" {
  text = "\u{feff}Pump, Age ,Status\r\n\"P1, north\", 7 , Failed\r\n,,\r\n\r\nP2,9,RUNNING"
  expect parse_records(text) == [:failed(7.0), :running(9.0)]
}

test "equal rows are separate parts" {
  expect parse_records(header + "failed,5,\nfailed,5,\n") == [:failed(5.0), :failed(5.0)]
}

test "a bad row is refused with its line" {
  cases: List<(Text, Problem)> = [
    ("broken,5,", :bad_status),
    (",5,", :bad_status),
    ("failed,,", :bad_age),
    ("running,-1,", :bad_age),
    ("running,nan,", :bad_age),
    ("failed,1e999,", :bad_age),
    ("failed,0,", :failed_at_zero),
    ("found_dead,0,0", :failed_at_zero),
    ("found_dead,5,", :bad_last_ok),
    ("found_dead,5,-1", :bad_last_ok),
    ("found_dead,5,5", :last_ok_too_late),
    ("found_dead,5,6", :last_ok_too_late),
    ("failed,5,4", :unexpected_last_ok),
    ("running,5,4", :unexpected_last_ok),
    ("removed,5,4", :unexpected_last_ok),
    ("removed,-1,", :bad_age),
  ]

  for (row, expected) in cases {
    expect parse_records("{header}failed,1,\n{row}\n") fails BadRow { line: 3, problem: expected }
  }
}

test "a file without the header is refused" {
  expect parse_records(each("", "failed,5\n", "status,hours\n")) fails BadRow {
    line: 1,
    problem: :missing_column,
  }
}

test "every record that's written is read back once, in order" (records: List<Record>) {
  rows = records.map(record => match record {
    :failed(age) => "failed,{age},\n"
    :found_dead(window) => "found_dead,{window.found},{window.last_ok}\n"
    :running(age) => "running,{age},\n"
    :removed(age) => "removed,{age},\n"
  })

  expect parse_records(header + rows.join("")) == records
}

test "a row that's blank except in another column is refused, and not skipped" {
  expect parse_records("status,age,note\nfailed,5,\n,,spare\n") fails BadRow {
    line: 3,
    problem: :bad_status,
  }
}

test "rows with the same name in another column are separate parts" {
  expect parse_records("pump,status,age\nP1,running,5\n , , \nP1,running,5\n")
    == [:running(5.0), :running(5.0)]
}

test "a quote that's never closed refuses the file, and doesn't hide the rows after it" {
  expect parse_records("status,age,note\nfailed,5,\"seized\nrunning,9,\n") fails csv.ParseError {
    kind: :unclosed_quote,
    ..,
  }
}

test "spaces around last_ok are ignored" {
  expect parse_records(" Last_OK ,status,age\n 4 ,found_dead,8\n ,failed,5\n")
    == [:found_dead(Window { last_ok: 4.0, found: 8.0 }), :failed(5.0)]
}

// With so few names, they often repeat.
table OtherName | heading: Str {
  note          | "note"
  loud_note     | " NOTE"
  nameless      | ""
  unreadable    | "\u{fffd}"
  near_miss     | "age_unit"
}

// Another column, and where it's put among the rest.
data OtherColumn { name: OtherName, place: u8 }

test "no other columns change the records" (others: List<OtherColumn>) {
  var names: List<Text> = ["status", "age", "last_ok"], cells: List<Text> = ["found_dead", "8", "4"]
  for other in others {
    at = Int(other.place) % (names.size + 1)
    names.insert(at, other.name.heading)
    cells.insert(at, "6")
  }

  expect parse_records(names.join(",") + "\n" + cells.join(","))
    == [:found_dead(Window { last_ok: 4.0, found: 8.0 })]
}

test "a column that's used can't be named twice" {
  repeated = each("status", " Age", "LAST_OK")
  expect parse_records("status,age,last_ok,{repeated}\n") fails csv.ParseError {
    line: 1,
    kind: :duplicate_column,
  }
}

test "a row with more or fewer cells than the header is refused" {
  row = each("failed,5", "failed,5,,", " x", ",,,5", "\u{a0}")
  expect parse_records("{header}failed,1,\n{row}\n") fails csv.ParseError {
    line: 3,
    kind: :wrong_cell_count,
  }
}

// Each cell of a row that has nothing written in it.
table Spacing | cell: Str {
  empty       | ""
  spaces      | "  "
  tab         | "\t"
  quoted      | "\" \t\""
}

data BlankRow { cells: List<Spacing>, place: u8 }

test "blank rows anywhere change no record, and count as lines" (blanks: List<BlankRow>) {
  var lines: List<Text> = ["status,age,last_ok", "failed,5,", "running,9,"]
  for blank in blanks {
    row = blank.cells.map(spacing => Text(spacing.cell)).join(",")
    lines.insert(Int(blank.place) % (lines.size + 1), row)
  }

  for line_end in ["\n", "\r\n"] {
    text = lines.join(line_end)
    expect parse_records(text) == [:failed(5.0), :running(9.0)]
    expect parse_records("{text}{line_end}failed,soon,") fails BadRow {
      line: lines.size + 1,
      problem: :bad_age,
    }
  }
}

test "the header is the first row with anything in it" {
  expect parse_records("\u{feff} \n,,,,\n{header}failed,5,\n") == [:failed(5.0)]
  expect parse_records(" \n,\n{each("pumps", " ,x", "\u{a0}")}\n{header}") fails BadRow {
    line: 3,
    problem: :missing_column,
  }

  expect parse_records(" \n,\n\t") fails BadRow { problem: :missing_column, .. }
}

test "a row of other white space is skipped if it has as many cells as the header" {
  expect parse_records("{header}\u{a0},,\u{3000}\nfailed,5,\n") == [:failed(5.0)]
}

test "wherever two ditto marks are, the file is refused and no record is lost" {
  var rows: List<List<Text>> = [
    ["status", "age", "last_ok"],
    ["failed", "1", ""],
    [" Running ", "2", ""],
    ["REMOVED\t", "3", ""],
    ["found_dead", "4", "0"],
    ["failed", "5", ""],
  ]

  (status_column, note_column) = (each(0..3), each(0..4))
  for edit row in rows {
    row.swap(0, status_column)
    row.insert(note_column, "note")
  }

  line_end = each("\n", "\r\n")
  expect parse_records(rows.map(row => row.join(",")).join(line_end)).size == 5
  for second in 0..4 * rows.size {
    for first in 0..second {
      var marked = copy rows
      for cell in [first, second] { marked[cell / 4][cell % 4] = "\"" }
      expect parse_records(marked.map(row => row.join(",")).join(line_end)) fails _
    }
  }
}

test "a cell that hides a record is refused at its row's first line, whatever else is wrong there" {
  cell = each("\"\nfailed,300,\"", "\"a, Found_Dead \r\nb\"", "\"a,b\rremoved\"", "\"running,\n\"")
  (text, expected_line) = each(
    ("\nstatus,age,{cell}\nfailed,5,\n", 2),
    ("{cell}\n", 1),
    ("status,age,a,b\nfailed,5,\"\n\",\nfailed,6,\"\n\",{cell}\n", 4),
    ("{header}broken,{cell}\n", 2),
  )

  expect parse_records(text) fails BadRow { line: expected_line, problem: :hidden_record }
}

test "other notes are accepted, even with several lines, a status or a quoted ditto mark" {
  note = each(
    "seal failed, then the shaft\nsent to the shop",
    "\"\"",
    "removed, scrapped",
    "bearing\nremoved",
  )

  expect parse_records("status,age,note\nfailed,900,\"{note}\"\nfailed,950,\"{note}\"\n")
    == [:failed(900.0), :failed(950.0)]
}
