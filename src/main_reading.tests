// Runs the whole command, to test which files it reads and which it refuses.
import server/scenarios { CommandResult, run_command, write_file }
import ./fleets { saved_report }
import ./main { with_tool }

test "the records are counted by kind" with scenarios {
  input = "status,age,last_ok\nfailed,5,\nrunning,9,\nrunning,9,\nfound_dead,8,4\n"
  with_tool(() => {
    expect run_command(each("", "-"), input: input).stdout
      .starts_with("4 records: 1 failed, 1 found dead, 2 still running\n")
  })
}

test "a removed part is counted apart, and changes nothing else in the findings" with scenarios {
  cases: List<(Text, Text, Text)> = [
    (
      fleets.hinting_with_one_removed,
      "hinting",
      "7 records: 3 failed, 0 found dead, 3 still running, 1 removed",
    ),
    (
      fleets.none_in_service,
      "two_failures",
      "3 records: 2 failed, 0 found dead, 0 still running, 1 removed",
    ),
  ]

  (input, name_if_running, counts) = each(cases)
  report = saved_report(name_if_running)
  (_, some(rest)) = report.cut('\n') else panic("a report has several lines")
  with_tool(() => {
    expect run_command("", input: input) == CommandResult { stdout: "{counts}\n{rest}" }
  })
}

test "notes in another encoding are ignored" with scenarios {
  with_tool(() => {
    write_file("latin.csv", concat(["status,age,note\nfailed,5,caf", [0xe9], "\n"]))
    expect run_command("latin.csv").stdout.starts_with("1 record: 1 failed")
  })
}

test "other columns are ignored even if their names look the same" with scenarios {
  with_tool(() => {
    write_file("notes.csv", "status,age,note,note\nfailed,5,seized,rebuilt\n")

    // These are two different Russian words, as Excel saves them.
    names: List<u8> = [0xed, 0xe0, 0xf1, 0xee, 0xf1, ',', 0xec, 0xe5, 0xf1, 0xf2, 0xee]
    write_file("russian.csv", concat(["status,age,", names, "\nfailed,5,1,2\n"]))

    expect run_command(each("notes.csv", "russian.csv")).stdout.starts_with("1 record: 1 failed")
  })
}

test "blank lines are skipped, but count in a message's line number" with scenarios {
  input = "  \nstatus,age,last_ok\nfailed,900,\n   \nrunning,4000,\n , \n\t\nfailed,2500,\n,,,,\n "
  with_tool(() => {
    write_file("pumps.csv", input)
    expect run_command("pumps.csv") == CommandResult { stdout: saved_report("two_failures") }
    expect run_command("", input: "status,age,last_ok\nfailed,900,\n   \nrunning,4000\n")
      == CommandResult {
        exit_code: 1,
        stderr: "lifetime: line 4: a row has a different number of cells than the header\n",
      }
  })
}

test "ditto marks that hide a record refuse the file" with scenarios {
  input = "status,age,note\nfailed,100,seal\nfailed,200,\"\nfailed,300,\"\nrunning,400,\n"
  with_tool(() => {
    expect run_command("", input: input) == CommandResult {
      exit_code: 1,
      stderr: "lifetime: line 3: a quoted cell seems to hide a record\n",
    }
  })
}

test "a note is accepted if it has no status, even with a line that looks like a row"
    with scenarios {
  input =
    "status,age,note\nfailed,100,seal\nfailed,200,\"parts used:\nseal,2,stock\"\nrunning,400,\n"
  with_tool(() => {
    expect run_command("", input: input)
      == CommandResult { stdout: saved_report("with_a_long_note") }
  })
}

test "last_ok has to be below age, and is only for a part found dead" with scenarios {
  (rows, message) = each(
    ("found_dead,1200,1200\n", "line 3: last_ok has to be below age"),
    ("running,1500,\nremoved,1200,800\n", "line 4: last_ok is only for found_dead"),
  )

  with_tool(() => {
    outcome = run_command("", input: "status,age,last_ok\nfailed,900,\n{rows}")
    expect outcome.exit_code == 1 and outcome.stdout == "" and outcome.stderr.contains(message)
  })
}
