// Runs the real main on a simulated machine, to test whole reports, exit codes and options. The
// main_*.tests files do the same for reading, advice, services and forecasts.
import server/scenarios { CommandResult, run_command, start_command, write_file }
import ./fleets { saved_report }

const unfailed = "status,age\nrunning,100\nrunning,250\n"

pub fn with_tool(scene: fn()) {
  scenarios.run(main, autostart: false, files: [("unfailed.csv", unfailed)], scene)
}

// Expects the findings that these records get with no options, and then this ending.
pub fn expect_ending(records: [u8], options: Str, ending: Str) {
  with_tool(() => {
    write_file("records.csv", records)
    plain = run_command("records.csv").stdout
    findings = plain.trim_suffix("For a recommendation, give --planned and --emergency.\n")
    expect run_command("records.csv {options}") == CommandResult { stdout: findings + ending }
  })
}

const pumps_report: [u8] = embed "../examples/pumps.txt"

test "the example gives its whole report" with scenarios {
  with_tool(() => {
    write_file("pumps.csv", fleets.pumps)
    expect run_command("pumps.csv --planned 1200 --emergency 7500")
      == CommandResult { stdout: pumps_report.utf8_lossy() }
  })
}

// These fleets' other tests need only spell out the ending that their options bring.
test "with no options, each fleet gets its saved report" with scenarios {
  cases: List<(Text, Text)> = [
    ("wearing", fleets.wearing),
    ("from_a_spreadsheet", fleets.from_a_spreadsheet),
    ("two_failures", fleets.two_failures),
    ("falling_risk", fleets.falling_risk),
    ("mostly_young", fleets.mostly_young()),
    ("hinting", fleets.hinting),
    ("hinting_when_inspected", fleets.hinting_when_inspected),
    ("only_young_found_dead", fleets.only_young_found_dead),
    ("sudden_wear_out", fleets.sudden_wear_out),
    ("one_window", fleets.one_window),
    ("one_late_failure", fleets.one_late_failure),
  ]

  (name, input) = each(cases)
  with_tool(() => {
    expect run_command("", input: input) == CommandResult { stdout: saved_report(name) }
  })
}

test "bad records end with 1, and a missing file with 2" with scenarios {
  with_tool(() => {
    expect run_command("", input: "status,age\nfailed,5\nfailed,soon\n") == CommandResult {
      exit_code: 1,
      stderr: "lifetime: line 3: age has to be a number, 0 or more\n",
    }

    expect run_command("", input: "status,age\nfailed,1,200\n") == CommandResult {
      exit_code: 1,
      stderr: "lifetime: line 2: a row has a different number of cells than the header\n",
    }

    expect run_command("x")
      == CommandResult { exit_code: 2, stderr: "lifetime: \"x\": no such file or folder\n" }
  })
}

test "lost output ends with 3" with scenarios {
  with_tool(() => {
    process = start_command("unfailed.csv")
    process.close_output()
    expect process.wait_for_exit(1m) == 3
  })
}

test "costs come as a pair, and are above 0" with scenarios {
  with_tool(() => {
    for (costs, message) in [
      ("--planned 5", "give both --planned and --emergency, or neither"),
      ("--emergency 5", "give both --planned and --emergency, or neither"),
      ("--planned 0 --emergency 5", "above 0"),
      ("--planned 1 --emergency=-5", "above 0"),
    ] {
      outcome = run_command("unfailed.csv {costs}")
      expect outcome.exit_code == 2 and outcome.stdout == "" and outcome.stderr.contains(message)
    }
  })
}

test "the period has to be a number above 0" with scenarios {
  with_tool(() => {
    for period in ["=0", "=-5", "=soon", "=nan", "=inf", "=1e999", "=", ""] {
      outcome = run_command("unfailed.csv --period{period}")
      expect outcome.exit_code == 2 and outcome.stdout == "" and outcome.stderr.contains("--period")
    }
  })
}

test "the time between services has to be a number above 0, as the period does" with scenarios {
  with_tool(() => {
    command = "unfailed.csv --planned 1200 --emergency 7500"
    expect run_command("{command} --service-every 0").stderr.contains("above 0")
    for length in ["=0", "=-5", "=soon", "=nan", "=inf", "=1e999", "=", ""] {
      message = run_command("{command} --period{length}").stderr
      expect run_command("{command} --service-every{length}")
        == CommandResult { exit_code: 2, stderr: message.replace("--period", "--service-every") }
    }
  })
}

test "services need the costs" with scenarios {
  with_tool(() => {
    outcome = run_command("unfailed.csv --service-every 500" + each("", " --emergency 5"))
    expect outcome.exit_code == 2 and outcome.stdout == "" and outcome.stderr.contains("--planned")
  })
}
