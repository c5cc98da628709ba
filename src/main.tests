// These tests run the real main on a simulated machine.
import server/scenarios { CommandResult, run_command, start_command, write_file }
import ./fleets { saved_report }

const unfailed = "status,age\nrunning,100\nrunning,250\n"

fn with_tool(scene: fn()) {
  scenarios.run(main, autostart: false, files: [("unfailed.csv", unfailed)], scene)
}

// Expects the findings that these records get with no options, and then this ending.
fn expect_ending(records: [u8], options: Str, ending: Str) {
  with_tool(() => {
    write_file("records.csv", records)
    plain = run_command("records.csv").stdout
    findings = plain.trim_suffix("For a recommendation, give --planned and --emergency.\n")
    expect run_command("records.csv {options}") == CommandResult { stdout: findings + ending }
  })
}

test "the records are counted by kind" with scenarios {
  input = "status,age,last_ok\nfailed,5,\nrunning,9,\nrunning,9,\nfound_dead,8,4\n"
  with_tool(() => {
    expect run_command(each("", "-"), input: input).stdout
      .starts_with("4 records: 1 failed, 1 found dead, 2 still running\n")
  })
}

test "notes in another encoding are ignored" with scenarios {
  with_tool(() => {
    write_file("latin.csv", concat(["status,age,note\nfailed,5,caf", [0xe9], "\n"]))
    expect run_command("latin.csv").stdout.starts_with("1 record: 1 failed")
  })
}

test "other columns are ignored even if their names look the same" with scenarios {
  with_tool(() => {
    write_file("notes.csv", "status,age,note,note\nfailed,5,seized,rebuilt\n")

    // These are two different Russian words, as Excel saves them.
    names: List<u8> = [0xed, 0xe0, 0xf1, 0xee, 0xf1, ',', 0xec, 0xe5, 0xf1, 0xf2, 0xee]
    write_file("russian.csv", concat(["status,age,", names, "\nfailed,5,1,2\n"]))

    expect run_command(each("notes.csv", "russian.csv")).stdout.starts_with("1 record: 1 failed")
  })
}

test "bad records end with 1, and a missing file with 2" with scenarios {
  with_tool(() => {
    expect run_command("", input: "status,age\nfailed,5\nfailed,soon\n") == CommandResult {
      exit_code: 1,
      stderr: "lifetime: line 3: age has to be a number, 0 or more\n",
    }

    expect run_command("", input: "status,age\nfailed,1,200\n") == CommandResult {
      exit_code: 1,
      stderr: "lifetime: line 2: a row has a different number of cells than the header\n",
    }

    expect run_command("x")
      == CommandResult { exit_code: 2, stderr: "lifetime: \"x\": no such file or folder\n" }
  })
}

test "lost output ends with 3" with scenarios {
  with_tool(() => {
    process = start_command("unfailed.csv")
    process.close_output()
    expect process.wait_for_exit(1m) == 3
  })
}

test "costs come as a pair, and are above 0" with scenarios {
  with_tool(() => {
    for (costs, message) in [
      ("--planned 5", "give both --planned and --emergency, or neither"),
      ("--emergency 5", "give both --planned and --emergency, or neither"),
      ("--planned 0 --emergency 5", "above 0"),
      ("--planned 1 --emergency=-5", "above 0"),
    ] {
      outcome = run_command("unfailed.csv {costs}")
      expect outcome.exit_code == 2 and outcome.stdout == "" and outcome.stderr.contains(message)
    }
  })
}

test "each cost reaches the advice as itself" with scenarios {
  input = "status,age\nfailed,90\nfailed,100\nfailed,110\n"
  with_tool(() => {
    expect run_command("--planned 1 --emergency 9", input: input).stdout.contains("replace at age")
    expect run_command("--planned 9 --emergency 1", input: input).stdout.contains("costs no less")
  })
}

const pumps_report: [u8] = embed "../examples/pumps.txt"

test "the example gives its whole report" with scenarios {
  with_tool(() => {
    write_file("pumps.csv", fleets.pumps)
    expect run_command("pumps.csv --planned 1200 --emergency 7500")
      == CommandResult { stdout: pumps_report.utf8_lossy() }
  })
}

// These fleets' other tests need only spell out the ending that their options bring.
test "with no options, each fleet gets its saved report" with scenarios {
  cases: List<(Text, Text)> = [
    ("two_failures", fleets.two_failures),
    ("falling_risk", fleets.falling_risk),
    ("mostly_young", fleets.mostly_young()),
    ("hinting", fleets.hinting),
    ("hinting_when_inspected", fleets.hinting_when_inspected),
    ("sudden_wear_out", fleets.sudden_wear_out),
    ("one_window", fleets.one_window),
    ("one_late_failure", fleets.one_late_failure),
  ]

  (name, input) = each(cases)
  with_tool(() => {
    expect run_command("", input: input) == CommandResult { stdout: saved_report(name) }
  })
}

test "a removed part is counted apart, and changes nothing else in the findings" with scenarios {
  cases: List<(Text, Text, Text)> = [
    (
      fleets.hinting_with_one_removed,
      "hinting",
      "7 records: 3 failed, 0 found dead, 3 still running, 1 removed",
    ),
    (
      fleets.none_in_service,
      "two_failures",
      "3 records: 2 failed, 0 found dead, 0 still running, 1 removed",
    ),
  ]

  (input, name_if_running, counts) = each(cases)
  report = saved_report(name_if_running)
  (_, some(rest)) = report.cut('\n') else panic("a report has several lines")
  with_tool(() => {
    expect run_command("", input: input) == CommandResult { stdout: "{counts}\n{rest}" }
  })
}

test "sudden wear-out gets no advice, though the fit is poor" with scenarios {
  ending = """
    No recommendation: these records can't measure how risk changes with age.
    Wear isn't ruled out, so a schedule might cost less than waiting.

    """

  expect_ending(fleets.sudden_wear_out, "--planned 1 --emergency 50", ending)
}

test "a failure that no part outlived gets advice only if planning is no cheaper" with scenarios {
  no_advice = """
    No recommendation: these records can't measure how risk changes with age.
    Wear isn't ruled out, so a schedule might cost less than waiting.

    """

  advice = """
    Recommendation: run to failure.
    The model's risk doesn't rise with age, so a new part is no safer.
    Running to failure costs 3.571 per unit of age.
    Caution: wear isn't ruled out, so run this again as more records come in.

    """

  (planned, ending) = each((7500, advice), (1200, no_advice))
  expect_ending(fleets.one_late_failure, "--planned {planned} --emergency 7500", ending)
}

test "blank lines are skipped, but count in a message's line number" with scenarios {
  input = "  \nstatus,age,last_ok\nfailed,900,\n   \nrunning,4000,\n , \n\t\nfailed,2500,\n,,,,\n "
  with_tool(() => {
    write_file("pumps.csv", input)
    expect run_command("pumps.csv") == CommandResult { stdout: saved_report("two_failures") }
    expect run_command("", input: "status,age,last_ok\nfailed,900,\n   \nrunning,4000\n")
      == CommandResult {
        exit_code: 1,
        stderr: "lifetime: line 4: a row has a different number of cells than the header\n",
      }
  })
}

test "a hint of wear adds what's at stake, if a schedule would save enough" with scenarios {
  advice = """
    Recommendation: run to failure.
    The model's risk doesn't rise with age, so a new part is no safer.
    Running to failure costs 0.5844 per unit of age.
    Caution: wear isn't ruled out, so run this again as more records come in.

    """

  stakes = """
    If the Weibull fit is right, replacing at age 3880 would save 47.2%.
    If risk is constant, doing so would cost 45.3% more.

    """

  expect_ending(fleets.hinting, "--planned 1200 --emergency 7500", advice + stakes)
  expect_ending(fleets.hinting, "--planned 7000 --emergency 7500", advice)
}

test "parts found dead can hint at wear too" with scenarios {
  ending = """
    Recommendation: run to failure.
    The model's risk doesn't rise with age, so a new part is no safer.
    Running to failure costs 0.5307 per unit of age.
    Caution: wear isn't ruled out, so run this again as more records come in.
    If the Weibull fit is right, replacing at age 2450 would save 34.1%.
    If risk is constant, doing so would cost 26.9% more.

    """

  expect_ending(fleets.hinting_when_inspected, "--planned 400 --emergency 5000", ending)
}

test "the period has to be a number above 0" with scenarios {
  with_tool(() => {
    for period in ["=0", "=-5", "=soon", "=nan", "=inf", "=1e999", "=", ""] {
      outcome = run_command("unfailed.csv --period{period}")
      expect outcome.exit_code == 2 and outcome.stdout == "" and outcome.stderr.contains("--period")
    }
  })
}

test "a schedule may cost more in a short period" with scenarios {
  ending = """
    Recommendation: replace at age 3620.
    That costs 0.3529 per unit of age, against 0.6954 for running to failure.
    It saves 49.3%, and 10.5% of parts will still fail first.

    Forecast for a period of 750
    Parts in service: 20
    Policy           Breakdowns  Planned  Spares   Cost
    Run to failure          2.6      0.0       5  13200
    Replace at 3620         0.3     15.9      17  14100
    Parts due now: 13
    The schedule costs more in this period, but less in the long run.

    """

  expect_ending(fleets.pumps, "--planned 800 --emergency 5000 --period 750", ending)
}

test "a long period has the replacements of replacements" with scenarios {
  ending = """
    Recommendation: replace at age 3620.
    That costs 1.059 per unit of age, against 2.086 for running to failure.
    It saves 49.3%, and 10.5% of parts will still fail first.

    Forecast for a period of 5200
    Parts in service: 20
    Policy           Breakdowns  Planned  Spares    Cost
    Run to failure         16.7      0.0      20  250000
    Replace at 3620         2.7     36.0      40  127000
    Parts due now: 13

    """

  expect_ending(fleets.pumps, "--planned 2400 --emergency 15000 --period 5200", ending)
}

test "a period of over 20 replacement ages gets no forecast" with scenarios {
  ending = """
    Recommendation: replace at age 3620.
    That costs 0.3529 per unit of age, against 0.6954 for running to failure.
    It saves 49.3%, and 10.5% of parts will still fail first.

    No forecast: try a shorter period.

    """

  expect_ending(fleets.pumps, "--planned 800 --emergency 5000 --period 72500", ending)
}

test "an age that's only an if isn't forecast, and nor is a removed part" with scenarios {
  ending = """
    Recommendation: run to failure.
    The model's risk doesn't rise with age, so a new part is no safer.
    Running to failure costs 0.5844 per unit of age.
    Caution: wear isn't ruled out, so run this again as more records come in.
    If the Weibull fit is right, replacing at age 3880 would save 47.2%.
    If risk is constant, doing so would cost 45.3% more.

    Forecast for a period of 6000
    Parts in service: 3
    Policy          Breakdowns  Planned  Spares   Cost
    Run to failure         1.4      0.0       4  10500
    If the Weibull fit is right, Breakdowns would be 2.4 and Spares 4.

    """

  expect_ending(
    fleets.hinting_with_one_removed,
    "--planned 1200 --emergency 7500 --period 6000",
    ending,
  )
}

test "a forecast needs no costs, and risk may fall with age" with scenarios {
  ending = """
    For a recommendation, give --planned and --emergency.

    Forecast for a period of 1000
    Parts in service: 4
    Policy          Breakdowns  Planned  Spares
    Run to failure         1.8      0.0       5

    """

  expect_ending(fleets.falling_risk, "--period 1000", ending)
}

test "records that can't measure wear get no forecast" with scenarios {
  ending = """
    For a recommendation, give --planned and --emergency.

    No forecast: these records can't measure how risk changes with age.

    """

  expect_ending(fleets.one_window, "--period 100", ending)
}

test "there's no forecast if no part is in service" with scenarios {
  ending = """
    For a recommendation, give --planned and --emergency.

    No forecast: no part is in service.

    """

  expect_ending(fleets.none_in_service, "--period 1000", ending)
}

test "with no fit, there's no word of a forecast" with scenarios {
  input = """
    status,age,last_ok
    removed,900,
    removed,2500,
    running,4000,

    """

  report = """
    3 records: 0 failed, 0 found dead, 1 still running, 2 removed

    No fit: no part has failed, so there's no lifetime to estimate.

    """

  with_tool(() => {
    expect run_command("--planned 1200 --emergency 7500 --period 1000", input: input)
      == CommandResult { stdout: report }
  })
}

test "the time between services has to be a number above 0, as the period does" with scenarios {
  with_tool(() => {
    command = "unfailed.csv --planned 1200 --emergency 7500"
    expect run_command("{command} --service-every 0").stderr.contains("above 0")
    for length in ["=0", "=-5", "=soon", "=nan", "=inf", "=1e999", "=", ""] {
      message = run_command("{command} --period{length}").stderr
      expect run_command("{command} --service-every{length}")
        == CommandResult { exit_code: 2, stderr: message.replace("--period", "--service-every") }
    }
  })
}

test "services need the costs" with scenarios {
  with_tool(() => {
    outcome = run_command("unfailed.csv --service-every 500" + each("", " --emergency 5"))
    expect outcome.exit_code == 2 and outcome.stdout == "" and outcome.stderr.contains("--planned")
  })
}

test "the age falls back to the last service, and the figures follow it" with scenarios {
  ending = """
    Recommendation: replace at age 3500.
    That costs 0.5299 per unit of age, against 1.043 for running to failure.
    It saves 49.2%, and 9.6% of parts will still fail first.

    """

  // With 175, the service at 3675 saves more, but not by 0.1 of a point.
  expect_ending(
    fleets.pumps,
    "--planned 1200 --emergency 7500 --service-every {each(500, 175)}",
    ending,
  )
}

test "an age that's on a service stays" with scenarios {
  ending = """
    Recommendation: replace at age 3620.
    That costs 0.5294 per unit of age, against 1.043 for running to failure.
    It saves 49.3%, and 10.5% of parts will still fail first.

    """

  expect_ending(fleets.pumps, "--planned 1200 --emergency 7500 --service-every 1810", ending)
}

test "the first service may be later than the best age, and than any part has reached"
    with scenarios {
  ending = """
    Recommendation: replace at age 10500.
    That costs 0.9562 per unit of age, against 1.043 for running to failure.
    It saves 8.3%, and 87.1% of parts will still fail first.
    Caution: no part has been seen working at that age.

    """

  expect_ending(fleets.pumps, "--planned 1200 --emergency 7500 --service-every 10500", ending)
}

test "the forecast is for the service's age" with scenarios {
  ending = """
    Recommendation: replace at age 4000.
    That costs 0.1779 per unit of age, against 0.3477 for running to failure.
    It saves 48.8%, and 13.6% of parts will still fail first.

    Forecast for a period of 3000
    Parts in service: 20
    Policy           Breakdowns  Planned  Spares   Cost
    Run to failure         10.2      0.0      14  25500
    Replace at 4000         1.6     19.4      23  11700
    Parts due now: 13

    """

  expect_ending(
    fleets.pumps,
    "--planned 400 --emergency 2500 --service-every 1000 --period 3000",
    ending,
  )
}

test "an age that's only an if falls on a service too" with scenarios {
  ending = """
    Recommendation: run to failure.
    The model's risk doesn't rise with age, so a new part is no safer.
    Running to failure costs 0.5844 per unit of age.
    Caution: wear isn't ruled out, so run this again as more records come in.
    If the Weibull fit is right, replacing at age 4000 would save 47.1%.
    If risk is constant, doing so would cost 43.7% more.

    """

  expect_ending(fleets.hinting, "--planned 1200 --emergency 7500 --service-every 1000", ending)
}

test "the third service at 1.2 is at 3.6" with scenarios {
  // The example's ages, in thousands.
  var input = "status,age,last_ok\n"
  for row in fleets.pumps.utf8_lossy().lines()[1..] {
    [_, status, age, last_ok] = row.split(',').list() else panic("it has four cells")
    input.add("{status},{age}e-3,{last_ok}" + if last_ok.is_empty() { "\n" } else { "e-3\n" })
  }

  ending = """
    Recommendation: replace at age 3.6.
    That costs 529.4 per unit of age, against 1043 for running to failure.
    It saves 49.2%, and 10.3% of parts will still fail first.

    """

  expect_ending(input, "--planned 1200 --emergency 7500 --service-every 1.2", ending)
}

test "the forecast has no schedule if no service saves" with scenarios {
  with_tool(() => {
    write_file("pumps.csv", fleets.pumps)
    command = "pumps.csv --planned 5000 --emergency 7500 --period 3000"
    expect run_command(command).stdout.contains("Replace at 8990")
    expect run_command("{command} --service-every 4500").stdout.contains("Replace at 9000")
    text = run_command("{command} --service-every 18000").stdout
    expect text.contains("Recommendation: run to failure.") and text.contains("Parts in service")
    expect not text.lower_ascii().contains("replac")
  })
}

test "the limit on the period goes by the service's age" with scenarios {
  with_tool(() => {
    write_file("pumps.csv", fleets.pumps)
    command = "pumps.csv --planned 1200 --emergency 7500 --service-every 2000"
    expect run_command("{command} --period 80000").stdout.contains("Replace at 4000")
    expect run_command("{command} --period 80001").stdout.ends_with("try a shorter period.\n")
  })
}

test "a model that the oldest parts contradict is poor, though most parts are young"
    with scenarios {
  ending = """
    Recommendation: run to failure.
    The model's risk doesn't rise with age, so a new part is no safer.
    Running to failure costs 0.5708 per unit of age.
    Caution: this rests on a model that fits the records poorly.

    Forecast for a period of 700
    Parts in service: 1,000
    Policy          Breakdowns  Planned  Spares     Cost
    Run to failure       103.6      0.0     121  1040000
    Caution: this rests on a model that fits the records poorly.

    """

  expect_ending(fleets.mostly_young(), "--planned 1000 --emergency 10000 --period 700", ending)
}

test "a hint of wear ends the forecast with the Weibull fit's figures" with scenarios {
  ending = """
    For a recommendation, give --planned and --emergency.

    Forecast for a period of 500
    Parts in service: 47
    Policy          Breakdowns  Planned  Spares
    Run to failure         2.9      0.0       6
    If the Weibull fit is right, Breakdowns would be 24.2 and Spares 30.

    """

  expect_ending(fleets.young_and_hinting, "--period 500", ending)
}

test "a hint of wear is a caution if the period is too long for the Weibull fit" with scenarios {
  ending = """
    For a recommendation, give --planned and --emergency.

    Forecast for a period of 19500
    Parts in service: 47
    Policy          Breakdowns  Planned  Spares
    Run to failure       111.5      0.0     129
    Caution: wear isn't ruled out, so Spares may be too low.

    """

  expect_ending(fleets.young_and_hinting, "--period 19500", ending)
}

test "the next service is used if the last one is too early to save" with scenarios {
  ending = """
    Recommendation: replace at age 900.
    That costs 0.6171 per unit of age, against 1 for running to failure.
    It saves 38.3%, and 10.4% of parts will still fail first.

    """

  expect_ending(fleets.five_failures, "--planned 500 --emergency 1000 --service-every 450", ending)
}

test "ditto marks that hide a record refuse the file" with scenarios {
  input = "status,age,note\nfailed,100,seal\nfailed,200,\"\nfailed,300,\"\nrunning,400,\n"
  with_tool(() => {
    expect run_command("", input: input) == CommandResult {
      exit_code: 1,
      stderr: "lifetime: line 3: a quoted cell seems to hide a record\n",
    }
  })
}

test "the report says so if the services are why no age is named" with scenarios {
  ending = """
    Recommendation: run to failure.
    A schedule would save, but not at these services.
    Running to failure costs 1 per unit of age.

    """

  expect_ending(fleets.five_failures, "--planned 500 --emergency 1000 --service-every 1200", ending)
}

test "the report says so if the services are why there's no if" with scenarios {
  ending = """
    Recommendation: run to failure.
    The model's risk doesn't rise with age, so a new part is no safer.
    Running to failure costs 0.5844 per unit of age.
    Caution: wear isn't ruled out, so run this again as more records come in.
    If the Weibull fit is right, a schedule would save, but not at these services.

    """

  expect_ending(fleets.hinting, "--planned 3000 --emergency 7500 --service-every 20000", ending)
}
