// Runs the whole command with --period.
import server/scenarios { CommandResult, run_command }
import ./fleets
import ./main { expect_ending, with_tool }

test "a schedule may cost more in a short period" with scenarios {
  ending = """
    Recommendation: replace at age 3620.
    That costs 0.3529 per unit of age, against 0.6954 for running to failure.
    It saves 49.3%, and 10.5% of parts will still fail first.

    Forecast for a period of 750
    Parts in service: 20
    Policy           Breakdowns  Planned  Spares   Cost
    Run to failure          2.6      0.0       5  13200
    Replace at 3620         0.3     15.9      17  14100
    Parts due now: 13
    The schedule costs more in this period, but less in the long run.

    """

  expect_ending(fleets.pumps, "--planned 800 --emergency 5000 --period 750", ending)
}

test "a long period has the replacements of replacements" with scenarios {
  ending = """
    Recommendation: replace at age 3620.
    That costs 1.059 per unit of age, against 2.086 for running to failure.
    It saves 49.3%, and 10.5% of parts will still fail first.

    Forecast for a period of 5200
    Parts in service: 20
    Policy           Breakdowns  Planned  Spares    Cost
    Run to failure         16.7      0.0      20  250000
    Replace at 3620         2.7     36.0      40  127000
    Parts due now: 13

    """

  expect_ending(fleets.pumps, "--planned 2400 --emergency 15000 --period 5200", ending)
}

test "a forecast needs no costs, and risk may fall with age" with scenarios {
  ending = """
    For a recommendation, give --planned and --emergency.

    Forecast for a period of 1000
    Parts in service: 4
    Policy          Breakdowns  Planned  Spares
    Run to failure         1.8      0.0       5

    """

  expect_ending(fleets.falling_risk, "--period 1000", ending)
}

test "constant risk is forecast if older parts were found dead no more often" with scenarios {
  ending = """
    Recommendation: run to failure.
    The model's risk doesn't rise with age, so a new part is no safer.
    Running to failure costs 0.3113 per unit of age.

    Forecast for a period of 1500
    Parts in service: 3
    Policy          Breakdowns  Planned  Spares  Cost
    Run to failure         1.4      0.0       4  1400

    """

  expect_ending(
    fleets.only_young_found_dead,
    "--planned 100 --emergency 1000 --period 1500",
    ending,
  )
}

test "a model that the oldest parts contradict is poor, though most parts are young"
    with scenarios {
  ending = """
    Recommendation: run to failure.
    The model's risk doesn't rise with age, so a new part is no safer.
    Running to failure costs 0.5708 per unit of age.
    Caution: this rests on a model that fits the records poorly.

    Forecast for a period of 700
    Parts in service: 1,000
    Policy          Breakdowns  Planned  Spares     Cost
    Run to failure       103.6      0.0     121  1040000
    Caution: this rests on a model that fits the records poorly.

    """

  expect_ending(fleets.mostly_young(), "--planned 1000 --emergency 10000 --period 700", ending)
}

test "an age that's only an if isn't forecast, and nor is a removed part" with scenarios {
  ending = """
    Recommendation: run to failure.
    The model's risk doesn't rise with age, so a new part is no safer.
    Running to failure costs 0.5844 per unit of age.
    Caution: wear isn't ruled out, so run this again as more records come in.
    If the Weibull fit is right, replacing at age 3880 would save 47.2%.
    If risk is constant, doing so would cost 45.3% more.

    Forecast for a period of 6000
    Parts in service: 3
    Policy          Breakdowns  Planned  Spares   Cost
    Run to failure         1.4      0.0       4  10500
    If the Weibull fit is right, Breakdowns would be 2.4 and Spares 4.

    """

  expect_ending(
    fleets.hinting_with_one_removed,
    "--planned 1200 --emergency 7500 --period 6000",
    ending,
  )
}

test "a hint of wear ends the forecast with the Weibull fit's figures" with scenarios {
  ending = """
    For a recommendation, give --planned and --emergency.

    Forecast for a period of 500
    Parts in service: 47
    Policy          Breakdowns  Planned  Spares
    Run to failure         2.9      0.0       6
    If the Weibull fit is right, Breakdowns would be 24.2 and Spares 30.

    """

  expect_ending(fleets.young_and_hinting, "--period 500", ending)
}

test "a hint of wear is a caution if the period is too long for the Weibull fit" with scenarios {
  ending = """
    For a recommendation, give --planned and --emergency.

    Forecast for a period of 19500
    Parts in service: 47
    Policy          Breakdowns  Planned  Spares
    Run to failure       111.5      0.0     129
    Caution: wear isn't ruled out, so Spares may be too low.

    """

  expect_ending(fleets.young_and_hinting, "--period 19500", ending)
}

test "with no fit, there's no word of a forecast" with scenarios {
  input = """
    status,age,last_ok
    removed,900,
    removed,2500,
    running,4000,

    """

  report = """
    3 records: 0 failed, 0 found dead, 1 still running, 2 removed

    No fit: no part has failed, so there's no lifetime to estimate.

    """

  with_tool(() => {
    expect run_command("--planned 1200 --emergency 7500 --period 1000", input: input)
      == CommandResult { stdout: report }
  })
}

test "there's no fit or forecast if no part was ever seen working" with scenarios {
  input = "status,age,last_ok\nfound_dead,500,0\nfound_dead,800,0\nrunning,0,\n"
  report = """
    3 records: 0 failed, 2 found dead, 1 still running

    No fit: no part was ever seen working at an age above 0.

    """

  with_tool(() => {
    expect run_command("--planned 100 --emergency 3000 --period 1000", input: input)
      == CommandResult { stdout: report }
  })
}

test "there's no forecast if no part is in service" with scenarios {
  ending = """
    For a recommendation, give --planned and --emergency.

    No forecast: no part is in service.

    """

  expect_ending(fleets.none_in_service, "--period 1000", ending)
}

test "records that can't measure wear get no forecast" with scenarios {
  ending = """
    For a recommendation, give --planned and --emergency.

    No forecast: these records can't measure how risk changes with age.

    """

  expect_ending(fleets.one_window, "--period 100", ending)
}

test "a shape above 50 gets advice, but no forecast" with scenarios {
  ending = """
    Recommendation: replace at age 937.
    That costs 0.2152 per unit of age, against 3.003 for running to failure.
    It saves 92.8%, and 0.1% of parts will still fail first.

    No forecast: these records are too extreme to calculate with.

    """

  expect_ending(fleets.from_a_spreadsheet, "--planned 200 --emergency 3000 --period 1000", ending)
}

test "a period of over 20 replacement ages gets no forecast" with scenarios {
  ending = """
    Recommendation: replace at age 3620.
    That costs 0.3529 per unit of age, against 0.6954 for running to failure.
    It saves 49.3%, and 10.5% of parts will still fail first.

    No forecast: try a shorter period.

    """

  expect_ending(fleets.pumps, "--planned 800 --emergency 5000 --period 72500", ending)
}
