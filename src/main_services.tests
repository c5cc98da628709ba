// Runs the whole command with --service-every.
import server/scenarios { run_command, write_file }
import ./fleets
import ./main { expect_ending, with_tool }

test "the age falls back to the last service, and the figures follow it" with scenarios {
  ending = """
    Recommendation: replace at age 3500.
    That costs 0.5299 per unit of age, against 1.043 for running to failure.
    It saves 49.2%, and 9.6% of parts will still fail first.

    """

  // With 175, the service at 3675 saves more, but not by 0.1 of a point.
  expect_ending(
    fleets.pumps,
    "--planned 1200 --emergency 7500 --service-every {each(500, 175)}",
    ending,
  )
}

test "an age that's on a service stays" with scenarios {
  ending = """
    Recommendation: replace at age 3620.
    That costs 0.5294 per unit of age, against 1.043 for running to failure.
    It saves 49.3%, and 10.5% of parts will still fail first.

    """

  expect_ending(fleets.pumps, "--planned 1200 --emergency 7500 --service-every 1810", ending)
}

test "the next service is used if the last one is too early to save" with scenarios {
  ending = """
    Recommendation: replace at age 900.
    That costs 0.6171 per unit of age, against 1 for running to failure.
    It saves 38.3%, and 10.4% of parts will still fail first.

    """

  expect_ending(fleets.five_failures, "--planned 500 --emergency 1000 --service-every 450", ending)
}

test "the first service may be later than the best age, and than any part has reached"
    with scenarios {
  ending = """
    Recommendation: replace at age 10500.
    That costs 0.9562 per unit of age, against 1.043 for running to failure.
    It saves 8.3%, and 87.1% of parts will still fail first.
    Caution: no part has been seen working at that age.

    """

  expect_ending(fleets.pumps, "--planned 1200 --emergency 7500 --service-every 10500", ending)
}

test "the third service at 1.2 is at 3.6" with scenarios {
  // The example's ages, in thousands.
  var input = "status,age,last_ok\n"
  for row in fleets.pumps.utf8_lossy().lines()[1..] {
    [_, status, age, last_ok] = row.split(',').list() else panic("it has four cells")
    input.add("{status},{age}e-3,{last_ok}" + if last_ok.is_empty() { "\n" } else { "e-3\n" })
  }

  ending = """
    Recommendation: replace at age 3.6.
    That costs 529.4 per unit of age, against 1043 for running to failure.
    It saves 49.2%, and 10.3% of parts will still fail first.

    """

  expect_ending(input, "--planned 1200 --emergency 7500 --service-every 1.2", ending)
}

test "an age that's only an if falls on a service too" with scenarios {
  ending = """
    Recommendation: run to failure.
    The model's risk doesn't rise with age, so a new part is no safer.
    Running to failure costs 0.5844 per unit of age.
    Caution: wear isn't ruled out, so run this again as more records come in.
    If the Weibull fit is right, replacing at age 4000 would save 47.1%.
    If risk is constant, doing so would cost 43.7% more.

    """

  expect_ending(fleets.hinting, "--planned 1200 --emergency 7500 --service-every 1000", ending)
}

test "the report says so if the services are why no age is named" with scenarios {
  ending = """
    Recommendation: run to failure.
    A schedule would save, but not at these services.
    Running to failure costs 1 per unit of age.

    """

  expect_ending(fleets.five_failures, "--planned 500 --emergency 1000 --service-every 1200", ending)
}

test "the report says so if the services are why there's no if" with scenarios {
  ending = """
    Recommendation: run to failure.
    The model's risk doesn't rise with age, so a new part is no safer.
    Running to failure costs 0.5844 per unit of age.
    Caution: wear isn't ruled out, so run this again as more records come in.
    If the Weibull fit is right, a schedule would save, but not at these services.

    """

  expect_ending(fleets.hinting, "--planned 3000 --emergency 7500 --service-every 20000", ending)
}

test "the services aren't blamed if no schedule would save enough" with scenarios {
  ending = """
    Recommendation: run to failure.
    No schedule would save enough to matter.
    Running to failure costs 1.97 per unit of age.

    Forecast for a period of 500
    Parts in service: 2
    Policy          Breakdowns  Planned  Spares  Cost
    Run to failure         0.9      0.0       2  1850

    """

  expect_ending(
    fleets.wearing,
    "--planned 1950 --emergency 2000 --service-every 250 --period 500",
    ending,
  )
}

test "the forecast is for the service's age" with scenarios {
  ending = """
    Recommendation: replace at age 4000.
    That costs 0.1779 per unit of age, against 0.3477 for running to failure.
    It saves 48.8%, and 13.6% of parts will still fail first.

    Forecast for a period of 3000
    Parts in service: 20
    Policy           Breakdowns  Planned  Spares   Cost
    Run to failure         10.2      0.0      14  25500
    Replace at 4000         1.6     19.4      23  11700
    Parts due now: 13

    """

  expect_ending(
    fleets.pumps,
    "--planned 400 --emergency 2500 --service-every 1000 --period 3000",
    ending,
  )
}

test "the forecast has no schedule if no service saves" with scenarios {
  with_tool(() => {
    write_file("pumps.csv", fleets.pumps)
    command = "pumps.csv --planned 5000 --emergency 7500 --period 3000"
    expect run_command(command).stdout.contains("Replace at 8990")
    expect run_command("{command} --service-every 4500").stdout.contains("Replace at 9000")
    text = run_command("{command} --service-every 18000").stdout
    expect text.contains("Recommendation: run to failure.") and text.contains("Parts in service")
    expect not text.lower_ascii().contains("replac")
  })
}

test "the limit on the period goes by the service's age" with scenarios {
  with_tool(() => {
    write_file("pumps.csv", fleets.pumps)
    command = "pumps.csv --planned 1200 --emergency 7500 --service-every 2000"
    expect run_command("{command} --period 80000").stdout.contains("Replace at 4000")
    expect run_command("{command} --period 80001").stdout.ends_with("try a shorter period.\n")
  })
}
