// Runs the whole command with costs, to test its advice.
import server/scenarios { run_command }
import ./fleets
import ./main { expect_ending, with_tool }

test "each cost reaches the advice as itself" with scenarios {
  input = "status,age\nfailed,90\nfailed,100\nfailed,110\n"
  with_tool(() => {
    expect run_command("--planned 1 --emergency 9", input: input).stdout.contains("replace at age")
    expect run_command("--planned 9 --emergency 1", input: input).stdout.contains("costs no less")
  })
}

test "parts that wear are run to failure if planned work costs as much" with scenarios {
  ending = """
    Recommendation: run to failure.
    A planned replacement costs no less than a breakdown.
    Running to failure costs 1.97 per unit of age.

    """

  expect_ending(fleets.wearing, "--planned 2000 --emergency 2000", ending)
}

test "sudden wear-out gets no advice, though the fit is poor" with scenarios {
  ending = """
    No recommendation: these records can't measure how risk changes with age.
    Wear isn't ruled out, so a schedule might cost less than waiting.

    """

  expect_ending(fleets.sudden_wear_out, "--planned 1 --emergency 50", ending)
}

test "a failure that no part outlived gets advice only if planning is no cheaper" with scenarios {
  no_advice = """
    No recommendation: these records can't measure how risk changes with age.
    Wear isn't ruled out, so a schedule might cost less than waiting.

    """

  advice = """
    Recommendation: run to failure.
    The model's risk doesn't rise with age, so a new part is no safer.
    Running to failure costs 3.571 per unit of age.
    Caution: wear isn't ruled out, so run this again as more records come in.

    """

  (planned, ending) = each((7500, advice), (1200, no_advice))
  expect_ending(fleets.one_late_failure, "--planned {planned} --emergency 7500", ending)
}

test "a hint of wear adds what's at stake, if a schedule would save enough" with scenarios {
  advice = """
    Recommendation: run to failure.
    The model's risk doesn't rise with age, so a new part is no safer.
    Running to failure costs 0.5844 per unit of age.
    Caution: wear isn't ruled out, so run this again as more records come in.

    """

  stakes = """
    If the Weibull fit is right, replacing at age 3880 would save 47.2%.
    If risk is constant, doing so would cost 45.3% more.

    """

  expect_ending(fleets.hinting, "--planned 1200 --emergency 7500", advice + stakes)
  expect_ending(fleets.hinting, "--planned 7000 --emergency 7500", advice)
}

test "parts found dead can hint at wear too" with scenarios {
  ending = """
    Recommendation: run to failure.
    The model's risk doesn't rise with age, so a new part is no safer.
    Running to failure costs 0.5307 per unit of age.
    Caution: wear isn't ruled out, so run this again as more records come in.
    If the Weibull fit is right, replacing at age 2450 would save 34.1%.
    If risk is constant, doing so would cost 26.9% more.

    """

  expect_ending(fleets.hinting_when_inspected, "--planned 400 --emergency 5000", ending)
}
