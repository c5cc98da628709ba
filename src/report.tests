import ./records { Record }
import ./samples { failed, found_dead, running }

fn report_on(records: [Record]) -> Text { render(analysis.analyze(records)) }

test "without failures the report has the counts and no fit" {
  expect report_on(running([100.0, 250.0])) == """
    2 records: 0 failed, 0 found dead, 2 still running

    No fit: no part has failed, so there's no lifetime to estimate.

    """
}

expect report_on(found_dead([(0.0, 5.0)])).ends_with("ever seen working at an age above 0.\n")

test "both fits are shown, and then the choice" {
  fits = fitting.fit(samples.remissions())
  expect fit_table(fits) == """
    Model          Shape  Scale  Median life  Mean life  Log-likelihood
    Constant risk      1  39.89        27.65      39.89          -42.17
    Weibull        1.354  33.77        25.76      30.95          -41.66

    """

  expect model_choice(fits) == """
    The records don't show that risk changes with age, so constant risk is used.
    The evidence for a change is 1.03, and over 3.84 is taken as real.

    """
}

test "the choice says which way the risk goes, or why that's unknown" {
  expect model_choice(fitting.fit(samples.bearings())).starts_with("Risk rises with age")
  expect report_on(failed([1.0, 2.0, 30.0, 900.0, 50_000.0])).contains("Risk falls with age")
  expect report_on(failed([5.0])).contains("No Weibull fit: all the parts could")
  expect report_on(found_dead([(0.0, 5.0)]) + running([9.0])).contains("No Weibull fit: older")
}

test "any records give a report with no NaN or infinity in it" (records: List<Record>) {
  text = report_on(records).lower_ascii()
  expect not text.contains("nan") and not text.contains("inf")
}
