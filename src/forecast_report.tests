import ./analysis { Analysis }
import ./demand { Demand }
import ./fitting
import ./forecast { Period, PlannedPolicy }
import ./pricing { Costs }
import ./records { Record }
import ./report { report_on }
import ./samples { Small, failed, running, small_records, usual_costs }

fn forecast_on(records: [Record], period: F64, costs: Costs?) -> Text {
  next = forecast.of(analysis.analyze(records, costs), costs, period) else return ""
  render(next)
}

test "the schedule is said to cost more only if its printed cost is higher" {
  (cost, is_higher) = each((13_100.0, false), (13_200.0, false), (13_300.0, true))
  demand = Demand { breakdowns: 1234.56, planned: 0.04, spares: 1300 }
  text = forecast_text(Projection {
    period: 0.5,
    in_service: 20_000,
    run_to_failure: Budget { demand, cost: 13_200.0 },
    planned_policy: PlannedPolicy { age: 41.1, due_now: 1500, budget: Budget { demand, cost } },
    is_poor_fit: true,
    if_wearing: none,
  })

  line: Str = if is_higher {
    "The schedule costs more in this period, but less in the long run.\n"
  } else {
    ""
  }

  expect text == """
    Forecast for a period of 0.5
    Parts in service: 20,000
    Policy           Breakdowns  Planned  Spares   Cost
    Run to failure       1234.6      0.0    1300  13200
    Replace at 41.1      1234.6      0.0    1300  {cost}
    Parts due now: 1,500
    {line}Caution: this rests on a model that fits the records poorly.

    """
}

test "a forecast from a poor fit has a caution before any line on wear, with or without costs" {
  records = failed(List.filled(15, 5.0) + List.filled(15, 50.0)) + running([20.0])
  costs = each(none, usual_costs)
  expect report_on(records).contains("Fit check: POOR.")
  expect forecast_on(records, 10.0, costs).ends_with("""

    Caution: this rests on a model that fits the records poorly.
    If the Weibull fit is right, Breakdowns would be 0.4 and Spares 1.

    """)

  expect forecast_on(records, 1e6, costs) == "\nNo forecast: try a shorter period.\n"
}

expect forecast_on(failed([99.0, 100.0, 101.0]) + running([50.0]), 10.0, none)
  == "\nNo forecast: these records are too extreme to calculate with.\n"

test "any records and period give a forecast with no NaN, infinity or negative figure" (
  records: List<Record>,
  period: Period,
  costs: Costs?,
) {
  text = forecast_on(records, period, costs).lower_ascii()
  expect not text.contains("nan") and not text.contains("inf") and not text.contains(" -")
}

// The same analysis, but with overwhelming evidence for its Weibull fit.
fn with_weibull_in_use(take analyzed: Analysis) -> Analysis {
  if edit analyzed.outcome is :fitted(findings) { findings.fits.constant.log_likelihood -= 100.0 }
  analyzed
}

test "a forecast that passes over a rising Weibull fit ends with what that fit would forecast" (
  smalls: List<Small>,
  has_costs: Bool,
) {
  records = small_records(smalls) + failed([4.0, 9.0]) + running([3.0])
  analyzed = analysis.analyze(records, none)
  :fitted(weibull) = fitting.fit(analyzed.fleet).weibull else panic("one part outlived another")
  is_passed_over =
    weibull.life.shape > 1.0 and report.render(analyzed).contains("constant risk is used")
  for period in [2.0, 20.1 * min(weibull.life.median(), 1e9)] {
    text = forecast_on(records, period, if has_costs { usual_costs } else { none })
    if not is_passed_over or text.contains("No forecast") {
      expect not text.contains("Weibull") and not text.contains("wear")
    } else if forecast.of(with_weibull_in_use(analyzed), none, period) is some(:given(worn)) {
      [_, breakdowns, _, spares] = policy_row("", worn.run_to_failure) else panic("it has no cost")
      expect text.ends_with(
        "\nIf the Weibull fit is right, Breakdowns would be {breakdowns} and Spares {spares}.\n"
      )
    } else {
      expect text.ends_with("\nCaution: wear isn't ruled out, so Spares may be too low.\n")
    }
  }
}
