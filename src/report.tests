import ./pricing { Costs }
import ./records { Record }
import ./replacement
import ./samples { Small, failed, found_dead, removed, running, small_records, usual_costs }

const equal_costs = Costs { planned: 5.0, emergency: 5.0 }

pub fn report_on(records: [Record], costs: Costs? = usual_costs) -> Text {
  render(analysis.analyze(records, costs))
}

test "without failures the report has the counts and no fit" {
  expect report_on(running([100.0, 250.0])) == """
    2 records: 0 failed, 0 found dead, 2 still running

    No fit: no part has failed, so there's no lifetime to estimate.

    """
}

expect report_on(found_dead([(0.0, 5.0)])).ends_with("ever seen working at an age above 0.\n")

test "both fits are shown, and then the choice" {
  fits = fitting.fit(samples.remissions())
  expect fit_table(fits) == """
    Model          Shape  Scale  Median life  Mean life  Log-likelihood
    Constant risk      1  39.89        27.65      39.89          -42.17
    Weibull        1.354  33.77        25.76      30.95          -41.66

    """

  expect model_choice(fits) == """
    The records don't show that risk changes with age, so constant risk is used.
    The evidence for a change is 1.03, and over 3.84 is taken as real.

    """
}

test "the choice says which way the risk goes, or why that's unknown" {
  expect model_choice(fitting.fit(samples.bearings())).starts_with("Risk rises with age")
  expect report_on(failed([1.0, 2.0, 30.0, 900.0, 50_000.0])).contains("Risk falls with age")
  expect report_on(failed([5.0])).contains("No Weibull fit: no part was seen")
  expect report_on(found_dead([(0.0, 5.0)]) + running([9.0])).contains("No Weibull fit: older")
}

test "a figure that rounds to zero has no minus sign" {
  // When the best shape is 1, rounding can leave the Weibull fit a hair less likely.
  constant = Fit { ..fitting.fit(samples.bearings()).constant, log_likelihood: -0.001 }
  fits = Fits { constant, weibull: :fitted(Fit { ..constant, log_likelihood: -0.001 - 1e-15 }) }
  expect model_choice(fits).contains("The evidence for a change is 0.00,")
  expect not fit_table(fits).contains("-0.00")
}

test "parts aren't said to fail at one age when some outlasted the rest" {
  // At the fleet's one inspection, twelve were dead and the rest were working.
  records = found_dead(List.filled(12, (0.0, 5000.0))) + running(List.filled(28, 5000.0))
  text = report_on(records)
  expect text.contains("No Weibull fit") and not text.contains("one and the same age")
}

test "the report says that no part outlived a failure just when none did" (smalls: List<Small>) {
  records = small_records(smalls) + found_dead([(1.0, 8.0)])
  fleet = Fleet.of(records)
  is_outlived = fleet.ages_failed_by().any(dead => fleet.ages_reached().any(age => age > dead))
  words = "No Weibull fit: no part was seen working beyond an age by which another had failed.\n"
  expect report_on(records).contains(words) == not is_outlived
}

test "any records give a report with no NaN or infinity in it" (
  records: List<Record>,
  costs: Costs,
) {
  text = report_on(records, costs).lower_ascii()
  expect not text.contains("nan") and not text.contains("inf")
}

test "the fits are set beside the observed survival" {
  // The mean life is 60 / 2, so constant risk leaves e^(-age / 30).
  expect report_on(failed([20.0, 20.0]) + running([5.0, 15.0])).contains("""
    Share of parts surviving
    Age  Observed  Constant risk
     20      0.0%          51.3%

    Fit check: too few failures to judge, which takes 15.
    The widest gap is at age 20: 0.0% observed, 51.3% fitted.

    """)
}

expect report_on(failed([20.0]) + running([30.0])).contains("just before age 20: 100.0% observed")

test "a long curve is thinned to ten rows, which end with its last" {
  curve = List.filled_by(25, i => Point { age: F64(i + 1), survival: 0.5 })
  expect table_points(curve).map(point => point.age)
    == [3.0, 5.0, 8.0, 10.0, 13.0, 15.0, 18.0, 20.0, 23.0, 25.0]
}

test "the fit check gives its verdict" {
  expect report_on(failed(samples.bearings().ages_reached())).contains("Fit check: passed.")
  expect report_on(failed(List.filled(15, 5.0))).contains("Fit check: POOR.")
}

test "each kind of advice is worded" {
  bearings = failed(samples.bearings().ages_reached())
  expect report_on(bearings, none).ends_with("give --planned and --emergency.\n")
  expect report_on(bearings).contains("Recommendation: replace at age 41.1.\n")
  expect not report_on(bearings).contains("Caution")
  expect report_on(bearings, Costs { planned: 6.0, emergency: 5.0 })
    .contains("run to failure.\nA planned replacement costs no less than a breakdown.\n")

  expect report_on(bearings, Costs { planned: 4.9, emergency: 5.0 })
    .contains("run to failure.\nNo schedule would save enough to matter.\n")

  expect report_on(bearings, Costs { planned: 1e-300, emergency: 1e300 })
    .contains("No recommendation")
}

test "falling risk gets no schedule, however dear a breakdown is" {
  text =
    report_on(failed([1.0, 2.0, 30.0, 900.0, 50_000.0]), Costs { planned: 1.0, emergency: 1e9 })

  expect text.contains("run to failure.\nThe model's risk doesn't rise with age")
  expect not text.contains("Caution")
}

test "doubtful advice comes with a caution" {
  expect report_on(failed(List.filled(15, 5.0)), equal_costs)
    .contains("Caution: this rests on a model")
  expect report_on(failed([5.0, 5.0]), equal_costs).contains("Caution: wear isn't ruled out")
  expect report_on(failed([5.0, 20.0])).contains("Caution: wear isn't ruled out")

  young = failed([60.0, 70.0, 80.0, 90.0, 95.0]) + running(List.filled(500, 100.0))
  expect report_on(young).contains("Caution: no part has been seen working at that age.")

  // The age is still beyond every failure, but one running part has passed it.
  tried = report_on(young + running([250.0]))
  expect 100.0 < number_after(tried, "replace at age ") < 250.0 and not tried.contains("Caution")
}

// Returns the number that follows these words in a report.
fn number_after(text: Str, words: Str) -> F64 {
  (_, some(rest)) = text.cut_text(words) else panic("the report has these words")
  word = rest.words().first() else panic("something follows them")
  word.trim_chars(ascii_set(".,%")).to_float() else panic("that's a number")
}

test "the printed evidence decides the model, and that model decides the advice" {
  // As the second failure moves away, the evidence falls from 8 to below 1.
  var schedule_count = 0
  for second in 120..400 by 4 {
    text = report_on(failed([100.0, F64(second)]))
    is_real = number_after(text, "a change is ") > number_after(text, "and over ")
    expect text.contains("so the Weibull model is used") == is_real
    expect text.contains("so constant risk is used") != is_real
    expect text.contains("replace at age") == is_real
    if is_real { schedule_count += 1 }
  }

  expect 10 < schedule_count < 60
}

test "running to failure costs a breakdown for each mean life of the model in use" {
  // Risk falls, risk rises, and a change in risk isn't shown. The means are from the fits' table.
  for (records, model) in [
    (failed([1.0, 2.0, 30.0, 900.0, 50_000.0]), "Weibull"),
    (failed([90.0, 100.0, 110.0]) + running([95.0]), "Weibull"),
    (failed([20.0, 70.0]) + running([60.0]), "Constant risk"),
  ] {
    text = report_on(records, Costs { planned: 9.0, emergency: 5.0 })
    row = text.lines().first_where(line => line.starts_with(model)) else panic("it has a row")
    [_, _, _, mean, _] = row.trim_prefix(model).words().list() else panic("it has five figures")
    waiting = number_after(text, "Running to failure costs ")
    expect (waiting * (mean.to_float() else panic("that's a number"))).is_near(5.0, 0.005)
  }
}

test "the report opens with the counts, and has no fit or advice without a failure" (
  smalls: List<Small>,
) {
  lines = report_on(small_records(smalls)).lines().map(line => Text(line))
  failures = smalls.count(small => small is :failure(_))
  windows = smalls.count(small => small is :window(_, _))
  survivors = smalls.count(small => small is :survivor(_))
  expect lines[0].starts_with("{smalls.size} record")
  expect lines[0].ends_with(": {failures} failed, {windows} found dead, {survivors} still running")
  expect (lines[1..] == ["", "No fit: no part has failed, so there's no lifetime to estimate."])
    == (survivors == smalls.size)
}

expect report_on(running([1e-300]) + found_dead([(0.0, 1e300)]))
  .ends_with("No fit: these ages are too far apart to calculate with.\n")

test "a slight trend is worded the right way" {
  for (shape, words) in [(0.9, "Risk falls with age"), (1.1, "Risk rises with age")] {
    expect model_choice(fitting.fit(samples.simulated(1, 5000, shape, :closely))).starts_with(words)
  }
}

test "the age that's printed is the one that was priced, to its last digit" {
  // These parts fail within a few units of each other, so four digits would be too few.
  records = failed([123_455.0, 123_456.0, 123_457.0])
  :fitted(findings) = analysis.analyze(records, usual_costs).outcome else panic("they have a fit")
  :decided(decision) = findings.conclusion else panic("costs were given")
  :replace(schedule) = decision.advice else panic("they wear out")
  expect schedule.age == 123_440.0
  expect number_after(report_on(records), "replace at age ") == schedule.age
}

test "advice with two doubts has both cautions" {
  // The mean life is 5, and so is the cost of a breakdown.
  expect report_on(failed(List.filled(15, 5.0)), equal_costs).ends_with("""
    Recommendation: run to failure.
    The model's risk doesn't rise with age, so a new part is no safer.
    Running to failure costs 1 per unit of age.
    Caution: this rests on a model that fits the records poorly.
    Caution: wear isn't ruled out, so run this again as more records come in.

    """)
}

const cannot_tell = """


  No recommendation: these records can't measure how risk changes with age.
  Wear isn't ruled out, so a schedule might cost less than waiting.

  """

test "there's no advice just when no part outlived a failure and planned work is cheaper" (
  smalls: List<Small>,
) {
  records = small_records(smalls) + found_dead([(1.0, 8.0)])
  fleet = Fleet.of(records)
  is_outlived = fleet.ages_failed_by().any(dead => fleet.ages_reached().any(age => age > dead))
  for planned in [1.0, 4.999, 5.0, 9.0] {
    text = report_on(records, Costs { planned, emergency: 5.0 })
    has_advice = is_outlived or planned >= 5.0
    expect text.contains("Recommendation: ") == has_advice
    expect text.ends_with(cannot_tell) != has_advice
  }
}

test "if older parts were found dead no more often, the advice is to run to failure" {
  expect report_on(found_dead([(0.0, 5.0)]) + running([9.0]))
    .contains("Recommendation: run to failure.\nThe model's risk doesn't rise with age")
}

test "an age is named as an if only for a rising fit that's passed over, and with both figures" (
  smalls: List<Small>,
) {
  records = small_records(smalls) + failed([4.0, 9.0])
  fits = fitting.fit(Fleet.of(records))
  :fitted(weibull) = fits.weibull else panic("one part outlived another")
  for planned in [0.01, 1.0, 4.0, 5.0] {
    costs = Costs { planned, emergency: 5.0 }
    text = report_on(records, costs)
    if text.contains("constant risk is used")
        and replacement.advise(weibull.life, costs) is :replace(schedule) {
      [.., caution, upside, downside] = text.lines() else panic("a report has more lines")
      expect weibull.life.shape > 1.0 and text.contains("Recommendation: run to failure.")
      expect caution.starts_with("Caution: wear isn't ruled out")
      expect number_after(upside, "If the Weibull fit is right, replacing at age ") == schedule.age
      expect number_after(upside, "would save ")
        .is_near(100.0 - 100.0 * schedule.relative_cost, 0.05)

      // A mean replacement's cost over the mean time in service, against 5 for each mean life.
      surviving = (-schedule.age / fits.constant.life.mean()).exp()
      relative_cost = (planned * surviving + 5.0 * (1.0 - surviving)) / (1.0 - surviving) / 5.0
      expect number_after(downside, "If risk is constant, doing so would cost ")
        .is_near(100.0 * relative_cost - 100.0, 0.05)
    } else {
      expect not text.contains("If ")
    }
  }
}

test "the cost of a wrong bet may be over 100%" {
  records = failed([90.0]) + running(List.filled(30, 100.0))
  expect number_after(report_on(records), "doing so would cost ") > 100.0
}

test "removed parts are counted apart, and aren't failures" {
  expect report_on(removed(List.filled(1200, 900.0)) + running([4000.0])) == """
    1,201 records: 0 failed, 0 found dead, 1 still running, 1,200 removed

    No fit: no part has failed, so there's no lifetime to estimate.

    """
}

test "calling running parts removed changes only the first line" (parts: List<(Small, Bool)>) {
  records = small_records(parts.map(part => part.0))
  relabeled = List.filled_by(records.size, i => match records[i] {
    :running(age) if parts[i].1 => Record.removed(age)
    else => records[i]
  })

  expect report_on(relabeled).cut('\n').1 == report_on(records).cut('\n').1
}

test "the report says why no service is recommended" {
  records = failed([90.0, 100.0, 110.0])
  costs = Costs { planned: 3.0, emergency: 5.0 }
  interval = each(59.5, 200.0)
  reason = "A schedule would save, but not at these services."
  expect 59.5 < number_after(report_on(records, costs), "replace at age ") < 100.0
  expect render(analysis.analyze(records, costs, interval))
    .contains("Recommendation: run to failure.\n{reason}\nRunning to failure costs ")
}

test "the services are blamed just when they take away an age that would have been named" (
  smalls: List<Small>,
) {
  records = small_records(smalls) + failed([4.0, 9.0])
  costs = Costs { planned: 2.0, emergency: 5.0 }
  without = report_on(records, costs)
  for interval in [1.0, 6.0, 12.0, 1000.0] {
    text = render(analysis.analyze(records, costs, interval))
    for (naming, blaming) in [
      ("replace at age", "run to failure.\nA schedule would save, but not at these services.\n"),
      ("replacing at age", "fit is right, a schedule would save, but not at these services.\n"),
    ] {
      expect text.contains(blaming) == (without.contains(naming) and not text.contains(naming))
    }
  }
}

test "an earlier service may be an age that parts have reached, and need no caution" {
  young = failed([60.0, 70.0, 80.0, 90.0, 95.0]) + running(List.filled(500, 100.0))
  costs = Costs { planned: 1.0, emergency: 20.0 }
  text = render(analysis.analyze(young, costs, 100.0))
  expect report_on(young, costs).contains("Caution: no part has been seen working at that age.")
  expect text.contains("replace at age 100.\n") and not text.contains("Caution")
}
