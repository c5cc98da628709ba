// Words an analysis for a maintenance planner. Its tables are read off the fits and the curve.
import unicode
import ./analysis { Analysis, Conclusion, Decision, Findings }
import ./bands
import ./betting { Stakes }
import ./cautions { Caution }
import ./figures { estimate, percent }
import ./fitting { Fits, Model, NoFit }
import ./likelihood { Fit }
import ./observed { Point }
import ./records { Fleet }
import ./replacement { Reason }

const max_survival_rows = 10

pub fn render(analysis: Analysis) -> Text {
  var sections: List<Text> = [counts(analysis.fleet)]
  match analysis.outcome {
    :unfitted(reason) => sections.push(no_fit(reason))
    :fitted(findings) => sections += [
      fit_table(findings.fits),
      model_choice(findings.fits),
      survival_table(findings),
      fit_check(findings),
      recommendation(findings.conclusion),
    ]
  }

  sections.join("\n")
}

fn counts(fleet: Fleet) -> Text {
  total = fleet.size().with_noun("record", "records")
  failed = fleet.failed.size.with_commas()
  found_dead = fleet.found_dead.size.with_commas()
  running = fleet.running_count().with_commas()
  removed = fleet.removed_count()
  ending: Text = if removed > 0 { ", {removed.with_commas()} removed" } else { "" }
  "{total}: {failed} failed, {found_dead} found dead, {running} still running{ending}\n"
}

table no_fit(reason: NoFit) -> Str {
  :no_failures        => "No fit: no part has failed, so there's no lifetime to estimate.\n"
  :never_seen_working => "No fit: no part was ever seen working at an age above 0.\n"
  :out_of_range       => "No fit: these ages are too far apart to calculate with.\n"
}

table heading(model: Model) -> Str {
  :constant => "Constant risk"
  :weibull  => "Weibull"
}

fn fit_row(model: Model, fit: Fit) -> List<Text> {
  life = fit.life
  [
    heading(model),
    estimate(life.shape),
    estimate(life.scale()),
    estimate(life.median()),
    estimate(life.mean()),
    fit.log_likelihood.round_to(2).to_fixed(2),
  ]
}

fn fit_table(fits: Fits) -> Text {
  var rows: List<List<Text>> = [
    ["Model", "Shape", "Scale", "Median life", "Mean life", "Log-likelihood"],
    fit_row(:constant, fits.constant),
  ]

  if fits.weibull is :fitted(weibull) { rows.push(fit_row(:weibull, weibull)) }
  unicode.format_table(rows, [:left, :right, :right, :right, :right, :right])
}

fn model_choice(fits: Fits) -> Text {
  match fits.weibull {
    :no_failure_outlived =>
      no_weibull("no part was seen working beyond an age by which another had failed")
    :no_later_failures => no_weibull("older parts were found dead no more often than younger ones")
    :fitted(weibull) => {
      trend = if weibull.life.shape > 1.0 { "rises" } else { "falls" }
      choice = match fits.chosen_model() {
        :weibull => "Risk {trend} with age, so the Weibull model is used."
        :constant => "The records don't show that risk changes with age, so constant risk is used."
      }

      evidence = fits.evidence_for(weibull).round_to(2).to_fixed(2)
      needed = fitting.evidence_needed.to_fixed(2)
      "{choice}\nThe evidence for a change is {evidence}, and over {needed} is taken as real.\n"
    }
  }
}

fn no_weibull(reason: Str) -> Text {
  "No Weibull fit: {reason}.\nConstant risk is used instead.\n"
}

// Returns the share that's left after each age, thinned evenly to fit the table.
fn table_points(curve: [Point]) -> List<Point> {
  var points = curve.reversed()
  points.dedup_by(point => point.age)
  points.reverse()
  rows = min(points.size, max_survival_rows)
  List.filled_by(rows, row => points[((row + 1) * points.size).ceil_div(rows) - 1])
}

fn survival_table(findings: Findings) -> Text {
  var header: List<Text> = ["Age", "Observed", heading(:constant)]
  var lives = List.filled(1, findings.fits.constant.life)
  if findings.fits.weibull is :fitted(weibull) {
    header.push(heading(:weibull))
    lives.push(weibull.life)
  }

  var rows: List<List<Text>> = [header]
  for point in table_points(findings.curve) {
    fitted = lives.map(life => percent(life.survival(point.age)))
    rows.push(["{point.age}", percent(point.survival)] + fitted)
  }

  "Share of parts surviving\n" + unicode.format_table(rows, [:right, :right, :right, :right])
}

fn fit_check(findings: Findings) -> Text {
  verdict: Text = match findings.verdict {
    :consistent => "passed. The records differ from the model no more than luck would explain."
    :poor => "POOR. The records differ from the model more than luck would explain."
    :too_few_failures => "too few failures to judge, which takes {bands.failures_needed}."
  }

  gap = findings.widest_gap
  place = if gap.is_before_drop { "just before" } else { "at" }
  shares = "{percent(gap.observed)} observed, {percent(gap.fitted)} fitted"
  "Fit check: {verdict}\nThe widest gap is {place} age {gap.age}: {shares}.\n"
}

table explanation(reason: Reason) -> Str {
  :risk_not_rising     => "The model's risk doesn't rise with age, so a new part is no safer."
  :planned_not_cheaper => "A planned replacement costs no less than a breakdown."
  :saving_too_small    => "No schedule would save enough to matter."
  :no_service_saves    => "A schedule would save, but not at these services."
}

fn advice_lines(decision: Decision) -> List<Text> {
  waiting = estimate(decision.run_to_failure_rate)
  match decision.advice {
    :replace(schedule) => {
      rate = estimate(schedule.cost_rate)
      saving = percent(1.0 - schedule.relative_cost)
      [
        "Recommendation: replace at age {schedule.age}.",
        "That costs {rate} per unit of age, against {waiting} for running to failure.",
        "It saves {saving}, and {percent(schedule.failure_share)} of parts will still fail first.",
      ]
    }
    :run_to_failure(reason) => [
      "Recommendation: run to failure.",
      explanation(reason),
      "Running to failure costs {waiting} per unit of age.",
    ]
    :out_of_range => ["No recommendation: these ages or costs are too extreme to calculate with."]
  }
}

pub table doubt(caution: Caution) -> Str {
  :poor_fit           => "this rests on a model that fits the records poorly"
  :age_not_reached    => "no part has been seen working at that age"
  :wear_not_ruled_out => "wear isn't ruled out, so run this again as more records come in"
}

fn stakes_lines(stakes: Stakes) -> List<Text> {
  match stakes {
    :bet(bet) => {
      saving = percent(1.0 - bet.schedule.relative_cost)
      [
        "If the Weibull fit is right, replacing at age {bet.schedule.age} would save {saving}.",
        "If risk is constant, doing so would cost {percent(bet.extra_cost)} more.",
      ]
    }
    :no_service_saves => [
      "If the Weibull fit is right, a schedule would save, but not at these services.",
    ]
  }
}

fn recommendation(conclusion: Conclusion) -> Text {
  lines: List<Text> = match conclusion {
    :no_costs => ["For a recommendation, give --planned and --emergency."]
    :cannot_tell => [
      "No recommendation: these records can't measure how risk changes with age.",
      "Wear isn't ruled out, so a schedule might cost less than waiting.",
    ]
    :decided(decision) => advice_lines(decision)
      + decision.cautions.map(caution => "Caution: {doubt(caution)}.")
      + (decision.stakes.map(stakes_lines) else [])
  }

  lines.join("\n") + "\n"
}
