// Words the forecast, as a section that follows the report.
import unicode
import ./forecast { Budget, Forecast, IfWearing, NoForecast, Projection }
import ./report

// It starts with the blank line that sets it apart from the report.
pub fn render(next: Forecast) -> Text {
  match next {
    :given(shown) => "\n" + forecast_text(shown)
    :refused(reason) => "\nNo forecast: {obstacle(reason)}.\n"
  }
}

table obstacle(reason: NoForecast) -> Str {
  :none_in_service => "no part is in service"
  :cannot_tell     => "these records can't measure how risk changes with age"
  :too_extreme     => "these records are too extreme to calculate with"
  :period_too_long => "try a shorter period"
}

fn forecast_text(shown: Projection) -> Text {
  var text = "Forecast for a period of {shown.period}\n"
  text.add("Parts in service: {shown.in_service.with_commas()}\n")
  text.add(forecast_table(shown))
  if shown.planned_policy is some(policy) {
    text.add("Parts due now: {policy.due_now.with_commas()}\n")
    if policy.budget.cost is some(cost)
        and shown.run_to_failure.cost is some(waiting)
        and cost > waiting {
      text.add("The schedule costs more in this period, but less in the long run.\n")
    }
  }

  if shown.is_poor_fit { text.add("Caution: {report.doubt(:poor_fit)}.\n") }
  if shown.if_wearing is some(wearing) { text.add(wear_line(wearing)) }
  text
}

fn wear_line(wearing: IfWearing) -> Text {
  match wearing {
    :needs(demand) => {
      needs = "Breakdowns would be {tenths(demand.breakdowns)} and Spares {demand.spares}"
      "If the Weibull fit is right, {needs}.\n"
    }
    :beyond_limits => "Caution: wear isn't ruled out, so Spares may be too low.\n"
  }
}

fn tenths(count: F64) -> Text { count.round_to(1).to_fixed(1) }

fn forecast_table(shown: Projection) -> Text {
  var header: List<Text> = ["Policy", "Breakdowns", "Planned", "Spares"]
  if shown.run_to_failure.cost is not none { header.push("Cost") }

  var rows: List<List<Text>> = [header, policy_row("Run to failure", shown.run_to_failure)]
  if shown.planned_policy is some(policy) {
    rows.push(policy_row("Replace at {policy.age}", policy.budget))
  }

  unicode.format_table(rows, [:left, :right, :right, :right, :right])
}

fn policy_row(policy: Str, budget: Budget) -> List<Text> {
  demand = budget.demand
  var row: List<Text> = [
    policy,
    tenths(demand.breakdowns),
    tenths(demand.planned),
    "{demand.spares}",
  ]

  if budget.cost is some(cost) { row.push("{cost}") }
  row
}
