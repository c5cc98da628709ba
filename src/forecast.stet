// The next period's breakdowns, spares and cost, or the reason why there's no forecast.
import ./analysis { Analysis, Findings }
import ./demand { Demand }
import ./figures
import ./fitting { Fits }
import ./floats { Positive, is_in_range }
import ./pricing { Costs }
import ./records { Age, Fleet, Record }
import ./renewal
import ./weibull { Life }

const min_shape = 0.2
const max_shape = 50.0

// How many median lives, or replacement ages, may fit in the period.
const max_lives = 20.0

pub type Period = Positive

pub type NoForecast = none_in_service | cannot_tell | too_extreme | period_too_long

// What one policy brings. The cost is rounded as it's printed.
pub data Budget { demand: Demand, cost: F64? }

// What following the recommended schedule brings.
pub data PlannedPolicy { age: F64, due_now: Int, budget: Budget }

// What running to failure would bring under a rising Weibull fit that isn't the model in use.
pub type IfWearing = needs(Demand) | beyond_limits

pub data Projection {
  period: Period,
  in_service: Size,
  run_to_failure: Budget,
  planned_policy: PlannedPolicy?,
  is_poor_fit: Bool,
  if_wearing: IfWearing?,
}

pub type Forecast = given(Projection) | refused(NoForecast)

// Returns none if there's no fit. The costs have to be the ones that the analysis was given.
pub fn of(analysis: Analysis, costs: Costs?, period: Period) -> Forecast? {
  claim (result is none) == (analysis.outcome is :unfitted(_))

  // Otherwise it's what `work_out` gives for this fleet, these findings and this period.
  claim before work_out(fleet, findings, given_costs, given_period) {
    analysis.outcome is :fitted(found)
      and identical(found, findings)
      and identical(fleet, analysis.fleet)
      and given_costs == costs
      and given_period == period
  }

  claim if result is some(:given(shown)) {
    any work_out returned found { identical(found, shown) }
  }

  claim if result is some(:refused(reason)) {
    any work_out failed cause { cause == reason }
  }

  :fitted(findings) = analysis.outcome else return none
  :given(work_out(analysis.fleet, findings, costs, period) catch reason { return :refused(reason) })
}

// For claims: the age of the schedule that the report recommends, if it recommends one.
spec fn recommended_age(findings: Findings) -> F64? {
  if findings.conclusion is :decided(decision) and decision.advice is :replace(schedule) {
    schedule.age
  } else {
    none
  }
}

fn work_out(fleet: Fleet, findings: Findings, costs: Costs?, period: Period) -> Projection {
  // All figures are worked out for this period, and for just the parts that are running.
  claim before demand.of(_, _, length, ages) {
    length == period
      and identical(ages, fleet.records().filter_map(record => record.age_in_service()))
  }

  claim before budget_for(_, given) { given == costs }

  claim if succeeds {
    result.in_service == fleet.records().count(record => record is :running(_))
      and result.period == period
      and result.is_poor_fit == (findings.verdict == :poor)
      and any demand.of(life, replace_at, _, _) returned found {
        identical(life, findings.fits.life_in_use())
          and replace_at is none
          and identical(found, result.run_to_failure.demand)
      }
  }

  // A schedule is shown just if it was recommended, and its figures are for that very age.
  claim if succeeds {
    identical(result.planned_policy?.age, recommended_age(findings))
  }

  claim if succeeds and result.planned_policy is some(policy) {
    any demand.of(life, replace_at, _, _) returned found {
      identical(life, findings.fits.life_in_use())
        and identical(replace_at, recommended_age(findings))
        and identical(found, policy.budget.demand)
    }
  }

  claim if succeeds and result.planned_policy is some(policy) {
    policy.due_now == fleet.records().count(record => record is :running(age) and age >= policy.age)
  }

  // No forecast is silent about a rising fit that it passed over, and no other speaks of one.
  claim if succeeds {
    (result.if_wearing is not none) == findings.fits.hints_at_wear()
  }

  claim if succeeds and result.if_wearing is some(:needs(needed)) {
    findings.fits.weibull is :fitted(weibull)
      and weibull.life.shape <= 50.0
      and any demand.of(life, replace_at, _, _) returned found {
        identical(life, weibull.life) and replace_at is none and identical(found, needed)
      }
  }

  // The first two reasons are given just when they apply, in this order.
  claim (fails NoForecast.none_in_service)
    == fleet.records().all(record => record is not :running(_))

  claim (fails NoForecast.cannot_tell)
    == (findings.fits.weibull is :no_failure_outlived
      and fleet.records().any(record => record is :running(_)))

  claim if succeeds { 0.2 <= findings.fits.life_in_use().shape <= 50.0 }

  ages = fleet.ages_in_service()
  proof counts_agree(fleet.records(), recommended_age(findings) else 0.0)
  if ages.is_empty() { fail NoForecast.none_in_service }
  if findings.fits.weibull is :no_failure_outlived { fail NoForecast.cannot_tell }

  life = findings.fits.chosen_life()
  replace_at = match findings.conclusion {
    :decided(decision) if decision.advice is :replace(schedule) => schedule.age
    else => none
  }

  if not (min_shape <= life.shape <= max_shape) { fail NoForecast.too_extreme }
  if is_too_long(period, life, replace_at) { fail NoForecast.period_too_long }

  run_to_failure = budget_for(demand.of(life, none, period, ages), costs)
  planned_policy = if replace_at is some(age) {
    PlannedPolicy {
      age,
      due_now: ages.count(present => present >= age),
      budget: budget_for(demand.of(life, age, period, ages), costs),
    }
  } else {
    none
  }

  is_poor_fit = findings.verdict is :poor
  if_wearing = demand_if_wearing(findings.fits, period, ages)
  Projection {
    period,
    in_service: ages.size,
    run_to_failure,
    planned_policy,
    is_poor_fit,
    if_wearing,
  }
}

fn demand_if_wearing(fits: Fits, period: Period, ages: [Age]) -> IfWearing? {
  life = try fits.hinted_life()
  if life.shape > max_shape or is_too_long(period, life, none) { return :beyond_limits }
  :needs(demand.of(life, none, period, ages))
}

proof fn counts_agree(records: [Record], limit: F64) {
  spec ages = records.filter_map(record => record.age_in_service())
  claim ages.size == records.count(record => record is :running(_))
  claim ages.count(age => age >= limit)
    == records.count(record => record is :running(age) and age >= limit)

  if not records.is_empty() { counts_agree(records[..records.size - 1], limit) }
}

fn is_too_long(period: Period, life: Life, replace_at: F64?) -> Bool {
  period / life.median() > max_lives
    or (replace_at is some(age) and period / age > max_lives * (1.0 + renewal.rounding))
}

fn budget_for(demand: Demand, costs: Costs?) -> Budget {
  claim if succeeds {
    identical(result.demand, demand) and (result.cost is none) == (costs is none)
  }

  claim if fails { fails NoForecast.too_extreme }

  given = costs else return Budget { demand, cost: none }
  cost = demand.breakdowns * given.emergency + demand.planned * given.planned
  if not is_in_range(demand.breakdowns + demand.planned) or not is_in_range(cost) {
    fail NoForecast.too_extreme
  }

  rounded = figures.rounded(cost, 3, :half_up)
  if not rounded.is_finite() { fail NoForecast.too_extreme }
  Budget { demand, cost: rounded }
}
