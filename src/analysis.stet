// Works out the fits, the observed curve, the fit check and the advice from the records.
import ./betting { Stakes }
import ./cautions { Caution }
import ./fitting { Fits, NoFit }
import ./gap { Gap }
import ./misfit { Verdict }
import ./observed { Point }
import ./pricing { Costs }
import ./records { Fleet, Record }
import ./replacement { Advice }
import ./services { Interval }

// A schedule's cost, its saving and the cost of waiting come from three formulas. This checks them
// against each other on every run, so a report can't show figures that disagree.
pub data Decision {
  advice: Advice,
  run_to_failure_rate: F64,
  cautions: List<Caution>,
  stakes: Stakes?,  // for a Weibull fit that isn't the model in use
} where advice is not :replace(schedule) or schedule.agrees_with(run_to_failure_rate)

pub type Conclusion =
  | decided(Decision)
  | no_costs
  | cannot_tell  // A schedule might pay, but the records can't measure how risk changes with age.

// The verdict, the gap and any decision are for the chosen fit.
pub data Findings {
  fits: Fits,
  curve: List<Point>,
  verdict: Verdict,
  widest_gap: Gap,
  conclusion: Conclusion,
}

pub type Outcome = fitted(Findings) | unfitted(NoFit)
pub data Analysis { fleet: Fleet, outcome: Outcome }

pub fn analyze(records: [Record], costs: Costs?, service_every: Interval? = none) -> Analysis {
  // Each record is counted once, and a running or removed part isn't a failure.
  claim is_permutation(result.fleet.records(), records)
  claim result.fleet.size() == records.size
  claim result.fleet.failure_count() == records.count(record => record.is_failure())

  // Without failures there's no fit, and that reason is never given otherwise.
  claim (result.outcome is :unfitted(:no_failures))
    == records.all(record => not record.is_failure())

  claim result.is_worked_out_from(costs, service_every)

  fleet = Fleet.of(records)
  fits = fitting.fit(fleet) catch reason { return Analysis { fleet, outcome: :unfitted(reason) } }
  curve = observed.curve(fleet)
  verdict = misfit.judge(fleet, fits.chosen_life())
  widest_gap = gap.widest(curve, fits.chosen_life())
  conclusion = conclude(fleet, fits, verdict, costs, service_every)
  Analysis { fleet, outcome: :fitted(Findings { fits, curve, verdict, widest_gap, conclusion }) }
}

fn conclude(
  fleet: Fleet,
  fits: Fits,
  verdict: Verdict,
  costs: Costs?,
  service_every: Interval?,
) -> Conclusion {
  proved require fits.constant.life.shape == 1.0
  proved require (fits.weibull is :no_failure_outlived) == not fitting.has_outlived_a_failure(fleet)

  // A fit comes with a decision exactly when costs are given, unless the records can't tell.
  spec is_planning_cheaper = costs is some(both) and both.planned < both.emergency
  claim (result is :no_costs) == (costs is none)
  claim (result is :cannot_tell) == (fits.weibull is :no_failure_outlived and is_planning_cheaper)

  // If no part outlived a failure, risk might rise as steeply as you like. So unless a planned
  // replacement is no cheaper, nobody is advised either way.
  claim if result is :decided(_) {
    fitting.has_outlived_a_failure(fleet) or not is_planning_cheaper
  }

  claim if result is :decided(decision) {
    decide(fleet, fits, verdict, costs, service_every) returned decision
  }

  given = costs else return :no_costs

  // Constant risk is only a stand-in here. If planned work is no cheaper, the risk doesn't matter.
  if fits.weibull is :no_failure_outlived and given.planned < given.emergency {
    return :cannot_tell
  }

  :decided(decide(fleet, fits, verdict, given, service_every))
}

fn decide(
  fleet: Fleet,
  fits: Fits,
  verdict: Verdict,
  costs: Costs,
  service_every: Interval?,
) -> Decision {
  proved require fits.constant.life.shape == 1.0

  // A schedule is recommended only if the Weibull model is the one in use, its risk rises with age,
  // and a planned replacement is the cheaper kind.
  claim if result.advice is :replace(_) {
    fits.shows_change()
      and fits.weibull is :fitted(weibull)
      and weibull.life.shape > 1.0
      and costs.planned < costs.emergency
  }

  // The cost that's shown for a schedule is never above the one that's shown for waiting. This
  // rests on the check in Decision, and keeps that check from being dropped.
  claim if result.advice is :replace(schedule) { schedule.cost_rate <= result.run_to_failure_rate }

  // Even an "if" names an age only from a fit whose risk rises, and the advice is still to wait.
  claim if result.stakes is not none {
    fits.hints_at_wear() and result.advice is :run_to_failure(_)
  }

  // The advice has just the cautions that it calls for.
  claim cautions.are_due(result.cautions, result.advice, fleet, fits, verdict)

  claim result.is_worked_out_from(fits, costs, service_every)

  life = fits.chosen_life()
  advice = replacement.advise(life, costs, service_every)
  stakes = if fits.hinted_life() is some(wearing) {
    betting.stakes(wearing, fits.constant.life, costs, service_every)
  } else {
    none
  }

  Decision {
    advice,
    run_to_failure_rate: pricing.run_to_failure_rate(life, costs),
    cautions: cautions.for_advice(advice, fleet, fits, verdict),
    stakes,
  }
}

// The rest is for the claims about what's passed where.

// Every finding comes from the whole fleet, and the fit check is for the model in use.
spec fn Analysis.is_worked_out_from(self, costs: Costs?, service_every: Interval?) -> Bool {
  match @outcome {
    :unfitted(reason) => fitting.fit(@fleet) failed reason
    :fitted(findings) => {
      Findings { fits, curve, verdict, widest_gap, conclusion } = findings
      fitting.fit(@fleet) returned fits
        and observed.curve(@fleet) returned curve
        and misfit.judge(@fleet, fits.life_in_use()) returned verdict
        and gap.widest(curve, fits.life_in_use()) returned widest_gap
        and conclude(@fleet, fits, verdict, costs, service_every) returned conclusion
    }
  }
}

// The advice and the cost of running to failure are for the model in use. If the records hint at
// wear, the stakes are those between the two fits.
spec fn Decision.is_worked_out_from(
  self,
  fits: Fits,
  costs: Costs,
  service_every: Interval?,
) -> Bool {
  Decision { advice, run_to_failure_rate, stakes, .. } = self
  replacement.advise(fits.life_in_use(), costs, service_every) returned advice
    and pricing.run_to_failure_rate(fits.life_in_use(), costs) returned run_to_failure_rate
    and if fits.hints_at_wear() and fits.weibull is :fitted(weibull) {
      betting.stakes(weibull.life, fits.constant.life, costs, service_every) returned stakes
    }
}
