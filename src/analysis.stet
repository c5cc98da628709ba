// Everything that the report says, worked out from the records.
import ./cautions { Caution }
import ./fitting { Fits, NoFit }
import ./misfit { Verdict }
import ./observed { Point }
import ./records { Fleet, Record }
import ./replacement { Advice, Costs, Stakes }
import ./services { Interval }

// A schedule's cost, its saving and the cost of waiting come from three formulas. This checks them
// against each other on every run, so a report can't show figures that disagree.
pub data Decision {
  advice: Advice,
  run_to_failure_rate: F64,
  cautions: List<Caution>,
  stakes: Stakes?,  // for a Weibull fit that isn't the model in use
} where advice is not :replace(schedule) or schedule.agrees_with(run_to_failure_rate)

pub type Conclusion =
  | decided(Decision)
  | no_costs
  | cannot_tell  // A schedule might pay, but the records can't measure how risk changes with age.

// The verdict and any decision are for the chosen fit.
pub data Findings { fits: Fits, curve: List<Point>, verdict: Verdict, conclusion: Conclusion }

pub type Outcome = fitted(Findings) | unfitted(NoFit)
pub data Analysis { fleet: Fleet, outcome: Outcome }

pub fn analyze(records: [Record], costs: Costs?, service_every: Interval? = none) -> Analysis {
  // Each record is counted once, and a running or removed part isn't a failure.
  claim is_permutation(result.fleet.records(), records)
  claim result.fleet.size() == records.size
  claim result.fleet.failure_count() == records.count(record => record.is_failure())

  // Without failures there's no fit, and that reason is never given otherwise.
  claim (result.outcome is :unfitted(:no_failures))
    == records.all(record => not record.is_failure())

  // The fits and the observed curve are the ones that were worked out from that whole fleet.
  claim if result.outcome is :fitted(findings) {
    any fitting.fit(fleet) returned fits {
      identical(fleet, result.fleet) and identical(fits, findings.fits)
    }
  }

  claim if result.outcome is :fitted(findings) {
    any observed.curve(fleet) returned curve {
      identical(fleet, result.fleet) and identical(curve, findings.curve)
    }
  }

  // A reason for having no fit is the one that the fitting gave.
  claim if result.outcome is :unfitted(reason) {
    any fitting.fit(fleet) failed cause { identical(fleet, result.fleet) and cause == reason }
  }

  // A fit comes with a decision exactly when costs are given, unless the records can't tell.
  claim if result.outcome is :fitted(findings) {
    (findings.conclusion is :no_costs) == (costs is none)
  }

  claim if result.outcome is :fitted(findings) and costs is some(given) {
    (findings.conclusion is :cannot_tell)
      == (findings.fits.weibull is :no_failure_outlived and given.planned < given.emergency)
  }

  // The fit check, the advice and the cost of running to failure are all for the model in use.
  claim if result.outcome is :fitted(findings) {
    any misfit.judge(fleet, life) returned verdict {
      identical(fleet, result.fleet)
        and identical(life, findings.fits.life_in_use())
        and verdict == findings.verdict
    }
  }

  claim if result.outcome is :fitted(findings) and findings.conclusion is :decided(decision) {
    any replacement.advise(life, given, interval) returned advice {
      identical(life, findings.fits.life_in_use())
        and costs == given
        and interval == service_every
        and identical(advice, decision.advice)
    }
  }

  claim if result.outcome is :fitted(findings) and findings.conclusion is :decided(decision) {
    any replacement.run_to_failure_rate(life, given) returned rate {
      identical(life, findings.fits.life_in_use())
        and costs == given
        and identical(rate, decision.run_to_failure_rate)
    }
  }

  // A schedule is recommended only if the Weibull model is the one in use, its risk rises with age,
  // and a planned replacement is the cheaper kind.
  claim if result.outcome is :fitted(findings) and findings.conclusion is :decided(decision) {
    if decision.advice is :replace(_) {
      findings.fits.shows_change()
        and findings.fits.weibull is :fitted(weibull)
        and weibull.life.shape > 1.0
        and costs is some(given)
        and given.planned < given.emergency
    }
  }

  // If no part outlived a failure, risk might rise as steeply as you like. So unless a planned
  // replacement is no cheaper, nobody is advised either way.
  claim if result.outcome is :fitted(findings) and findings.conclusion is :decided(decision) {
    if decision.advice is :replace(_) | :run_to_failure(_) {
      fitting.has_outlived_a_failure(result.fleet)
        or (costs is some(given) and given.planned >= given.emergency)
    }
  }

  // The cost that's shown for a schedule is never above the one that's shown for waiting. This
  // rests on the check in Decision, and keeps that check from being dropped.
  claim if result.outcome is :fitted(findings) and findings.conclusion is :decided(decision) {
    if decision.advice is :replace(schedule) { schedule.cost_rate <= decision.run_to_failure_rate }
  }

  // The advice has just the cautions that it calls for.
  claim if result.outcome is :fitted(findings) and findings.conclusion is :decided(decision) {
    cautions.are_due(
      decision.cautions, decision.advice, result.fleet, findings.fits, findings.verdict,
    )
  }

  // Nobody is told, without a caution, to keep parts longer than any has been seen to work.
  claim if result.outcome is :fitted(findings) and findings.conclusion is :decided(decision) {
    if decision.advice is :replace(schedule) {
      decision.cautions.has(:age_not_reached)
        == records.all(record => record.age_reached() < schedule.age)
    }
  }

  // If the records hint at wear, the stakes are those between the two fits.
  claim if result.outcome is :fitted(findings) and findings.conclusion is :decided(decision) {
    if findings.fits.weibull is :fitted(weibull) and findings.fits.hints_at_wear() {
      any replacement.stakes(wearing, constant, given, interval) returned stakes {
        identical(wearing, weibull.life)
          and identical(constant, findings.fits.constant.life)
          and costs == given
          and interval == service_every
          and identical(stakes, decision.stakes)
      }
    } else {
      decision.stakes is none
    }
  }

  // Even an "if" names an age only from a fit whose risk rises, and the advice is still to wait.
  claim if result.outcome is :fitted(findings) and findings.conclusion is :decided(decision) {
    if decision.stakes is not none {
      findings.fits.weibull is :fitted(weibull)
        and weibull.life.shape > 1.0
        and decision.advice is :run_to_failure(_)
    }
  }

  fleet = Fleet.of(records)
  fits = fitting.fit(fleet) catch reason { return Analysis { fleet, outcome: :unfitted(reason) } }
  curve = observed.curve(fleet)
  verdict = misfit.judge(fleet, fits.chosen_life())
  conclusion = if costs is some(given) {
    conclude(fleet, fits, verdict, given, service_every)
  } else {
    :no_costs
  }

  Analysis { fleet, outcome: :fitted(Findings { fits, curve, verdict, conclusion }) }
}

fn conclude(
  fleet: Fleet,
  fits: Fits,
  verdict: Verdict,
  costs: Costs,
  service_every: Interval?,
) -> Conclusion {
  // Constant risk is only a stand-in here. If planned work is no cheaper, the risk doesn't matter.
  if fits.weibull is :no_failure_outlived and costs.planned < costs.emergency {
    return :cannot_tell
  }

  life = fits.chosen_life()
  advice = replacement.advise(life, costs, service_every)
  stakes = if fits.hinted_life() is some(wearing) {
    replacement.stakes(wearing, fits.constant.life, costs, service_every)
  } else {
    none
  }

  :decided(Decision {
    advice,
    run_to_failure_rate: replacement.run_to_failure_rate(life, costs),
    cautions: cautions.for_advice(advice, fleet, fits, verdict),
    stakes,
  })
}
