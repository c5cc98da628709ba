// The reasons to doubt a piece of advice.
import ./fitting { Fits }
import ./misfit { Verdict }
import ./records { Fleet }
import ./replacement { Advice }

pub type Caution = poor_fit | age_not_reached | wear_not_ruled_out

pub fn for_advice(advice: Advice, fleet: Fleet, fits: Fits, verdict: Verdict) -> List<Caution> {
  // The advice has to be for the model in use.
  proved require if advice is :run_to_failure(:risk_not_rising) {
    not (fits.life_in_use().shape > 1.0)
  }

  claim are_due(result, advice, fleet, fits, verdict)

  var cautions = List<Caution>()
  if verdict is :poor { cautions.push(:poor_fit) }

  if advice is :replace(schedule) and fleet.ages_reached().all(age => age < schedule.age) {
    cautions.push(:age_not_reached)
  }

  // This goes further than a hint of wear. If no part outlived a failure, risk might rise as
  // steeply as you like, though there's no Weibull fit to work out an "if" from.
  may_wear = fits.hinted_life() is not none or fits.weibull is :no_failure_outlived
  if advice is :run_to_failure(:risk_not_rising) and may_wear { cautions.push(:wear_not_ruled_out) }

  cautions
}

// For claims: each caution is given just when it's called for.
pub spec fn are_due(
  cautions: [Caution],
  advice: Advice,
  fleet: Fleet,
  fits: Fits,
  verdict: Verdict,
) -> Bool {
  is_beyond_records = advice is :replace(schedule)
    and every record in fleet.records() { record.age_reached() < schedule.age }

  may_wear = fits.weibull is :no_failure_outlived
    or (fits.weibull is :fitted(weibull) and weibull.life.shape > 1.0)

  cautions.has(:poor_fit) == (verdict == :poor)
    and cautions.has(:age_not_reached) == is_beyond_records
    and cautions.has(:wear_not_ruled_out)
      == (may_wear and advice is :run_to_failure(:risk_not_rising))
}
