// Fits the lifetime models by maximum likelihood, or says why there's no fit.
import ./likelihood { Fit, Sample }
import ./records { Fleet }
import ./roots
import ./weibull { Life }

// Luck alone takes the likelihood-ratio statistic above this one time in 20. It's the 95th
// percentile of chi-squared with one degree of freedom.
pub const evidence_needed = 3.841458820694124

// Below e^-14, survival is level over any ages that a float can hold, to within 0.2%. Above e^100,
// it would drop from 1 to 0 between two neighboring floats.
const min_log_shape = -14.0
const max_log_shape = 100.0

// Below this, the terms that a fit balances have rounded to 0, so any answer would be arbitrary.
const min_log_hazard = -700.0

pub type NoFit = no_failures | never_seen_working | out_of_range

pub type WeibullFit =
  | fitted(Fit)
  | no_failure_outlived  // No part worked beyond a failure's age, so no shape is too steep.
  | no_later_failures    // Older parts were found dead no more often, so no shape is too flat.

pub type Model = constant | weibull

pub data Fits { constant: Fit, weibull: WeibullFit }

// For claims: some part was working at an age above one by which another had failed.
pub spec fn has_outlived_a_failure(fleet: Fleet) -> Bool {
  any failure in fleet.records() {
    failure.age_failed_by() is some(age)
      and any other in fleet.records() { other.age_reached() > age }
  }
}

pub fn fit(fleet: Fleet) -> Fits {
  claim (fails NoFit.no_failures) == (fleet.failure_count() == 0)
  claim if succeeds { result.constant.life.shape == 1.0 }

  // Both fits, and the search for the shape, use every record once.
  claim before Sample.fit_with_shape(sample, _) { sample.stands_for(fleet) }
  claim before Sample.slope(sample, _) { sample.stands_for(fleet) }

  claim if succeeds {
    any Sample.fit_with_shape returned found { identical(found, result.constant) }
  }

  claim if succeeds and result.weibull is :fitted(weibull) {
    any Sample.fit_with_shape returned found { identical(found, weibull) }
  }

  // The other reasons for having no fit are given just when the records call for them.
  claim (fails NoFit.never_seen_working)
    == (fleet.failure_count() > 0 and fleet.records().all(record => record.age_reached() == 0.0))

  claim if succeeds {
    (result.weibull is :no_failure_outlived) == not has_outlived_a_failure(fleet)
  }

  if fleet.failure_count() == 0 { fail NoFit.no_failures }
  oldest = fleet.ages_reached().max() else panic("a failure is a record")
  if oldest == 0.0 { fail NoFit.never_seen_working }

  sample = Sample.of(fleet, oldest)
  constant = sample.fit_with_shape(1.0)
  if constant.life.log_anchor_hazard < min_log_hazard { fail NoFit.out_of_range }

  is_outlived = fleet.ages_failed_by().any(age => age < oldest)
  Fits { constant, weibull: if is_outlived { fit_weibull(sample) } else { :no_failure_outlived } }
}

// Some part has to have outlived a failure, or the likelihood rises with the shape forever.
fn fit_weibull(sample: Sample) -> WeibullFit {
  claim result is not :no_failure_outlived

  if sample.slope(min_log_shape.exp()) <= 0.0 { return :no_later_failures }

  log_shape = roots.find_zero(min_log_shape, 0.0, max_log_shape, x => sample.slope(x.exp()))
    else panic("a steep enough shape can't explain a part that outlived a failure")

  :fitted(sample.fit_with_shape(log_shape.exp()))
}

// The likelihood-ratio statistic, which measures how much better than constant risk a fit is.
pub fn Fits.evidence_for(self, weibull: Fit) -> F64 {
  2.0 * (weibull.log_likelihood - @constant.log_likelihood)
}

// The rule for choosing a model, for claims. It spells out the statistic and the threshold, so that
// a slip in the code's own can't change the rule too.
pub spec fn Fits.shows_change(self) -> Bool {
  @weibull is :fitted(weibull)
    and 2.0 * (weibull.log_likelihood - @constant.log_likelihood) > 3.841458820694124
}

pub spec fn Fits.life_in_use(self) -> Life {
  if @shows_change() and @weibull is :fitted(weibull) { weibull.life } else { @constant.life }
}

// For claims: there's a Weibull fit whose risk rises, and it isn't the model in use.
pub spec fn Fits.hints_at_wear(self) -> Bool {
  not @shows_change() and @weibull is :fitted(weibull) and weibull.life.shape > 1.0
}

// Risk is taken to be constant unless the records show otherwise.
pub fn Fits.chosen_model(self) -> Model {
  claim (result == :weibull) == @shows_change()

  match @weibull {
    :fitted(weibull) if @evidence_for(weibull) > evidence_needed => :weibull
    else => :constant
  }
}

pub fn Fits.chosen_life(self) -> Life {
  claim identical(result, @life_in_use())

  match @weibull {
    :fitted(weibull) if @chosen_model() is :weibull => weibull.life
    else => @constant.life
  }
}

// Returns the Weibull fit's life, if its risk rises but it was passed over for lack of evidence.
pub fn Fits.hinted_life(self) -> Life? {
  claim (result is not none) == @hints_at_wear()
  claim if result is some(life) {
    @weibull is :fitted(weibull) and identical(life, weibull.life)
  }

  match @weibull {
    :fitted(weibull) if @chosen_model() is :constant and weibull.life.shape > 1.0 => weibull.life
    else => none
  }
}
