// Routine services, which fall at every multiple of some length of a part's age.
//
// Decimals count as they're written, but as floats 3 * 1.2 is less than 3.6. So this counts in
// whole numbers of the last decimal place, which may have hundreds of digits.
import big { Integer }

pub type Interval = F64 where 0.0 < it <= F64.max_value(), "has to be a number above 0"

// Returns the age of the last service at or before this age, or of the first if there's none.
pub fn age_for(age: F64, interval: Interval) -> F64 {
  (age_digits, age_place) = age.decimal_digits() else panic("the age is finite")
  (step_digits, step_place) = interval.decimal_digits() else panic("the interval is finite")
  place = min(age_place, step_place)
  service = whole_age_for(
    with_zeros(age_digits, age_place - place),
    with_zeros(step_digits, step_place - place),
  )

  "{service}e{place}".to_float() else panic("it's at most the age or the interval")
}

fn with_zeros(digits: Int, zero_count: Size) -> Integer {
  Integer.from_int(10).pow(zero_count).mul_int(digits)
}

fn whole_age_for(age: Integer, interval: Integer) -> Integer {
  // It's a service, the next one is past the age, and only the first may be past it too.
  claim if interval.value() > 0 {
    result.value() > 0
      and result.value() % interval.value() == 0
      and result.value() + interval.value() > age.value()
      and (result.value() <= age.value() or result.value() == interval.value())
  }

  passed = age.div_rem_floor(interval) else panic("the interval is above 0")
  if passed.quotient.sign() > 0 { passed.quotient.mul(interval) } else { interval }
}
