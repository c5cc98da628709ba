// Routine services, which fall at every multiple of some length of a part's age.
//
// Decimals count as they're written, but as floats 3 * 1.2 is less than 3.6. So this counts in
// whole numbers of the last decimal place, which may have hundreds of digits.
import big { Integer }
import ./floats { Positive }

pub type Interval = Positive

// The ages of the last service at or before some age, and of the first at or after it.
pub data Neighbors {
  earlier: F64?,  // none before the first service
  later: F64?,    // none if it's too large for a float
}

pub fn around(age: F64, interval: Interval) -> Neighbors {
  (age_digits, age_place) = age.decimal_digits() else panic("the age is finite")
  (step_digits, step_place) = interval.decimal_digits() else panic("the interval is finite")
  place = min(age_place, step_place)
  (earlier, later) = multiples_around(
    with_zeros(age_digits, age_place - place),
    with_zeros(step_digits, step_place - place),
  )

  Neighbors {
    earlier: if earlier.is_zero() { none } else { "{earlier}e{place}".to_float() },
    later: "{later}e{place}".to_float(),
  }
}

fn with_zeros(digits: Int, zero_count: Size) -> Integer {
  Integer.from_int(10).pow(zero_count).mul_int(digits)
}

fn multiples_around(age: Integer, interval: Integer) -> (Integer, Integer) {
  // Each is the nearest multiple on its side of the age, and may be the age itself.
  claim if interval.value() > 0 {
    result.0.value() % interval.value() == 0
      and result.1.value() % interval.value() == 0
      and 0 <= age.value() - result.0.value() < interval.value()
      and 0 <= result.1.value() - age.value() < interval.value()
  }

  passed = age.div_rem_floor(interval) else panic("the interval is above 0")
  earlier = passed.quotient.mul(interval)
  (earlier, if passed.remainder.is_zero() { earlier } else { earlier.add(interval) })
}
