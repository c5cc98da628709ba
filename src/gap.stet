// Finds where a fitted life strays furthest from the observed curve.
import ./observed { Point }
import ./weibull { Life }

// The observed and fitted shares of parts that survive to an age.
pub data Gap {
  age: F64,
  observed: F64,
  fitted: F64,
  is_before_drop: Bool,  // The curve drops at this very age, and the gap is just before that.
}

pub fn widest(curve: [Point], life: Life) -> Gap {
  worst = curve.max_by(point => (point.survival - life.survival(point.age)).abs())
    else panic("a failure puts a point on the curve")

  Gap {
    age: worst.age,
    observed: worst.survival,
    fitted: life.survival(worst.age),
    is_before_drop: curve.any(point => point.age == worst.age and point.survival < worst.survival),
  }
}
