// The ranges of floats that several modules need.

pub type Positive = F64 where 0.0 < it <= F64.max_value(), "has to be a number above 0"

// Whether this number is positive, and a float holds all of its digits.
pub fn is_in_range(number: F64) -> Bool { F64.smallest_normal() <= number <= F64.max_value() }
