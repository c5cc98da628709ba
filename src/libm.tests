// These tests call the real C library, in its sandbox.
import math

test "expm1 and log1p keep the digits of a tiny number" {
  var values: List<F64> = [1e-20, 0.0, 1.0]
  Libm.expm1(edit values)
  expect values[..2] == [1e-20, 0.0] and values[2].is_near(1.718281828459045, 1e-15)
  Libm.log1p(edit values)
  expect values[..2] == [1e-20, 0.0] and values[2].is_near(1.0, 1e-15)
}

test "tgamma gives the known values, and overflows to infinity" {
  expect Libm.tgamma(5.0) == 24.0
  expect Libm.tgamma(1.5).is_near(math.pi.sqrt() / 2.0, 1e-15)
  expect Libm.tgamma(200.0) == F64.infinity()
}

test "a chance of failing runs from 0 to 1" {
  expect failure_chances([0.0, 1e-300, F64.infinity()]) == [0.0, 1e-300, 1.0]
  expect failure_chances([2.0.ln()])[0].is_near(0.5, 1e-15)
  expect failure_chances([]).is_empty()
}
