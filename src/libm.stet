// The GNU C library's math functions. libm.c answers the port.
//
// Each call crosses to a sandboxed process, so `expm1` and `log1p` replace every value in a list.

pub port Libm {
  // e^x - 1, which keeps its digits when x is near 0.
  expm1(edit values: [F64]) readonly

  // ln(1 + x), which keeps its digits when x is near 0.
  log1p(edit values: [F64]) readonly

  // The gamma function, or infinity if that overflows.
  tgamma(x: F64) readonly -> F64
}

// Returns 1 - e^-x for each x. That's the chance of failing, where x is the risk that built up.
pub fn failure_chances(hazards: [F64]) -> List<F64> {
  var values = hazards.map(hazard => -hazard)
  Libm.expm1(edit values)
  for edit value in values { value = -value }
  values
}
