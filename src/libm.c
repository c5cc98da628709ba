// The C side of libm.stet.
// cc: -lm
#include <math.h>
#include "stet.h"

static void libm_expm1(F64List values) {
  for (size_t i = 0; i < values.size; i++) values.data[i] = expm1(values.data[i]);
}

static void libm_log1p(F64List values) {
  for (size_t i = 0; i < values.size; i++) values.data[i] = log1p(values.data[i]);
}

static double libm_tgamma(double x) { return tgamma(x); }
