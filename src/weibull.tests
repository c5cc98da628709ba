test "a life with shape 2 and scale 100 has the textbook values" {
  life = Life { shape: 2.0, anchor_age: 50.0, log_anchor_hazard: 0.25.ln() }
  expect life.scale().is_near(100.0, 1e-10)
  expect life.mean().is_near(88.6226925452758, 1e-10)
  expect life.median().is_near(83.2554611157698, 1e-10)
  expect life.hazard(200.0).is_near(4.0, 1e-12)
  expect life.survival(0.0) == 1.0
  expect life.survival(100.0).is_near(0.367879441171442, 1e-12)
}

expect log_ratio(1e300, 1e-300).is_near(600.0 * 10.0.ln(), 1e-10)
expect log_ratio(1e-300, 1e300).is_near(-600.0 * 10.0.ln(), 1e-10)

test "a mean is found even if its ratio to the scale is too large for a float" {
  // With a shape of 1 / n, the mean is the scale times n factorial.
  n = each(170, 171, 200)
  life = Life { shape: 1.0 / F64(n), anchor_age: 1e-200, log_anchor_hazard: 0.0 }
  var mean = 1e-200
  for factor in 1..=n { mean *= F64(factor) }
  expect (life.mean() / mean).is_near(1.0, 1e-9)
}
