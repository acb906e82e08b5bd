fn is_close(found: F64, expected: F64, tolerance: F64) -> Bool {
  (found - expected).abs() <= tolerance * expected
}

test "multipliers match the printed tables" {
  expect is_close(normal_multiplier(0.95), 1.959963984540054, 1e-11)
  expect is_close(normal_multiplier(0.99), 2.575829303548901, 1e-11)
  expect is_close(multiplier(0.95, 5.0), 2.570582, 1e-6)
  expect is_close(multiplier(0.90, 10.0), 1.812461, 1e-6)
  expect is_close(multiplier(0.99, 30.0), 2.749996, 1e-6)
  expect is_close(multiplier(0.95, 1000.0), 1.962339, 1e-6)
  expect is_close(multiplier(0.95, 10_000.0), 1.960201, 1e-6)
}

test "multipliers match the exact formulas for one and two degrees of freedom" {
  confidence = each(0.001, 0.5, 0.8, 0.95, 0.999, 1.0 - 1e-9, 1.0 - 2e-16)
  chance = 1.0 - confidence
  expect is_close(multiplier(confidence, 1.0), 1.0 / (pi * chance / 2.0).tan(), 1e-9)
  for_two = confidence * (2.0 / (chance * (1.0 + confidence))).sqrt()
  expect is_close(multiplier(confidence, 2.0), for_two, 1e-9)
}

test "the series for many degrees of freedom takes over without a jump" {
  confidence = each(0.1, 0.9, 0.92, 0.95, 0.999_999)
  series = widened(normal_multiplier(confidence), many_degrees)
  expect is_close(multiplier(confidence, many_degrees), series, 1e-9)
}

test "more degrees of freedom give a narrower bar" (percent: u8, tenths: u16) {
  confidence = (F64(percent) + 1.0) / 257.0
  degrees = 1.0 + F64(tenths) / 10.0
  narrower = multiplier(confidence, degrees * 1.1)
  expect normal_multiplier(confidence) < narrower < multiplier(confidence, degrees)
}

expect multiplier(1e-300, 3.0) == 0.0
