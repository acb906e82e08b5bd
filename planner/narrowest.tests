test "within the steady ratio, losing degrees of freedom costs less than the variance gains" {
  confidence = each(0.01, 0.5, 0.8, 0.95, 0.999, 1.0 - 1e-12)
  steady = steady_ratio * student.normal_multiplier(confidence)
  margins = List
    .filled_by(200, step => (1.05).powi(step))
    .filter(degrees => student.multiplier(confidence, degrees) < steady)
    .map(degrees => student.multiplier(confidence, degrees) * degrees.pow(0.25))
  expect margins.size > 100 and margins.is_sorted()
}
