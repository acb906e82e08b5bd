fn moments_of(values: [F64]) -> Moments {
  var moments = Moments.new()
  for value in values { moments.add(value) }
  moments
}

expect moments_of([7.0]).variance() is none
expect moments_of([0.1, 0.1, 0.1]).variance() == 0.0

test "a small spread survives a large mean" {
  moments = moments_of([1e12 + 4.0, 1e12 + 7.0, 1e12 + 13.0, 1e12 + 16.0])
  expect moments.mean == 1e12 + 10.0
  expect moments.variance() == 30.0
}

test "a running mean and variance agree with two passes over the numbers" (
  first: i16,
  second: i16,
  rest: List<i16>,
) {
  values = ([first, second] + rest).map(number => F64(number))
  mean = values.sum() / F64(values.size)
  variance = values.sum(value => (value - mean).powi(2)) / F64(values.size - 1)
  moments = moments_of(values)
  expect (moments.mean - mean).abs() <= 1e-9
  expect moments.variance() is some(found) and (found - variance).abs() <= 1e-9 * variance
}

test "numbers that all agree have exactly their own mean, and no spread" (value: F64, more: u8) {
  if not value.is_finite() { return }
  moments = moments_of(List.filled(Int(more) + 2, value))
  expect moments.mean == value and moments.variance() == 0.0
}
