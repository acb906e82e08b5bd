// The mean and variance of a stream of numbers, by Welford's method. A plain sum of squares would
// lose a small spread around a large mean.

pub type Moments { count: F64, pub readonly mean: F64, squared_deviations: F64 }

pub fn Moments.new() -> Moments { Moments { count: 0.0, mean: 0.0, squared_deviations: 0.0 } }

pub fn Moments.add(edit self, value: F64) {
  @count += 1.0
  deviation = value - @mean
  @mean += deviation / @count
  @squared_deviations += deviation * (value - @mean)
}

// The sample variance, which takes at least two numbers.
pub fn Moments.variance(self) -> F64? {
  if @count < 2.0 { none } else { @squared_deviations / (@count - 1.0) }
}
