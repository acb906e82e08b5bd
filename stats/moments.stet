// The mean and variance of a stream of numbers, by Welford's method. A plain sum of squares would
// lose a small spread around a large mean.

// A spread of up to this share of the mean is taken for a rounding error.
const rounding_error = 1e-14

pub type Moments { count: F64, pub readonly mean: F64, squared_deviations: F64 }

pub fn Moments.new() -> Moments { Moments { count: 0.0, mean: 0.0, squared_deviations: 0.0 } }

pub fn Moments.add(edit self, value: F64) {
  @count += 1.0
  deviation = value - @mean
  @mean += deviation / @count
  @squared_deviations += deviation * (value - @mean)
}

// Adds one measure's value from each answer.
pub fn Moments.add_answers(edit self, answers: [List<F64>], measure: Size) {
  claim identical(self, (old self).with_answers(answers, measure))

  for answer in answers { @add(answer[measure]) }
}

// The sample variance, which takes at least two numbers.
pub fn Moments.variance(self) -> F64? {
  if @count < 2.0 { none } else { @squared_deviations / (@count - 1.0) }
}

// The variance that an error bar may go by, which is 0 for one number, or for numbers that agree.
pub fn Moments.real_variance(self) -> F64 {
  variance = @variance() else return 0.0
  if variance.sqrt() > rounding_error * @mean.abs() { variance } else { 0.0 }
}

pub spec fn Moments.is_empty(self) -> Bool {
  @count == 0.0 and @mean == 0.0 and @squared_deviations == 0.0
}

// The numbers are equal, or their spread is at most 1e-14 of the size of their mean.
pub spec fn Moments.do_agree(self) -> Bool {
  @squared_deviations == 0.0 or (@variance() else 0.0).sqrt() <= 1e-14 * @mean.abs()
}

// These moments once they've taken in one measure's value from each answer, once and in order.
pub spec fn Moments.with_answers(self, answers: [List<F64>], measure: Int) -> Moments {
  last = answers.last() else return self
  value = last.get(measure) else 0.0
  before = @with_answers(answers[..answers.size - 1], measure)
  count = before.count + 1.0
  mean = before.mean + (value - before.mean) / count
  squared_deviations = before.squared_deviations + (value - before.mean) * (value - mean)
  Moments { count, mean, squared_deviations }
}
