// The error bar of a mean that's estimated group by group, sampling without replacement.
import ./student

// One group's part in one measure. The answers are at least 1, and in a forecast needn't be whole.
pub data Sample {
  weight: F64,
  size: F64,
  answers: F64,
  // What the bar goes by.
  variance: F64,
  // What the answers themselves show, which is 0 if there's just one.
  own_variance: F64,
}

// Whether the bar goes by a borrowed or guessed variance.
pub fn Sample.has_stand_in(self) -> Bool { @own_variance == 0.0 or @variance != @own_variance }

// This many answers can agree before they count as a sign that a group is steady. For a yes or no
// with a spread_guess of 0.5, it gives the "rule of three": after n noes, a margin of about 3 / n.
const chance_agreements = 10.0

// The share of a borrowed or guessed variance that still counts after this many answers.
pub fn fade(answers: F64) -> F64 { min(chance_agreements / answers, 1.0) }

// What the sample is expected to be once it has this many answers, if they're like those so far.
pub fn Sample.grown_to(self, answers: F64) -> Sample {
  if not @has_stand_in() { return Sample { ..self, answers } }
  faded = @variance * (fade(answers) / fade(@answers))
  Sample { ..self, answers, variance: max(faded, @own_variance) }
}

// What this group adds to the variance of the overall mean. It's 0 only once every member has
// answered, since a product that underflowed to 0 would pass for certainty.
pub fn Sample.contribution(self) -> F64 {
  claim not result < 0.0 and (result == 0.0) == (@answers >= @size)

  if @answers >= @size { return 0.0 }
  unmeasured = (@size - @answers) / @size
  max(@weight * @weight * unmeasured * @variance / @answers, F64.smallest_normal())
}

// How fast more answers from this group shrink Satterthwaite's sum of squares, for each bit of
// variance that they remove.
//
// With n answers from N members, the group's contribution c goes as 1 / n - 1 / N, and its term in
// that sum is c² / d, where d = n - 1. So the term's derivative by c is 2c / d, less c² / d² times
// the derivative of n by c, which is -n (1 - n / N) / c.
pub fn Sample.urgency(self) -> F64 {
  degrees = max(@answers - 1.0, 1.0)
  @contribution() / degrees * (2.0 + (1.0 - @answers / @size) * @answers / degrees)
}

pub data ErrorBar { standard_error: F64, multiplier: F64 }

pub fn ErrorBar.margin(self) -> F64 { @standard_error * @multiplier }

pub fn error_bar(samples: [Sample], confidence: F64) -> ErrorBar {
  claim (result.standard_error == 0.0) == every sample in samples { sample.answers >= sample.size }

  var variance = 0.0
  for done, sample in samples {
    invariant not variance < 0.0
    invariant (variance == 0.0) == every each in samples[..done] { each.answers >= each.size }

    variance += sample.contribution()
  }

  if variance == 0.0 {
    return ErrorBar { standard_error: 0.0, multiplier: student.normal_multiplier(confidence) }
  }

  multiplier = student.multiplier(confidence, degrees_of_freedom(samples, variance))
  ErrorBar { standard_error: variance.sqrt(), multiplier }
}

// Satterthwaite's formula, from each group's share of the variance so that no square overflows.
fn degrees_of_freedom(samples: [Sample], variance: F64) -> F64 {
  apart = 1.0 / samples.sum(sample => {
    (sample.contribution() / variance).powi(2) / max(sample.answers - 1.0, 1.0)
  })

  // Groups with one answer all borrow the same variance. However many they are, it's no surer than
  // the groups that lent it, so the formula is tried again with their shares passed to those.
  borrowed = samples.sum(sample => if sample.answers < 2.0 { sample.contribution() } else { 0.0 })
  if borrowed == 0.0 { return apart }
  lenders = samples.filter(sample => sample.answers >= 2.0)
  if lenders.is_empty() { return 1.0 }

  lent = lenders.sum(lender => lender.loan())
  pooled = 1.0 / lenders.sum(lender => {
    share = (lender.contribution() + borrowed * (lender.loan() / lent)) / variance
    share * share / (lender.answers - 1.0)
  })

  min(apart, pooled)
}

// This group's part in the variance that others borrow. It's never 0, so that it can be divided by.
fn Sample.loan(self) -> F64 { max(@weight * @variance, F64.smallest_normal()) }

// Satterthwaite's sums, which can follow a change to one group without going over the rest. They
// leave out what groups with one answer borrow, so their bar can be narrower than the real one.
pub type RunningBar { unit: F64, variance: F64, squares: F64 }

// The unit should be near the margin, so that no square overflows.
pub fn RunningBar.new(samples: [Sample], unit: F64) -> RunningBar {
  var bar = RunningBar { unit, variance: 0.0, squares: 0.0 }
  for sample in samples { bar = bar.plus(sample, times: 1.0) }
  bar
}

pub fn RunningBar.swapped(self, before: Sample, after: Sample) -> RunningBar {
  @plus(before, times: -1.0).plus(after, times: 1.0)
}

fn RunningBar.plus(self, sample: Sample, times: F64) -> RunningBar {
  share = sample.contribution() / @unit / @unit
  squares = @squares + times * share * share / max(sample.answers - 1.0, 1.0)
  RunningBar { ..self, variance: @variance + times * share, squares }
}

pub fn RunningBar.error_bar(self, confidence: F64) -> ErrorBar {
  multiplier = student.multiplier(confidence, @variance * @variance / @squares)
  ErrorBar { standard_error: @variance.sqrt() * @unit, multiplier }
}
