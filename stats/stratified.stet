// The error bar of a mean that's estimated group by group, sampling without replacement.
import ./student

// One group's part in one measure. The answers are at least 1, and in a forecast needn't be whole.
pub data Sample { weight: F64, size: F64, answers: F64, variance: F64 }

// What this group adds to the variance of the overall mean. It's 0 only once every member has
// answered, since a product that underflowed to 0 would pass for certainty.
fn Sample.contribution(self) -> F64 {
  claim not result < 0.0 and (result == 0.0) == (@answers >= @size)

  if @answers >= @size { return 0.0 }
  unmeasured = (@size - @answers) / @size
  max(@weight * @weight * unmeasured * @variance / @answers, F64.smallest_normal())
}

pub data ErrorBar { standard_error: F64, multiplier: F64 }

pub fn ErrorBar.margin(self) -> F64 { @standard_error * @multiplier }

pub fn error_bar(samples: [Sample], confidence: F64) -> ErrorBar {
  claim (result.standard_error == 0.0) == every sample in samples { sample.answers >= sample.size }

  var variance = 0.0
  for done, sample in samples {
    invariant not variance < 0.0
    invariant (variance == 0.0) == every each in samples[..done] { each.answers >= each.size }

    variance += sample.contribution()
  }

  if variance == 0.0 {
    return ErrorBar { standard_error: 0.0, multiplier: student.normal_multiplier(confidence) }
  }

  // Satterthwaite's degrees of freedom, from each group's share so that no square overflows.
  degrees = 1.0 / samples.sum(sample => {
    (sample.contribution() / variance).powi(2) / max(sample.answers - 1.0, 1.0)
  })

  ErrorBar { standard_error: variance.sqrt(), multiplier: student.multiplier(confidence, degrees) }
}
