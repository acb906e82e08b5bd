// Surveys of one measure after a pilot, and a plain forecast of what more requests would give.
import strata { Group, Measure, Survey }
import ../stats/student
import ./helpers { report }

// A group, and what it has reported. Each member costs 1 unless there's a bill.
pub data Pilot {
  size: Int,
  values: List<F64>,
  nonresponses: Int = 0,
  bill: Int? = none,
  minimum: Int = 10,
  wave_limit: Int? = none,
}

fn Pilot.asked(self) -> Int { @values.size + @nonresponses }

pub fn Pilot.left(self) -> Int { @size - @asked() }

pub fn Pilot.answers_after(self, requests: Int) -> F64 {
  F64(@values.size) + F64(requests) * F64(@values.size + 1) / F64(@asked() + 1)
}

fn Pilot.variance(self) -> F64 {
  mean = @values.sum() / F64(@values.size)
  @values.sum(value => (value - mean).powi(2)) / F64(@values.size - 1)
}

// The groups are g0, g1 and so on, and the measure is kwh.
pub fn piloted(pilots: [Pilot], margin: F64, spread_guess: F64 = 0.0) -> Survey {
  groups = List.filled_by(pilots.size, i => {
    pilot = pilots[i]
    Group { name: "g{i}", size: pilot.size, minimum: pilot.minimum, wave_limit: pilot.wave_limit }
  })

  var survey = Survey.new(groups, [Measure { name: "kwh", goal: :absolute(margin), spread_guess }])
  for i, pilot in pilots {
    report(edit survey, "g{i}", pilot.values, pilot.nonresponses, pilot.bill else pilot.asked())
  }

  survey
}

// The margin after these requests, if spreads and response rates stay as they are. This is for
// groups that go by their own spreads.
pub fn margin_after(pilots: [Pilot], requests: [Int]) -> F64 {
  var variance = 0.0, squares = 0.0
  for i, pilot in pilots {
    size = F64(pilot.size)
    answers = pilot.answers_after(requests[i])
    term = size * (size - answers) * pilot.variance() / answers
    variance += term
    squares += term * term / (answers - 1.0)
  }

  if variance == 0.0 { return 0.0 }
  error = variance.sqrt() / F64(pilots.sum(pilot => pilot.size))
  error * student.multiplier(0.95, variance * variance / squares)
}
