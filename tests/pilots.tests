// Builds a survey that has had a pilot, and makes a plain forecast of what more requests would
// give.
import strata { Group, Measure, Survey }
import ../stats/student

// A group, and what it has reported. Each member costs 1 unless there's a bill.
pub data Pilot {
  size: Int = 100_000,
  // Its answers for kwh, and for gas if the survey measures that too.
  values: List<F64> = [],
  gas: List<F64> = [],
  nonresponses: Int = 0,
  bill: Int? = none,
  minimum: Int = 10,
  cost_guess: Int = 1,
  max_cost: Int? = none,
  response_guess: F64 = 1.0,
  wave_limit: Int? = none,
}

fn Pilot.asked(self) -> Int { @values.size + @nonresponses }

pub fn Pilot.left(self) -> Int { @size - @asked() }

pub fn Pilot.answers_after(self, requests: Int) -> F64 {
  F64(@values.size) + F64(requests) * (F64(@values.size) + @response_guess) / F64(@asked() + 1)
}

fn Pilot.variance(self) -> F64 {
  mean = @values.sum() / F64(@values.size)
  @values.sum(value => (value - mean).powi(2)) / F64(@values.size - 1)
}

pub fn kwh(margin: F64, spread_guess: F64 = 0.0) -> Measure {
  Measure { name: "kwh", goal: :absolute(margin), spread_guess }
}

pub fn gas(margin: F64, spread_guess: F64 = 0.0) -> Measure {
  Measure { name: "gas", goal: :absolute(margin), spread_guess }
}

// For the tests that choose a measure by its number.
pub const measure_names: List<Text> = ["kwh", "gas"]

// A survey of kwh alone.
pub fn piloted(pilots: [Pilot], margin: F64, spread_guess: F64 = 0.0) -> Survey {
  piloted_for(pilots, [kwh(margin, spread_guess)])
}

// A survey of kwh, gas or both, in either order. The groups are g0, g1 and so on.
pub fn piloted_for(pilots: [Pilot], measures: [Measure], confidence: F64 = 0.95) -> Survey {
  groups = List.filled_by(pilots.size, i => Group {
    name: "g{i}",
    size: pilots[i].size,
    minimum: pilots[i].minimum,
    cost_guess: pilots[i].cost_guess,
    max_cost: pilots[i].max_cost,
    response_guess: pilots[i].response_guess,
    wave_limit: pilots[i].wave_limit,
  })

  var survey = Survey.new(groups, measures, confidence)
  report_each(edit survey, pilots, measures)
  survey
}

// Makes one report for each group of a survey that has these measures.
pub fn report_each(edit survey: Survey, pilots: [Pilot], measures: [Measure]) {
  for i, pilot in pilots {
    answers = List.filled_by(pilot.values.size, n => {
      measures.map(measure => if measure.name == "gas" { pilot.gas[n] } else { pilot.values[n] })
    })

    survey.report("g{i}", answers, pilot.nonresponses, pilot.bill else pilot.asked())
  }
}

// The margin after these requests, if spreads and response rates stay as they are. This is for
// groups that go by their own spreads.
pub fn margin_after(pilots: [Pilot], requests: [Int]) -> F64 {
  var variance = 0.0, squares = 0.0
  for i, pilot in pilots {
    size = F64(pilot.size)
    answers = pilot.answers_after(requests[i])
    term = size * (size - answers) * pilot.variance() / answers
    variance += term
    squares += term * term / (answers - 1.0)
  }

  if variance == 0.0 { return 0.0 }
  error = variance.sqrt() / F64(pilots.sum(pilot => pilot.size))
  error * student.multiplier(0.95, variance * variance / squares)
}
