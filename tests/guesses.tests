// What a spread_guess does to a bar, however close together the answers are.
import strata { Group, Measure, Survey }
import ./helpers { report }

fn answered(values: [F64], spread_guess: F64, goal: F64, size: Int = 100_000) -> Survey {
  measure = Measure { name: "score", goal: :absolute(goal), spread_guess }
  var survey = Survey.new([Group { name: "town", size }], [measure])
  report(edit survey, "town", values, cost: values.size)
  survey
}

fn margin_of(survey: Survey, places: Size) -> Text {
  survey.estimate("score").margin.to_fixed(places)
}

test "one tiny amount doesn't throw away a guess" {
  values = List.filled(9, 0.0) + [0.01]
  survey = answered(values, spread_guess: 50.0, goal: 1.0)
  expect survey.estimate("score").mean.to_fixed(6) == "0.001000"
  expect margin_of(survey, 3) == "35.766" and survey.outlook() is not :done
  expect margin_of(answered(values, spread_guess: 0.0, goal: 1.0), 5) == "0.00226"

  census = answered(values, spread_guess: 50.0, goal: 1.0, size: 10)
  expect census.estimate("score").margin == 0.0 and census.outlook() == :done
}

test "nor does a rounding error" {
  survey = answered(List.filled(9, 0.3) + [0.1 + 0.2], spread_guess: 0.5, goal: 0.01)
  expect margin_of(survey, 5) == "0.35766"
}

test "a guess fades with more answers, until their own spread takes over" {
  one_yes = answered(List.filled(99, 0.0) + [1.0], spread_guess: 0.5, goal: 0.01)
  expect margin_of(one_yes, 6) == "0.031358"
  expect one_yes.groups()[0].spreads[0] is some(spread) and spread.to_fixed(9) == "0.100000000"

  ten_yeses = answered(List.filled(90, 0.0) + List.filled(10, 1.0), spread_guess: 0.5, goal: 0.01)
  expect margin_of(ten_yeses, 6) == "0.059796"
}

type Power = Int where -20 <= it <= 2

// A group's answers are 1, plus these steps of a power of ten.
data Sketch { steps: List<i8>, step: Power, unasked: u16 }

type Sketches = List<Sketch> where 1 <= it.size <= 4

test "no answers make a bar's error smaller than the guess allows for that many" (
  sketches: Sketches,
  guess: Power,
) {
  spread_guess = (10.0).powi(guess)
  groups = List.filled_by(sketches.size, i => {
    Group { name: "g{i}", size: 1 + sketches[i].steps.size + Int(sketches[i].unasked) }
  })

  var survey = Survey.new(groups, [Measure { name: "score", goal: :absolute(1.0), spread_guess }])
  var least = 0.0
  for i, sketch in sketches {
    values = sketch.steps.map(steps => 1.0 + F64(steps) * (10.0).powi(sketch.step)) + [1.0]
    report(edit survey, "g{i}", values)
    n = F64(values.size)
    size = F64(groups[i].size)
    least += size * (size - n) * spread_guess.powi(2) * min(1.0, 10.0 / n) / n
  }

  population = F64(groups.sum(group => group.size))
  expect survey.estimate("score").standard_error >= (1.0 - 1e-9) * least.sqrt() / population
}
