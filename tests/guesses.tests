// What a spread_guess does to a bar, however close together the answers are.
import strata { Survey }
import ./pilots { Pilot, piloted }

fn margin_of(survey: Survey, places: Size) -> Text {
  survey.estimate("kwh").margin.to_fixed(places)
}

test "one tiny amount doesn't throw away a guess" {
  values = List.filled(9, 0.0) + [0.01]
  survey = piloted([Pilot { values }], 1.0, spread_guess: 50.0)
  expect survey.estimate("kwh").mean.to_fixed(6) == "0.001000"
  expect margin_of(survey, 3) == "35.766" and survey.outlook() is not :done
  expect margin_of(piloted([Pilot { values }], 1.0, spread_guess: 0.0), 5) == "0.00226"

  census = piloted([Pilot { size: 10, values }], 1.0, spread_guess: 50.0)
  expect census.estimate("kwh").margin == 0.0 and census.outlook() == :done
}

test "a rounding error doesn't throw away a guess" {
  rounded = Pilot { values: List.filled(9, 0.3) + [0.1 + 0.2] }
  expect margin_of(piloted([rounded], 0.01, spread_guess: 0.5), 5) == "0.35766"
}

test "a guess fades with more answers, until their own spread takes over" {
  one_yes = Pilot { values: List.filled(99, 0.0) + [1.0] }
  survey = piloted([one_yes], 0.01, spread_guess: 0.5)
  expect margin_of(survey, 6) == "0.031358"
  expect survey.groups()[0].spreads[0] is some(spread) and spread.to_fixed(9) == "0.100000000"

  ten_yeses = Pilot { values: List.filled(90, 0.0) + List.filled(10, 1.0) }
  expect margin_of(piloted([ten_yeses], 0.01, spread_guess: 0.5), 6) == "0.059796"
}

type Power = Int where -20 <= it <= 2

// A group's answers are 1, plus these steps of a power of ten.
data Sketch { steps: List<i8>, step: Power, unasked: u16 }

type Sketches = List<Sketch> where 1 <= it.size <= 4

test "no answers make a bar's error smaller than the guess allows for that many" (
  sketches: Sketches,
  guess: Power,
) {
  spread_guess = (10.0).powi(guess)
  pilots = sketches.map(sketch => {
    values = sketch.steps.map(steps => 1.0 + F64(steps) * (10.0).powi(sketch.step)) + [1.0]
    Pilot { size: values.size + Int(sketch.unasked), values }
  })

  least = pilots.sum(pilot => {
    (n, size) = (F64(pilot.values.size), F64(pilot.size))
    size * (size - n) * spread_guess.powi(2) * min(1.0, 10.0 / n) / n
  })

  population = F64(pilots.sum(pilot => pilot.size))
  survey = piloted(pilots, 1.0, spread_guess)
  expect survey.estimate("kwh").standard_error >= (1.0 - 1e-9) * least.sqrt() / population
}
