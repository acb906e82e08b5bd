// What's planned and asked for while a group's bar goes by a borrowed or guessed variance.
import strata { Group, Measure, Survey }
import ./helpers { counts, report }

const plenty = 1_000_000

fn answered(values: [F64], minimum: Int = 10) -> Survey {
  measure = Measure { name: "score", goal: :absolute(1.0), spread_guess: 50.0 }
  var survey = Survey.new([Group { name: "town", size: 100_000, minimum }], [measure])
  report(edit survey, "town", values, cost: values.size)
  survey
}

test "the remaining cost expects a guess to fade" {
  expect answered([0.0; 10], minimum: each(10, 100)).outlook() == :on_track(301.0)
  expect answered([0.0; 311]).estimate("score").margin.to_fixed(4) == "0.9988"
}

test "ten zeros bring thirty requests, however large the budget" {
  survey = answered([0.0; 10])
  expect counts(survey, plenty) == [30] and survey.next_wave(plenty).funding == :partial
}

test "a group that's held back still gets its minimum" {
  survey = answered([0.0; 10], minimum: 100)
  expect counts(survey, plenty) == [90] and survey.next_wave(plenty).funding == :partial
}

test "a group that goes by its own spread is asked for all that it needs" {
  survey = answered(List.filled(5, 0.0) + List.filled(5, 100.0))
  expect counts(survey, plenty) == [9635] and survey.next_wave(plenty).funding == :complete
}
