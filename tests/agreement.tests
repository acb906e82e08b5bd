// Answers that differ by no more than a rounding error.
import strata { Group, Measure, Survey }
import ./helpers { counts, report }
import ./utility { halves }

const plenty = 1_000_000
const rounded: List<F64> = List.filled(9, 0.3) + [0.1 + 0.2]

fn answered(values: [F64], size: Int = 100_000) -> Survey {
  measure = Measure { name: "score", goal: :absolute(0.01) }
  var survey = Survey.new([Group { name: "town", size }], [measure])
  report(edit survey, "town", values, cost: values.size)
  survey
}

test "a rounding error doesn't end a survey, though the summary shows it" {
  survey = answered(rounded)
  expect survey.estimate("score").margin == F64.infinity()
  expect survey.outlook() == :too_early(10.0) and counts(survey, plenty) == [10]
  expect survey.groups()[0].spreads[0] is some(spread) and 0.0 < spread < 1e-16
}

test "a group with only a rounding error borrows a spread, and is held back" {
  groups = [Group { name: "town", size: 99_000 }, Group { name: "farms", size: 1000 }]
  var survey = Survey.new(groups, [Measure { name: "score", goal: :absolute(1.0) }])
  report(edit survey, "town", rounded, cost: 10)
  report(edit survey, "farms", halves(20.0, 40.0, 5), cost: 10)
  estimate = survey.estimate("score")
  expect estimate.mean.to_fixed(3) == "0.597" and estimate.margin.to_fixed(3) == "7.465"
  expect counts(survey, plenty) == [30, 0] and survey.next_wave(plenty).funding == :partial
}

test "a small spread that's more than a rounding error still counts" {
  expect answered(halves(1e12, 1e12 + 2.0, 5)).estimate("score").margin.to_fixed(3) == "0.754"
  slight = answered(List.filled(9, 0.3) + [0.3000001])
  expect (1e8 * slight.estimate("score").margin).to_fixed(3) == "2.262"
}

test "a census with a rounding error is done" {
  survey = answered(rounded, size: 10)
  expect survey.estimate("score").margin == 0.0 and survey.outlook() == :done
}
