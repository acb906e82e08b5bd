import strata { Group, Measure, Survey }
import ./helpers { report }

fn survey_of(sizes: [Int], measure: Measure = score(), confidence: F64 = 0.95) -> Survey {
  groups = List.filled_by(sizes.size, i => Group { name: "g{i}", size: sizes[i] })
  Survey.new(groups, [measure], confidence)
}

fn score() -> Measure { Measure { name: "score", goal: :absolute(1.0) } }

fn is_close(found: F64, expected: F64) -> Bool { (found - expected).abs() <= 1e-6 * expected.abs() }

test "one group gets the textbook t interval" {
  var survey = survey_of([60], confidence: 0.95)
  report(edit survey, "g0", [1.0, 2.0, 3.0, 4.0, 5.0, 6.0])
  estimate = survey.estimate("score")
  expect estimate.mean == 3.5
  expect is_close(estimate.standard_error, (0.9 * 3.5 / 6.0).sqrt())
  expect is_close(estimate.margin, 2.570582 * estimate.standard_error)
  expect not estimate.meets_goal()
}

test "two groups that add equally to the error pool their degrees of freedom" {
  var survey = survey_of([60, 60], confidence: 0.9)
  report(edit survey, "g0", [1.0, 2.0, 3.0, 4.0, 5.0, 6.0])
  report(edit survey, "g1", [11.0, 12.0, 13.0, 14.0, 15.0, 16.0])
  estimate = survey.estimate("score")
  expect estimate.mean == 8.5
  expect is_close(estimate.standard_error, (2.0 * 0.25 * 0.9 * 3.5 / 6.0).sqrt())
  expect is_close(estimate.margin, 1.812461 * estimate.standard_error)
  expect estimate.meets_goal()
}

test "oversampling a group doesn't move the estimate" (repeats: u8) {
  var survey = survey_of([9000, 1000])
  report(edit survey, "g0", [9.0, 11.0])
  for _ in 0..=Int(repeats) { report(edit survey, "g1", [90.0, 110.0]) }
  survey.report("g1", [], nonresponses: Int(repeats), cost: 0)
  expect is_close(survey.estimate("score").mean, 19.0)
  expect survey.groups().map(group => group.weight) == [0.9, 0.1]
}

test "there's no estimate until every group has answered" {
  var survey = survey_of([10, 10])
  report(edit survey, "g0", [1.0, 2.0])
  survey.report("g1", [], nonresponses: 4, cost: 4)
  expect survey.estimate("score") fails :no_answers("g1")
  expect survey.estimate("height") fails :unknown_measure("height")
}

test "a census has no error" {
  var survey = survey_of([1, 3])
  report(edit survey, "g0", [8.0])
  report(edit survey, "g1", [each(4.0, 0.0), 4.0, 4.0])
  expect survey.estimate("score").margin == 0.0
}

test "one group that has answered in full says nothing of the others" {
  var survey = survey_of([2, 1000])
  report(edit survey, "g0", [4.0, 4.0])
  report(edit survey, "g1", [9.0; 10])
  expect survey.estimate("score").margin == F64.infinity()
  expect survey.outlook() is :too_early(_)
}

test "answers that all agree don't make the estimate certain" {
  var unguessed = survey_of([1000])
  var guessed = survey_of([1000], Measure { ..score(), spread_guess: 0.5 })
  report(edit unguessed, "g0", [0.0; 10])
  report(edit guessed, "g0", [0.0; 10])
  expect unguessed.estimate("score").margin == F64.infinity()
  expect is_close(guessed.estimate("score").standard_error, (0.99 * 0.25 / 10.0).sqrt())

  // After 100 noes, the usual bound on the share of yeses is 3 in 100.
  report(edit guessed, "g0", [0.0; 90])
  expect 0.029 < guessed.estimate("score").margin < 0.031
}

test "a group with one answer borrows the others' spread" {
  var survey = survey_of([3, 3])
  report(edit survey, "g0", [1.0, 4.0, 7.0])
  report(edit survey, "g1", [5.0])
  expect is_close(survey.estimate("score").standard_error, (0.25 * (2.0 / 3.0) * 9.0).sqrt())
}

test "a relative goal follows the size of the estimate" {
  var survey = survey_of([100], Measure { ..score(), goal: :relative(0.25) })
  report(edit survey, "g0", [-7.0, -9.0])
  expect survey.estimate("score").goal_margin == 2.0
}

test "the largest values leave the error bar finite" {
  var survey = survey_of([Int.max_value() - 5, 5])
  for group in ["g0", "g1"] { report(edit survey, group, [1e100, -1e100, 1e100]) }
  expect survey.estimate("score").margin.is_finite()
}

test "values so small that their variance underflows don't make the estimate certain" {
  unit = each(1e-150, 1e-160, 1e-161, 3e-162, 1e-200)
  var survey = survey_of([1_000_000], Measure { ..score(), goal: :relative(0.001) })
  report(edit survey, "g0", List.filled_by(100, i => F64(1 + i % 5) * unit))

  // In a unit of 1, these give 3 ± 0.282.
  expect survey.estimate("score").margin >= 0.282 * unit
  expect survey.outlook() is not :done
}

test "a spread guess must be in range" {
  measure = Measure { ..score(), spread_guess: each(-1.0, 1e101, F64.nan()) }
  expect survey_of([10], measure) fails :bad_spread_guess("score")
}

test "each measure falls back on its own spread guess" {
  guesses = [0.0, 2.0, 30.0]
  measures = List.filled_by(3, i => Measure { ..score(), name: "m{i}", spread_guess: guesses[i] })
  var survey = Survey.new([Group { name: "town", size: 100 }], measures)
  survey.report("town", [[5.0, 5.0, 5.0]], cost: 1)
  expect survey.estimate("m0").standard_error == F64.infinity()
  expect is_close(survey.estimate("m1").standard_error, 2.0 * (0.99).sqrt())
  expect is_close(survey.estimate("m2").standard_error, 30.0 * (0.99).sqrt())
}

test "a tiny group that varies doesn't make ten noes from a large one look certain" {
  var survey = survey_of([1_000_000, 1000], Measure { ..score(), goal: :absolute(0.01) })
  report(edit survey, "g0", [0.0; 10])
  report(edit survey, "g1", List.filled_by(10, i => F64(i % 2)))

  // If a quarter would say yes, ten noes in a row still come more than one time in twenty.
  expect survey.estimate("score").margin > 0.25
  expect survey.outlook() is not :done
}

test "a bar that rests on one pair of answers is as wide as for one pair" {
  var survey = survey_of([1_000_000; 30])
  for i in 0..30 { report(edit survey, "g{i}", [5.0]) }
  report(edit survey, "g0", [6.0])
  estimate = survey.estimate("score")
  expect is_close(estimate.margin, 12.706205 * estimate.standard_error)
}
