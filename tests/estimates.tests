import strata { Group, Measure, Survey }
import ./helpers { report }
import ./pilots { Pilot, kwh, piloted, piloted_for }

fn is_close(found: F64, expected: F64) -> Bool { (found - expected).abs() <= 1e-6 * expected.abs() }

const one_to_six = Pilot { size: 60, values: [1.0, 2.0, 3.0, 4.0, 5.0, 6.0] }

test "one group gets the textbook t interval" {
  survey = piloted_for([one_to_six], [kwh(1.0)], confidence: 0.95)
  estimate = survey.estimate("kwh")
  expect estimate.mean == 3.5
  expect is_close(estimate.standard_error, (0.9 * 3.5 / 6.0).sqrt())
  expect is_close(estimate.margin, 2.570582 * estimate.standard_error)
  expect not estimate.meets_goal()
}

test "two groups that add equally to the error pool their degrees of freedom" {
  higher = Pilot { ..one_to_six, values: one_to_six.values.map(value => value + 10.0) }
  survey = piloted_for([one_to_six, higher], [kwh(1.0)], confidence: 0.9)
  estimate = survey.estimate("kwh")
  expect estimate.mean == 8.5
  expect is_close(estimate.standard_error, (2.0 * 0.25 * 0.9 * 3.5 / 6.0).sqrt())
  expect is_close(estimate.margin, 1.812461 * estimate.standard_error)
  expect estimate.meets_goal()
}

test "oversampling a group doesn't move the estimate" (repeats: u8) {
  var survey = piloted([Pilot { size: 9000, values: [9.0, 11.0] }, Pilot { size: 1000 }], 1.0)
  for _ in 0..=Int(repeats) { report(edit survey, "g1", [90.0, 110.0]) }
  survey.report("g1", [], nonresponses: Int(repeats), cost: 0)
  expect is_close(survey.estimate("kwh").mean, 19.0)
  expect survey.groups().map(group => group.weight) == [0.9, 0.1]
}

test "there's no estimate until every group has answered" {
  survey =
    piloted([Pilot { size: 10, values: [1.0, 2.0] }, Pilot { size: 10, nonresponses: 4 }], 1.0)
  expect survey.estimate("kwh") fails :no_answers("g1")
  expect survey.estimate("height") fails :unknown_measure("height")
}

test "a census has no error" {
  three = Pilot { size: 3, values: [each(4.0, 0.0), 4.0, 4.0] }
  survey = piloted([Pilot { size: 1, values: [8.0] }, three], 1.0)
  expect survey.estimate("kwh").margin == 0.0
}

test "one group that has answered in full says nothing of the others" {
  full = Pilot { size: 2, values: [4.0, 4.0] }
  survey = piloted([full, Pilot { size: 1000, values: List.filled(10, 9.0) }], 1.0)
  expect survey.estimate("kwh").margin == F64.infinity()
  expect survey.outlook() is :too_early(_)
}

test "answers that all agree don't make the estimate certain" {
  noes = Pilot { size: 1000, values: List.filled(10, 0.0) }
  unguessed = piloted([noes], 1.0)
  var guessed = piloted([noes], 1.0, spread_guess: 0.5)
  expect unguessed.estimate("kwh").margin == F64.infinity()
  expect is_close(guessed.estimate("kwh").standard_error, (0.99 * 0.25 / 10.0).sqrt())

  // After 100 noes, the usual bound on the share of yeses is 3 in 100.
  report(edit guessed, "g0", [0.0; 90])
  expect 0.029 < guessed.estimate("kwh").margin < 0.031
}

test "a group with one answer borrows the others' spread" {
  lender = Pilot { size: 3, values: [1.0, 4.0, 7.0] }
  survey = piloted([lender, Pilot { size: 3, values: [5.0] }], 1.0)
  expect is_close(survey.estimate("kwh").standard_error, (0.25 * (2.0 / 3.0) * 9.0).sqrt())
}

test "a relative goal follows the size of the estimate" {
  measure = Measure { name: "kwh", goal: :relative(0.25) }
  survey = piloted_for([Pilot { size: 100, values: [-7.0, -9.0] }], [measure])
  expect survey.estimate("kwh").goal_margin == 2.0
}

test "the largest values leave the error bar finite" {
  pilots = [Int.max_value() - 5, 5].map(size => Pilot { size, values: [1e100, -1e100, 1e100] })
  survey = piloted(pilots, 1.0)
  expect survey.estimate("kwh").margin.is_finite()
}

test "values so small that their variance underflows don't make the estimate certain" {
  unit = each(1e-150, 1e-160, 1e-161, 3e-162, 1e-200)
  pilot = Pilot { size: 1_000_000, values: List.filled_by(100, i => F64(1 + i % 5) * unit) }
  survey = piloted_for([pilot], [Measure { name: "kwh", goal: :relative(0.001) }])

  // In a unit of 1, these give 3 ± 0.282.
  expect survey.estimate("kwh").margin >= 0.282 * unit
  expect survey.outlook() is not :done
}

test "a spread guess must be in range" {
  spread_guess = each(-1.0, 1e101, F64.nan())
  expect piloted([Pilot { size: 10 }], 1.0, spread_guess) fails :bad_spread_guess("kwh")
}

test "each measure falls back on its own spread guess" {
  guesses = [0.0, 2.0, 30.0]
  measures = List.filled_by(3, i => Measure { ..kwh(1.0, guesses[i]), name: "m{i}" })
  var survey = Survey.new([Group { name: "town", size: 100 }], measures)
  survey.report("town", [[5.0, 5.0, 5.0]], cost: 1)
  expect survey.estimate("m0").standard_error == F64.infinity()
  expect is_close(survey.estimate("m1").standard_error, 2.0 * (0.99).sqrt())
  expect is_close(survey.estimate("m2").standard_error, 30.0 * (0.99).sqrt())
}

test "a tiny group that varies doesn't make ten noes from a large one look certain" {
  large = Pilot { size: 1_000_000, values: List.filled(10, 0.0) }
  tiny = Pilot { size: 1000, values: List.filled_by(10, i => F64(i % 2)) }
  survey = piloted([large, tiny], 0.01)

  // If a quarter would say yes, ten noes in a row still come more than one time in twenty.
  expect survey.estimate("kwh").margin > 0.25
  expect survey.outlook() is not :done
}

test "a bar that rests on one pair of answers is as wide as for one pair" {
  var survey = piloted(List.filled(30, Pilot { size: 1_000_000, values: [5.0] }), 1.0)
  report(edit survey, "g0", [6.0])
  estimate = survey.estimate("kwh")
  expect is_close(estimate.margin, 12.706205 * estimate.standard_error)
}
