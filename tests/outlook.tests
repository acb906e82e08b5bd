import strata { Group, Measure, Outlook, Survey }
import ./helpers { counts, plenty, report, spread_of }

fn pair(margin: F64, size_a: Int, size_b: Int) -> Survey {
  groups = [Group { name: "a", size: size_a, cost_guess: 3 }, Group { name: "b", size: size_b }]
  Survey.new(groups, [Measure { name: "score", goal: :absolute(margin) }])
}

test "before any answers, only the cost of the minimums is known" {
  expect pair(1.0, 100, 100).outlook() == :too_early(40.0)
}

test "the remaining cost is what the textbook formula gives" {
  var survey = pair(0.196, 1_000_000_000, 1_000_000_000)
  report(edit survey, "a", spread_of(10.0, 1000), cost: 2250)
  report(edit survey, "b", spread_of(30.0, 1000), nonresponses: 1000, cost: 4000)

  // (Σ weight × spread × √(cost per answer))² / (margin / 1.96)², less what's been spent.
  expected = (0.5 * 10.0 * 1.5 + 0.5 * 30.0 * 2.0).powi(2) / 0.01 - 6250.0
  expect survey.outlook() is :on_track(cost) and (cost / expected - 1.0).abs() < 0.002
}

test "a survey is done only when the minimums are met as well as the goals" {
  var survey = pair(50.0, 100, 100)
  report(edit survey, "a", spread_of(20.0, 10), cost: 10)
  report(edit survey, "b", spread_of(20.0, 6), cost: 30)
  expect survey.estimate("score").meets_goal()
  expect survey.outlook() == :on_track(20.0)
  report(edit survey, "b", spread_of(20.0, 4), cost: 20)
  expect survey.outlook() == :done
}

test "a goal that nonresponse has put out of reach doesn't use up the other groups" {
  var survey = pair(0.1, 1_000_000, 1_000_000)
  report(edit survey, "a", spread_of(10.0, 100), nonresponses: 999_900, cost: 1_000_000)
  report(edit survey, "b", spread_of(10.0, 100), cost: 100)
  wanted = counts(survey, plenty)[1]
  expect 200 < wanted < 500
  expect survey.outlook() == :out_of_reach(F64(wanted))

  report(edit survey, "b", spread_of(10.0, 400), cost: 400)
  expect survey.outlook() == :out_of_reach(0.0)
  expect survey.next_wave(plenty).is_empty()
}

test "a goal that's out of reach is chased to within a tenth of the best margin" {
  var survey = pair(0.1, 1_000_000, 1_000_000)
  report(edit survey, "a", spread_of(10.0, 1000), nonresponses: 999_000)
  report(edit survey, "b", spread_of(10.0, 1000))
  var everyone = copy survey
  report(edit everyone, "b", spread_of(10.0, 999_000))
  report(edit survey, "b", spread_of(10.0, counts(survey, plenty)[1]))
  expect 1.095 < survey.estimate("score").margin / everyone.estimate("score").margin < 1.105
}

test "a goal that's met isn't out of reach, though asking everyone would widen its bar" {
  // With b known exactly, the error would rest on a's one degree of freedom.
  var survey = pair(5.0, 100, 1000)
  report(edit survey, "a", spread_of(10.0, 2), nonresponses: 98)
  report(edit survey, "b", spread_of(5.0, 8), cost: 8)
  expect survey.estimate("score").meets_goal()
  expect survey.outlook() == :on_track(2.0)
}

test "a spread that's never been seen is out of reach once nobody is left" {
  var survey = pair(1.0, 3, 3)
  for group in ["a", "b"] { report(edit survey, group, [4.0, 4.0], nonresponses: 1) }
  expect survey.outlook() == :out_of_reach(0.0)
}

test "a group that never answered stops all but the minimums" {
  var survey = pair(0.1, 3, 1000)
  report(edit survey, "a", [], nonresponses: 3)
  report(edit survey, "b", spread_of(10.0, 8))
  expect survey.outlook() == :no_estimate("a")
  expect counts(survey, 1000) == [0, 2]
}

expect "{Outlook.on_track(1234.6)}" == "on track, with about 1235 to spend"

test "a relative goal whose bar will always span zero doesn't use up the other groups" {
  groups = [Group { name: "a", size: 100 }, Group { name: "b", size: 1_000_000 }]
  var survey = Survey.new(groups, [Measure { name: "score", goal: :relative(0.1) }])
  report(edit survey, "a", spread_of(1e7, 20), nonresponses: 80, cost: 100)
  report(edit survey, "b", spread_of(1.0, 10), cost: 10)
  expect survey.outlook() == :out_of_reach(0.0)
  expect survey.next_wave(plenty).is_empty()
}
