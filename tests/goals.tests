// The list of goals.
import strata { GoalSummary, Group, Measure, Segment, SegmentGoal, Survey }
import ./helpers { halves, report, states, with_goal }
import ./utility { customers, north, south }

test "a segment with no goals isn't listed" {
  var survey = customers()
  survey.add_segment(Segment { name: "South", groups: south })
  estimate = survey.estimate("kwh")
  expect survey.goals() == [GoalSummary { segment: none, measure: "kwh", estimate, state: :met }]
}

test "a segment's goal is listed with the segment's estimate" {
  var survey = customers()
  survey.add_segment(with_goal("South", south, :relative(0.05)))
  expect states(survey) == [:met, :on_track]

  listed = survey.goals()[1].estimate else panic("every group has answered")
  own = survey.segment_estimate("South", "kwh")
  expect listed.mean == own.mean and listed.margin == own.margin
  expect listed.standard_error == own.standard_error and own.goal_margin == listed.goal_margin
}

test "goals are listed by when their segments were added, and then in the measures' order" {
  measures = ["y", "x"].map(name => Measure { name, goal: :absolute(1.0) })
  var survey = Survey.new([Group { name: "town", size: 10 }], measures)
  goals = ["x", "y"].map(measure => SegmentGoal { measure, goal: :absolute(1.0) })
  survey.add_segment(Segment { name: "B", groups: ["town"], goals })
  survey.add_segment(Segment { name: "A", groups: ["town"], goals: [goals[0]] })
  listed = survey.goals().map(goal => "{goal.segment else "all"} {goal.measure}")
  expect listed == ["all y", "all x", "B y", "B x", "A x"]
}

test "the list says which goal is out of reach" {
  var survey = customers(nonresponses: 180)
  survey.add_segment(with_goal("South", south, :absolute(9.0)))
  survey.add_segment(with_goal("North", north, :absolute(5.0)))
  expect states(survey) == [:met, :out_of_reach, :on_track]
}

test "a group with no answer leaves only the goals that cover it with no estimate" {
  var survey = customers(south_shops: [], nonresponses: each(199, 200))
  survey.add_segment(with_goal("South", south, :absolute(9.0)))
  survey.add_segment(with_goal("Rest", north + ["south homes"], :absolute(3.0)))
  expect states(survey) == [:no_estimate, :no_estimate, :on_track]
  expect survey.goals().map(goal => goal.estimate is none) == [true, true, false]
}

test "a relative goal whose bar spans zero is too early" {
  var survey = customers(south_shops: halves(-200.0, 200.0))
  survey.add_segment(with_goal("Few", ["south shops"], :relative(0.1)))
  expect states(survey) == [:met, :too_early]
}

test "with no spread anywhere, a goal goes by who's left in its own groups" {
  groups = ["full", "shy", "open"].map(name => Group { name, size: 20 })
  var survey = Survey.new(groups, [Measure { name: "kwh", goal: :absolute(1.0) }])
  report(edit survey, "full", [5.0; 20])
  report(edit survey, "shy", [5.0; 10], nonresponses: 10)
  report(edit survey, "open", [5.0; 10])
  expect survey.outlook() == :too_early(10.0)

  for group in groups {
    survey.add_segment(with_goal(group.name, [group.name], :absolute(1.0)))
  }

  expect states(survey) == [:too_early, :met, :out_of_reach, :too_early]
  expect survey.outlook() == :out_of_reach(10.0)
}

test "a goal can be met before its groups have their minimums" {
  survey = customers(south_shops: [699.0, 701.0])
  expect states(survey) == [:met] and survey.outlook() == :on_track(8.0)
}
