// Adding segments, and their estimates.
import strata { EstimateError, Goal, Segment, SegmentError, SegmentGoal, Survey, UnknownSegment }
import ./helpers { halves, plenty, report, with_goal }
import ./utility { customers, north, shops, south }

fn bar(survey: Survey, segment: Str) -> Text {
  estimate = survey.segment_estimate(segment, "kwh")
  "{estimate.mean.to_fixed(3)} ± {estimate.margin.to_fixed(3)}"
}

test "segments may overlap, and may share a name with a group" {
  var survey = customers()
  expect survey.add_segment(Segment { name: "South", groups: south }) succeeds
  expect survey.add_segment(Segment { name: "Also south", groups: south }) succeeds
  expect survey.add_segment(with_goal("north shops", shops, :relative(0.05))) succeeds
}

test "a segment is refused with the reason, and then its name is still free" {
  var survey = customers()
  survey.add_segment(Segment { name: "South", groups: south })
  expect survey.add_segment(with_goal("South", north, :absolute(1.0))) fails :repeated_name("South")

  good = with_goal("North", north, :absolute(1.0))
  expect survey.add_segment(Segment { ..good, groups: [] }) fails :no_groups
  twice = Segment { ..good, groups: ["north homes", "north shops", "north homes"] }
  expect survey.add_segment(twice) fails :repeated_group("north homes")
  east = Segment { ..good, groups: ["north homes", "east"] }
  expect survey.add_segment(east) fails :unknown_group("east")
  gas = Segment {
    ..good,
    goals: good.goals + [SegmentGoal { measure: "gas", goal: :absolute(1.0) }],
  }

  expect survey.add_segment(gas) fails :unknown_measure("gas")
  doubled = Segment { ..good, goals: good.goals + good.goals }
  expect survey.add_segment(doubled) fails :repeated_measure("kwh")
  for width in [0.0, -1.0, F64.nan(), F64.infinity()] {
    for goal in [Goal.absolute(width), Goal.relative(width)] {
      expect survey.add_segment(with_goal("North", north, goal)) fails :bad_goal("kwh")
    }
  }

  expect survey.outlook() == :done and survey.next_wave(plenty).is_empty()
  expect survey.add_segment(good) succeeds
  expect bar(survey, "South") == "180.000 ± 19.406"
}

test "a segment with a name that's taken and no groups is refused for the name" {
  var survey = customers()
  survey.add_segment(Segment { name: "South", groups: south })
  expect survey.add_segment(Segment { name: "South", groups: [] }) fails :repeated_name("South")
}

expect "{SegmentError.repeated_group("farms")}" == "the segment names the group farms twice"

test "a segment is estimated as if its groups were the whole population" {
  var survey = customers()
  overall = survey.estimate("kwh")
  everyone = (north + south).reversed()
  for (name, groups) in [("North", north), ("South", south), ("Shops", shops), ("All", everyone)] {
    survey.add_segment(Segment { name, groups })
  }

  expect bar(survey, "North") == "71.111 ± 6.574"
  expect bar(survey, "South") == "180.000 ± 19.406"
  expect bar(survey, "Shops") == "450.000 ± 41.790"
  expect bar(survey, "All") == "82.000 ± 6.183"
  expect survey.segment_estimate("South", "kwh").standard_error.to_fixed(3) == "9.430"
  expect survey.segment_estimate("South", "kwh").goal_margin is none
  expect survey.estimate("kwh") == overall and survey.outlook() == :done
}

test "a relative goal is a fraction of the segment's own mean" {
  var survey = customers()
  survey.add_segment(with_goal("South", south, :relative(0.05)))
  goal_margin = survey.segment_estimate("South", "kwh").goal_margin
  expect goal_margin is some(width) and width.to_fixed(9) == "9.000000000"
}

test "oversampling a group doesn't move a segment's estimate" {
  var survey = customers()
  survey.add_segment(Segment { name: "South", groups: south })
  report(edit survey, "south shops", halves(500.0, 900.0, 80), nonresponses: 7)
  expect bar(survey, "South").starts_with("180.000 ± ")
}

test "a group whose answers agree borrows from outside its segment" {
  var survey = customers(south_shops: [700.0; 20])
  survey.add_segment(Segment { name: "Few", groups: ["south shops"] })
  expect bar(survey, "Few") == "700.000 ± 10.850"
}

test "a segment in which everyone has answered has no error" {
  var survey = customers(south_shops: halves(500.0, 900.0, 100))
  survey.add_segment(with_goal("Few", ["south shops"], :absolute(1.0)))
  expect bar(survey, "Few") == "700.000 ± 0.000" and survey.outlook() == :done
}

test "a segment's estimate only needs answers from its own groups" {
  var survey = customers(south_shops: [], nonresponses: each(199, 200))
  survey.add_segment(Segment { name: "South", groups: south })
  survey.add_segment(Segment { name: "Rest", groups: north + ["south homes"] })
  expect bar(survey, "Rest") == "69.388 ± 6.078"
  expect survey.segment_estimate("South", "kwh") fails EstimateError.no_answers("south shops")
  expect survey.segment_estimate("Rest", "gas") fails EstimateError.unknown_measure("gas")
  expect survey.segment_estimate("East", "kwh") fails UnknownSegment { name: "East" }
}

test "an estimate of an unknown measure in an unknown segment fails for the segment" {
  expect customers().segment_estimate("East", "gas") fails UnknownSegment { name: "East" }
}

expect "{UnknownSegment { name: "East" }}" == "there's no segment named East"
