// Adding segments, and their estimates.
import strata { Goal, Segment, SegmentError, SegmentGoal }
import ./utility { customers, north, shops, south, with_goal }

test "segments may overlap, and may share a name with a group" {
  var survey = customers()
  expect survey.add_segment(Segment { name: "South", groups: south }) succeeds
  expect survey.add_segment(Segment { name: "Also south", groups: south }) succeeds
  expect survey.add_segment(with_goal("north shops", shops, :relative(0.05))) succeeds
}

test "a segment is refused with the reason, and then its name is still free" {
  var survey = customers()
  survey.add_segment(Segment { name: "South", groups: south })
  expect survey.add_segment(with_goal("South", north, :absolute(1.0))) fails :repeated_name("South")

  good = with_goal("North", north, :absolute(1.0))
  expect survey.add_segment(Segment { ..good, groups: [] }) fails :no_groups
  twice = Segment { ..good, groups: ["north homes", "north shops", "north homes"] }
  expect survey.add_segment(twice) fails :repeated_group("north homes")
  east = Segment { ..good, groups: ["north homes", "east"] }
  expect survey.add_segment(east) fails :unknown_group("east")
  gas = Segment {
    ..good,
    goals: good.goals + [SegmentGoal { measure: "gas", goal: :absolute(1.0) }],
  }

  expect survey.add_segment(gas) fails :unknown_measure("gas")
  doubled = Segment { ..good, goals: good.goals + good.goals }
  expect survey.add_segment(doubled) fails :repeated_measure("kwh")
  for width in [0.0, -1.0, F64.nan(), F64.infinity()] {
    for goal in [Goal.absolute(width), Goal.relative(width)] {
      expect survey.add_segment(with_goal("North", north, goal)) fails :bad_goal("kwh")
    }
  }

  expect survey.outlook() == :done and survey.next_wave(1_000_000).is_empty()
  expect survey.add_segment(good) succeeds
}

expect "{SegmentError.repeated_group("farms")}" == "the segment names the group farms twice"
