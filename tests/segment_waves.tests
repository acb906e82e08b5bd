// Waves and outlooks for a survey whose segments have goals.
import strata { Group, Segment, Survey }
import ./helpers { centered, counts, halves, plenty, report, spread_of, with_goal }
import ./pilots { Pilot, gas, kwh, piloted, piloted_for }
import ./utility { customers, north, shops, south }

fn is_about(found: Int, expected: Int) -> Bool { (found - expected).abs() * 50 <= expected }

test "a segment's goal reopens a survey that was done, and asks only its own groups" {
  var survey = customers()
  survey.add_segment(with_goal("South", south, :relative(0.05)))
  wave = survey.next_wave(plenty)
  expect counts(survey, plenty) is [0, 0, homes, stores] and homes + stores is 73 | 74
  expect wave.funding == :complete and survey.outlook() == :on_track(F64(wave.cost))
}

test "goals that share no group each get what they would alone" {
  var survey = customers()
  survey.add_segment(with_goal("North", north, :absolute(1.0)))
  survey.add_segment(with_goal("South homes", ["south homes"], :absolute(8.0)))
  expect counts(survey, plenty) is [homes, stores, 7 | 8, 0] and is_about(homes + stores, 1014)
}

test "goals that overlap are planned together" {
  var survey = customers(3.0)
  survey.add_segment(with_goal("South", south, :absolute(5.0)))
  survey.add_segment(with_goal("Shops", shops, :absolute(12.0)))
  wave = survey.next_wave(plenty)
  expect wave.cost <= 370 and wave.funding == :complete

  // A survey in which the wave has come back with just the spreads that were seen before.
  groups = survey.groups().map(group => Group { name: group.name, size: group.left + 20 })
  var after = Survey.new(groups, [kwh(3.0)])
  for i, group in survey.groups() {
    count = 20 + wave.requests[i].count
    spread = group.spreads[0] else panic("every group has twenty answers")
    report(edit after, group.name, centered(spread, count))
  }

  after.add_segment(with_goal("South", south, :absolute(5.0)))
  after.add_segment(with_goal("Shops", shops, :absolute(12.0)))
  expect after.outlook() == :done
}

test "a short budget takes goals that share no group forward together" {
  var survey = customers()
  survey.add_segment(with_goal("North homes", ["north homes"], :absolute(1.0)))
  survey.add_segment(with_goal("South homes", ["south homes"], :absolute(3.0)))

  // They need 388 and 149 answers in all, and this is the money to reach half of each.
  expect counts(survey, plenty) == [368, 0, 129, 0]
  expect counts(survey, 228) is [173..=175, 0, 52..=54, 0]
}

test "a stand-in holds a group back for its segment's goal" {
  var survey = customers(south_shops: [700.0; 20])
  survey.add_segment(with_goal("Few", ["south shops"], :absolute(1.0)))
  expect counts(survey, plenty) == [0, 0, 0, 60] and survey.next_wave(plenty).funding == :partial
  expect survey.outlook() == :on_track(109.0)
}

test "a stand-in doesn't hold a group back for a goal that doesn't cover it" {
  varied = spread_of(10.0, 10)
  pilots = [
    Pilot { values: List.filled(10, 5.0), gas: varied },
    Pilot { values: varied, gas: varied },
  ]
  var survey = piloted_for(pilots, [gas(50.0), kwh(50.0)])

  // Only g0's kwh has a stand-in, and the goal for kwh that isn't met is g1's.
  survey.add_segment(with_goal("A", ["g0"], :absolute(1.0), "gas"))
  survey.add_segment(with_goal("B", ["g1"], :absolute(1.0)))
  expect counts(survey, plenty) == [376, 376] and survey.next_wave(plenty).funding == :complete
}

test "a segment's goal that's out of reach doesn't stop another's" {
  var survey = customers(nonresponses: 180)
  survey.add_segment(with_goal("South", south, :absolute(9.0)))
  survey.add_segment(with_goal("North", north, :absolute(5.0)))
  expect counts(survey, plenty) is [homes, stores, 0, 0] and homes + stores is 26 | 27
  expect survey.outlook() == :out_of_reach(F64(survey.next_wave(plenty).cost))
}

test "waves go on toward the goals that don't cover a group that's used up with no answer" {
  var survey = customers(south_shops: [], nonresponses: 200)
  expect survey.next_wave(plenty).is_empty()
  survey.add_segment(with_goal("South", south, :absolute(9.0)))
  expect survey.next_wave(plenty).is_empty()
  survey.add_segment(with_goal("Rest", north + ["south homes"], :absolute(3.0)))
  expect is_about(counts(survey, plenty).sum(), 116)
  expect survey.outlook() == :no_estimate("south shops")
}

test "while any group with members left has no answer, a segment's goal waits" {
  var survey = customers(south_shops: [], nonresponses: 199)
  survey.add_segment(with_goal("Rest", north + ["south homes"], :absolute(3.0)))
  expect counts(survey, plenty) == [0, 0, 0, 1] and survey.outlook() == :too_early(1.0)
}

test "with no spread to steer by, only the groups of a goal with an estimate are doubled" {
  steady = [12, 10].map(count => Pilot { size: 1000, values: List.filled(count, 5.0) })
  var survey = piloted(steady + [Pilot { size: 1000, nonresponses: 1000 }], 0.001)
  survey.add_segment(with_goal("B and C", ["g1", "g2"], :absolute(1.0)))
  survey.add_segment(with_goal("A", ["g0"], :absolute(1.0)))
  expect counts(survey, plenty) == [12, 0, 0]
}

test "a segment's relative goal is too early while its own bar spans zero" {
  var survey = customers(south_shops: halves(-200.0, 200.0))
  survey.add_segment(with_goal("Few", ["south shops"], :relative(0.1)))
  expect counts(survey, plenty) == [0, 0, 0, 15] and survey.outlook() == :too_early(15.0)
}

test "a segment of every group is steered just as the overall goal is" {
  margin = each(0.5, 3.0, 6.0)
  values = each(halves(500.0, 900.0), List.filled(20, 700.0))
  overall = customers(margin, values)
  var survey = customers(each(margin, 10.0), values)
  survey.add_segment(with_goal("All", south + north, :absolute(margin)))
  expect survey.outlook() == overall.outlook()
  for budget in [50, plenty] { expect survey.next_wave(budget) == overall.next_wave(budget) }
}

test "a segment with no goals changes no wave or outlook" {
  before = customers(3.0, each(halves(500.0, 900.0), List.filled(20, 700.0), List<F64>()))
  var survey = copy before
  survey.add_segment(Segment { name: "South", groups: south })
  expect survey.outlook() == before.outlook()
  for budget in [50, plenty] { expect survey.next_wave(budget) == before.next_wave(budget) }
}

test "a new goal can shift requests to a group that it doesn't cover" {
  var survey = piloted(List.filled(3, Pilot { values: halves(20.0, 40.0, 5) }), 100.0)
  survey.add_segment(with_goal("A and B", ["g0", "g1"], :absolute(1.0)))
  survey.add_segment(with_goal("B and C", ["g1", "g2"], :absolute(1.0)))
  expect counts(survey, plenty) == [173, 249, 173]
  survey.add_segment(with_goal("A", ["g0"], :absolute(0.3)))
  expect counts(survey, plenty) == [4521, 205, 204]
}
