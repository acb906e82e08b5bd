// Surveys in which several rules of planning meet, with their exact answers.
import strata { Group, Survey }
import ./helpers { counts, halves, plenty, report, states, with_goal }
import ./pilots { Pilot, gas, kwh, piloted, piloted_for }

// Homes and shops in the north, and then in the south.
fn crossed(wave_limit: Int? = none) -> Survey {
  pilots = [
    Pilot { size: 8000, values: halves(20.0, 40.0) },
    Pilot { size: 1000, values: halves(300.0, 500.0), bill: 60 },
    Pilot { size: 800, values: halves(30.0, 70.0), nonresponses: 20 },
    Pilot { size: 200, values: halves(500.0, 900.0), wave_limit },
  ]

  var survey = piloted(pilots, 3.0)
  survey.add_segment(with_goal("South", ["g2", "g3"], :absolute(5.0)))
  survey.add_segment(with_goal("Shops", ["g1", "g3"], :absolute(12.0)))
  survey
}

test "goals that cross are planned together, across a dear group and a shy one" {
  survey = crossed()
  expect counts(survey, plenty) == [21, 147, 51, 165]
  expect survey.next_wave(plenty).funding == :complete and survey.outlook() == :on_track(678.0)
}

test "goals that cross share a short budget, and plan around a wave limit" {
  expect counts(crossed(), 300) == [0, 71, 17, 70]
  expect counts(crossed(wave_limit: 30), 300) == [0, 74, 48, 30]
}

test "a group that's only being doubled waits for one that's steered" {
  pilot = Pilot { values: halves(20.0, 40.0, 5), gas: List.filled(10, 5.0) }
  var survey = piloted_for([pilot, pilot], [kwh(100.0), gas(100.0)])
  survey.add_segment(with_goal("A", ["g0"], :absolute(1.0)))
  expect states(survey) == [:met, :too_early, :on_track]
  expect counts(survey, plenty) == [418, 10] and survey.outlook() == :too_early(428.0)
  expect counts(survey, 100) == [100, 0] and counts(survey, 420) == [418, 2]
}

// The segment's goal is out of reach, and the farms haven't been asked.
fn without_farms() -> Survey {
  groups =
    [("homes", 995), ("plants", 5), ("farms", 100)].map(((name, size)) => Group { name, size })
  var survey = Survey.new(groups, [kwh(100.0)])
  report(edit survey, "homes", halves(20.0, 40.0), cost: 20)
  report(edit survey, "plants", [400.0, 600.0], nonresponses: 3, cost: 5)
  survey.add_segment(with_goal("Town", ["homes", "plants"], :absolute(1.0)))
  survey
}

test "the outlook is too early until every group has answered, though a goal is out of reach" {
  var survey = without_farms()
  expect states(survey) == [:no_estimate, :out_of_reach] and counts(survey, plenty) == [0, 0, 10]
  expect "{survey.outlook()}" == "too early to tell, with about 10 to spend on the next step"

  report(edit survey, "farms", halves(20.0, 40.0, 5), cost: 10)
  expect counts(survey, plenty) == [174, 0, 0]
  expect "{survey.outlook()}" == "a goal is out of reach, with about 174 to spend"
}

test "the outlook names a group that's used up with no answer, though a goal is out of reach" {
  var survey = without_farms()
  report(edit survey, "farms", [], nonresponses: 100, cost: 100)
  expect "{survey.outlook()}" == "no estimate, since nobody in farms answered"
}
