// What a group's requests are taken to cost, when some of its reports were free.
import strata { Group, Measure, Request, Survey }
import ./helpers { report }

fn pilot() -> List<F64> { List.filled(10, 0.0) + List.filled(10, 100.0) }

fn after_free_pilot() -> Survey {
  town = Group { name: "town", size: 100_000, cost_guess: 50 }
  var survey = Survey.new([town], [Measure { name: "score", goal: :absolute(1.0) }])
  report(edit survey, "town", pilot(), cost: 0)
  survey
}

fn request_for_1000(survey: Survey) -> Request { survey.next_wave(1000).requests[0] }

test "a free pilot counts for everything but cost" {
  var survey = after_free_pilot()
  if each(false, true) {
    expect survey.report("town", [[1.0, 2.0]], cost: 500) fails :wrong_value_count(0)
  }

  expect request_for_1000(survey) == Request { group: "town", count: 20, price: 50 }
  expect survey.groups()[0].cost_per_answer == 50.0
  estimate = survey.estimate("score")
  expect estimate.mean.to_fixed(3) == "50.000" and estimate.margin.to_fixed(3) == "24.006"
  expect survey.outlook() == :on_track(458_200.0)
}

test "spending is shared among the members since the free start, even later free ones" {
  var survey = after_free_pilot()
  report(edit survey, "town", pilot(), cost: 1200)
  expect request_for_1000(survey) == Request { group: "town", count: 16, price: 60 }
  report(edit survey, "town", [], nonresponses: 10, cost: 0)
  expect request_for_1000(survey) == Request { group: "town", count: 25, price: 40 }
}

test "a first cost with no members is the bill for those before it" {
  var survey = after_free_pilot()
  report(edit survey, "town", [], cost: 600)
  expect request_for_1000(survey) == Request { group: "town", count: 33, price: 30 }
}
