import strata { Group, Measure, NegativeBudget, Request, Survey, Wave }
import ./helpers { counts, report }

fn survey_of(groups: [Group]) -> Survey {
  Survey.new(groups, [Measure { name: "score", goal: :absolute(0.01) }])
}

fn group(name: Str) -> Group { Group { name, size: 1000, minimum: 4 } }

test "the first wave asks for the minimums, and keeps the rest of its budget" {
  survey = survey_of([Group { ..group("a"), cost_guess: 7 }, Group { ..group("b"), size: 3 }])
  expect survey.next_wave(1000) == Wave {
    requests: [
      Request { group: "a", count: 4, price: 7 },
      Request { group: "b", count: 3, price: 1 },
    ],
    cost: 31,
    funding: :complete,
  }

  expect survey.next_wave(0).is_empty()
  expect survey.next_wave(-1) fails NegativeBudget {}
}

test "a budget that's short of the minimums goes to the groups with the fewest answers" {
  var survey = survey_of([group("a"), group("b"), group("c")])
  report(edit survey, "a", [1.0, 2.0], cost: 2)
  expect counts(survey, 7) == [1, 3, 3]
  expect survey.next_wave(7).funding == :short_of_minimums
}

test "requests allow for nonresponse, once every group has its bare minimum" {
  survey = survey_of([Group { ..group("a"), response_guess: 0.25 }, group("b")])
  expect counts(survey, 100) == [16, 4]
  expect counts(survey, 10) == [6, 4]
  expect survey.next_wave(10).funding == :partial
  expect counts(survey, 8) == [4, 4]
}

test "the allowance for nonresponse is rounded up" {
  expect counts(survey_of([Group { ..group("a"), response_guess: 0.9 }]), 100) == [5]
}

test "those who didn't respond aren't asked again" {
  var survey = survey_of([group("a")])
  report(edit survey, "a", [], nonresponses: 998)
  expect counts(survey, 100) == [2]
  report(edit survey, "a", [], nonresponses: 2)
  expect counts(survey, 100) == [0]
}

test "a price follows the reported costs, but never drops below a max_cost" {
  var survey = survey_of([group("a"), group("b"), Group { ..group("c"), max_cost: 50 }])
  report(edit survey, "a", [1.0], nonresponses: 2, cost: 31)
  report(edit survey, "b", [1.0], cost: 0)
  report(edit survey, "c", [1.0], cost: 20)
  expect survey.next_wave(0).requests.map(request => request.price) == [11, 1, 50]
}

test "a group that costs more than the whole budget holds up everyone's extra" {
  var survey = survey_of([group("a"), Group { ..group("b"), cost_guess: 500 }])
  report(edit survey, "a", [1.0, 2.0, 3.0], cost: 3)
  report(edit survey, "b", [1.0], cost: 500)
  expect counts(survey, 499) == [1, 0]
  expect survey.next_wave(499).funding == :short_of_minimums
}

test "a budget that's short of the minimums evens out the answers expected, not the requests" {
  survey = survey_of([group("a"), Group { ..group("b"), response_guess: 0.05 }])
  expect counts(survey, 4) == [0, 4]
}

test "of two groups that are level, the one that responds less goes first" {
  expect counts(survey_of([group("a"), Group { ..group("b"), response_guess: 0.9 }]), 1) == [0, 1]
}
