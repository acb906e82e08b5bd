import strata { NegativeBudget, Request, Wave }
import ./helpers { counts, report }
import ./pilots { Pilot, piloted }

const group = Pilot { size: 1000, minimum: 4 }

// A goal that's far from met, so that only the minimums keep a wave from asking for more.
const margin = 0.01

test "the first wave asks for the minimums, and keeps the rest of its budget" {
  survey = piloted([Pilot { ..group, cost_guess: 7 }, Pilot { ..group, size: 3 }], margin)
  expect survey.next_wave(1000) == Wave {
    requests: [
      Request { group: "g0", count: 4, price: 7 },
      Request { group: "g1", count: 3, price: 1 },
    ],
    cost: 31,
    funding: :complete,
  }

  expect survey.next_wave(0).is_empty()
  expect survey.next_wave(-1) fails NegativeBudget {}
}

test "a budget that's short of the minimums goes to the groups with the fewest answers" {
  var survey = piloted([group, group, group], margin)
  report(edit survey, "g0", [1.0, 2.0], cost: 2)
  expect counts(survey, 7) == [1, 3, 3]
  expect survey.next_wave(7).funding == :short_of_minimums
}

test "requests allow for nonresponse, once every group has its bare minimum" {
  survey = piloted([Pilot { ..group, response_guess: 0.25 }, group], margin)
  expect counts(survey, 100) == [16, 4]
  expect counts(survey, 10) == [6, 4]
  expect survey.next_wave(10).funding == :partial
  expect counts(survey, 8) == [4, 4]
}

test "the allowance for nonresponse is rounded up" {
  expect counts(piloted([Pilot { ..group, response_guess: 0.9 }], margin), 100) == [5]
}

test "those who didn't respond aren't asked again" {
  var survey = piloted([group], margin)
  report(edit survey, "g0", [], nonresponses: 998)
  expect counts(survey, 100) == [2]
  report(edit survey, "g0", [], nonresponses: 2)
  expect counts(survey, 100) == [0]
}

test "a price follows the reported costs, but never drops below a max_cost" {
  var survey = piloted([group, group, Pilot { ..group, max_cost: 50 }], margin)
  report(edit survey, "g0", [1.0], nonresponses: 2, cost: 31)
  report(edit survey, "g1", [1.0], cost: 0)
  report(edit survey, "g2", [1.0], cost: 20)
  expect survey.next_wave(0).requests.map(request => request.price) == [11, 1, 50]
}

test "a group that costs more than the whole budget holds up everyone's extra" {
  var survey = piloted([group, Pilot { ..group, cost_guess: 500 }], margin)
  report(edit survey, "g0", [1.0, 2.0, 3.0], cost: 3)
  report(edit survey, "g1", [1.0], cost: 500)
  expect counts(survey, 499) == [1, 0]
  expect survey.next_wave(499).funding == :short_of_minimums
}

test "a budget that's short of the minimums evens out the answers expected, not the requests" {
  survey = piloted([group, Pilot { ..group, response_guess: 0.05 }], margin)
  expect counts(survey, 4) == [0, 4]
}

test "of two groups that are level, the one that responds less goes first" {
  expect counts(piloted([group, Pilot { ..group, response_guess: 0.9 }], margin), 1) == [0, 1]
}
