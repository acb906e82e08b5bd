// What a group's requests are taken to cost, when some of its reports were free.
import strata { Group, Measure, Request, Survey }
import ./helpers { report }

fn pilot() -> List<F64> { List.filled(10, 0.0) + List.filled(10, 100.0) }

fn after_free_pilot() -> Survey {
  town = Group { name: "town", size: 100_000, cost_guess: 50 }
  var survey = Survey.new([town], [Measure { name: "score", goal: :absolute(1.0) }])
  report(edit survey, "town", pilot(), cost: 0)
  survey
}

fn request_for_1000(survey: Survey) -> Request { survey.next_wave(1000).requests[0] }

test "a free pilot counts for everything but cost" {
  var survey = after_free_pilot()
  if each(false, true) {
    expect survey.report("town", [[1.0, 2.0]], cost: 500) fails :wrong_value_count(0)
  }

  expect request_for_1000(survey) == Request { group: "town", count: 20, price: 50 }
  expect survey.groups()[0].cost_per_answer == 50.0
  estimate = survey.estimate("score")
  expect estimate.mean.to_fixed(3) == "50.000" and estimate.margin.to_fixed(3) == "24.006"
  expect survey.outlook() == :on_track(458_200.0)
}

test "spending is shared among the members since the free start, even later free ones" {
  var survey = after_free_pilot()
  report(edit survey, "town", pilot(), cost: 1200)
  expect request_for_1000(survey) == Request { group: "town", count: 16, price: 60 }
  report(edit survey, "town", [], nonresponses: 10, cost: 0)
  expect request_for_1000(survey) == Request { group: "town", count: 25, price: 40 }
}

test "a first cost with no members is the bill for those before it" {
  var survey = after_free_pilot()
  report(edit survey, "town", [], cost: 600)
  expect request_for_1000(survey) == Request { group: "town", count: 33, price: 30 }
}

// With so few choices, many reports are free or have no members.
type Few = Int where 0 <= it <= 2

data Bill { answers: Few, nonresponses: Few, hundreds: Few }

fn Bill.members(self) -> Int { @answers + @nonresponses }

// The cost per request, worked out from the whole list of reports.
fn plain_cost(bills: [Bill], guess: F64) -> F64 {
  first = bills.find_where(bill => bill.hundreds > 0) else return guess
  paid = if bills[first].members() == 0 { bills } else { bills[first..] }
  members = paid.sum(bill => bill.members())
  if members == 0 { guess } else { F64(100 * paid.sum(bill => bill.hundreds)) / F64(members) }
}

test "every figure for cost goes by the guess, and then by what's been paid for" (
  bills: List<Bill>,
  guess: u8,
  cap: u8?,
) {
  cost_guess = Int(guess) + 1
  max_cost = cap.map(cost => Int(cost) + 1)
  town = Group { name: "town", size: 100_000, cost_guess, max_cost }
  var survey = Survey.new([town], [Measure { name: "score", goal: :absolute(0.1) }])
  for i, bill in bills.first_items(8) {
    values = List.filled_by(bill.answers, turn => F64(i + turn))
    report(edit survey, "town", values, bill.nonresponses, 100 * bill.hundreds)

    cost = plain_cost(bills[..i + 1], F64(cost_guess))
    request = survey.next_wave(Int.max_value()).requests[0]
    summary = survey.groups()[0]
    expect F64(request.price) == max(cost.ceil(), F64(max_cost else 1))
    expect summary.cost_per_answer == cost / summary.response_rate
    if survey.outlook() is :on_track(rest)
        and survey.next_wave(Int.max_value()).funding == :complete {
      expect rest == F64(request.count) * cost
    }
  }
}

type Pilots = List<(u8, Bool)> where 2 <= it.size <= 4

test "a free pilot steers as it would if it had cost what was guessed" (
  pilots: Pilots,
  budget: u16,
) {
  groups = List.filled_by(pilots.size, i => {
    Group { name: "g{i}", size: 100_000, cost_guess: Int(pilots[i].0) + 1 }
  })

  var free = Survey.new(groups, [Measure { name: "score", goal: :absolute(1.0) }])
  var paid = copy free
  for i, (_, is_free) in pilots {
    cost = 20 * groups[i].cost_guess
    report(edit paid, "g{i}", pilot(), cost: cost)
    report(edit free, "g{i}", pilot(), cost: if is_free { 0 } else { cost })
  }

  expect free.next_wave(Int(budget)) == paid.next_wave(Int(budget))
  expect free.outlook() == paid.outlook()
}
