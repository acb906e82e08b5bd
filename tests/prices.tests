// What a group's requests are taken to cost, when some of its reports were free.
import strata { Request, Survey }
import ./helpers { halves, report }
import ./pilots { Pilot, piloted }

const pilot: List<F64> = halves(0.0, 100.0)

fn after_free_pilot() -> Survey {
  piloted([Pilot { values: pilot, bill: 0, cost_guess: 50 }], 1.0)
}

fn request_for_1000(survey: Survey) -> Request { survey.next_wave(1000).requests[0] }

test "a free pilot counts for everything but cost" {
  var survey = after_free_pilot()
  if each(false, true) {
    expect survey.report("g0", [[1.0, 2.0]], cost: 500) fails :wrong_value_count(0)
  }

  expect request_for_1000(survey) == Request { group: "g0", count: 20, price: 50 }
  expect survey.groups()[0].cost_per_answer == 50.0
  estimate = survey.estimate("kwh")
  expect estimate.mean.to_fixed(3) == "50.000" and estimate.margin.to_fixed(3) == "24.006"
  expect survey.outlook() == :on_track(458_200.0)
}

test "spending is shared among the members since the free start, even later free ones" {
  var survey = after_free_pilot()
  report(edit survey, "g0", pilot, cost: 1200)
  expect request_for_1000(survey) == Request { group: "g0", count: 16, price: 60 }
  report(edit survey, "g0", [], nonresponses: 10, cost: 0)
  expect request_for_1000(survey) == Request { group: "g0", count: 25, price: 40 }
}

test "a first cost with no members is the bill for those before it" {
  var survey = after_free_pilot()
  report(edit survey, "g0", [], cost: 600)
  expect request_for_1000(survey) == Request { group: "g0", count: 33, price: 30 }
}

// With so few choices, many reports are free or have no members.
type Few = Int where 0 <= it <= 2

data Bill { answers: Few, nonresponses: Few, hundreds: Few }

fn Bill.members(self) -> Int { @answers + @nonresponses }

// The cost per request, worked out from the whole list of reports.
fn plain_cost(bills: [Bill], guess: F64) -> F64 {
  first = bills.find_where(bill => bill.hundreds > 0) else return guess
  paid = if bills[first].members() == 0 { bills } else { bills[first..] }
  members = paid.sum(bill => bill.members())
  if members == 0 { guess } else { F64(100 * paid.sum(bill => bill.hundreds)) / F64(members) }
}

test "every figure for cost goes by the guess, and then by what's been paid for" (
  bills: List<Bill>,
  guess: u8,
  cap: u8?,
) {
  cost_guess = Int(guess) + 1
  max_cost = cap.map(cost => Int(cost) + 1)
  var survey = piloted([Pilot { cost_guess, max_cost }], 0.1)
  for i, bill in bills.first_items(8) {
    values = List.filled_by(bill.answers, n => F64(i + n))
    report(edit survey, "g0", values, bill.nonresponses, 100 * bill.hundreds)

    cost = plain_cost(bills[..i + 1], F64(cost_guess))
    request = survey.next_wave(Int.max_value()).requests[0]
    summary = survey.groups()[0]
    expect F64(request.price) == max(cost.ceil(), F64(max_cost else 1))
    expect summary.cost_per_answer == cost / summary.response_rate
    if survey.outlook() is :on_track(rest)
        and survey.next_wave(Int.max_value()).funding == :complete {
      expect rest == F64(request.count) * cost
    }
  }
}

type Pilots = List<(u8, Bool)> where 2 <= it.size <= 4

test "a free pilot steers as it would if it had cost what was guessed" (
  pilots: Pilots,
  budget: u16,
) {
  var paid_pilots = List<Pilot>(), free_pilots = List<Pilot>()
  for (guess, is_free) in pilots {
    cost_guess = Int(guess) + 1
    billed = Pilot { values: pilot, bill: 20 * cost_guess, cost_guess }
    paid_pilots.push(billed)
    free_pilots.push(if is_free { Pilot { ..billed, bill: 0 } } else { billed })
  }

  (paid, free) = (piloted(paid_pilots, 1.0), piloted(free_pilots, 1.0))
  expect free.next_wave(Int(budget)) == paid.next_wave(Int(budget))
  expect free.outlook() == paid.outlook()
}
