fn income() -> Measure { Measure { name: "income", goal: :absolute(1.0) } }
fn town() -> Group { Group { name: "town", size: 300 } }

test "a new survey has only its weights and guesses" {
  farms = Group { name: "farms", size: 100, cost_guess: 30, response_guess: 0.5 }
  groups = Survey.new([town(), farms], [income()]).groups()
  expect groups.map(group => group.weight) == [0.75, 0.25]
  expect groups.map(group => group.left) == [300, 100]
  expect groups.map(group => group.cost_per_answer) == [1.0, 60.0]
  expect groups[0].means[0] is none and groups[0].spreads[0] is none
}

test "a survey needs groups and measures, each with a name of its own" {
  expect Survey.new([], [income()]) fails :no_groups
  expect Survey.new([town()], []) fails :no_measures
  expect Survey.new([town(), town()], [income()]) fails :repeated_name("town")
  expect Survey.new([town()], [income(), income()]) fails :repeated_name("income")
}

test "a group's counts and costs must be at least 1" {
  bad = each(0, -1, Int.min_value())
  expect Survey.new([Group { ..town(), size: bad }], [income()]) fails :bad_size("town")
  expect Survey.new([Group { ..town(), minimum: bad }], [income()]) fails :bad_minimum("town")
  expect Survey.new([Group { ..town(), cost_guess: bad }], [income()]) fails :bad_cost("town")
  expect Survey.new([Group { ..town(), max_cost: bad }], [income()]) fails :bad_cost("town")
  expect Survey.new([Group { ..town(), wave_limit: bad }], [income()]) fails :bad_wave_limit("town")
}

test "rates, goals and confidence must be in range" {
  bad = each(0.0, -0.5, F64.nan(), F64.infinity())
  unsure = Group { ..town(), response_guess: bad }
  expect Survey.new([unsure], [income()]) fails :bad_response_guess("town")
  expect Survey.new([town()], [Measure { name: "age", goal: :absolute(bad) }]) fails :bad_goal(
    "age"
  )
  expect Survey.new([town()], [Measure { name: "age", goal: :relative(bad) }]) fails :bad_goal(
    "age"
  )
  expect Survey.new([town()], [income()], bad) fails :bad_confidence
  expect Survey.new([town()], [income()], 1.0) fails :bad_confidence
}

test "a setup with two faults is refused for its groups, then its confidence, then a size" {
  expect Survey.new([], []) fails :no_groups
  expect Survey.new([Group { ..town(), size: 0 }], [income()], 1.0) fails :bad_confidence
  expect Survey.new([Group { ..town(), size: 0, minimum: 0 }], [income()]) fails :bad_size("town")
}

test "the population has to fit in an Int" {
  world = Group { name: "world", size: Int.max_value() }
  expect Survey.new([world], [income()]) succeeds
  expect Survey.new([world, town()], [income()]) fails :population_too_large
}

test "reports add up to a group's spread, response rate and cost per answer" {
  age = Measure { name: "age", goal: :absolute(1.0) }
  var survey = Survey.new([Group { name: "farms", size: 100 }, town()], [income(), age])
  survey.report("town", [[2.0, 30.0]], nonresponses: 3, cost: 50)
  expect survey.groups()[1].means[0] == 2.0 and survey.groups()[1].spreads[0] is none

  survey.report("town", [[4.0, 40.0], [6.0, 50.0]], nonresponses: 1, cost: 20)
  expect survey.groups()[1] == GroupSummary {
    name: "town",
    weight: 0.75,
    answers: 3,
    nonresponses: 4,
    left: 293,
    spent: 70,
    response_rate: 0.5,
    cost_per_answer: 20.0,
    means: [4.0, 40.0],
    spreads: [2.0, 10.0],
  }

  expect survey.groups()[0].left == 100
}

test "a refused report changes nothing" {
  var survey = Survey.new([town()], [income()])
  survey.report("town", [[1.0]], nonresponses: 297, cost: 5)
  before = survey.groups()
  expect survey.report("city", [[1.0]], cost: 1) fails :unknown_group("city")
  expect survey.report("town", [[1.0]], nonresponses: -1, cost: 1) fails :negative_nonresponses
  expect survey.report("town", [[1.0]], cost: -1) fails :negative_cost
  expect survey.report("town", [[1.0]], nonresponses: 2, cost: 1) fails :too_many_members(2)
  expect survey.report("town", [[1.0]], Int.max_value(), cost: 1) fails :too_many_members(2)
  expect survey.report("town", [[1.0]], cost: Int.max_value()) fails :total_cost_too_large
  expect survey.report("town", [[1.0], []], cost: 1) fails :wrong_value_count(1)
  expect survey.report("town", [[1.0, 2.0]], cost: 1) fails :wrong_value_count(0)
  bad = each(F64.nan(), F64.infinity(), -1e101)
  expect survey.report("town", [[1.0], [bad]], cost: 1) fails :bad_value(1)
  expect survey.groups() == before

  survey.report("town", [[1.0]], nonresponses: 1, cost: 0)
  expect survey.groups()[0].left == 0
}

test "a report with negative nonresponses and a negative cost is refused for the nonresponses" {
  var survey = Survey.new([town()], [income()])
  expect survey.report("town", [], nonresponses: -1, cost: -1) fails :negative_nonresponses
}

test "a failure says what was wrong, and where" {
  expect "{SetupError.bad_size("town")}" == "the size of town must be at least 1"
  expect "{ReportError.wrong_value_count(3)}" == "answer 3 must have one value for each measure"
  expect "{EstimateError.no_answers("town")}" == "there's no estimate until town has an answer"
  expect "{NegativeBudget {}}" == "a wave's budget can't be negative"
}

test "every answer of a large report counts toward the mean and the spread" {
  count = 100_000
  age = Measure { name: "age", goal: :absolute(1.0) }
  var survey = Survey.new([Group { name: "city", size: 2 * count }], [income(), age])
  survey.report("city", List.filled_by(count, i => [F64(i), -2.0 * F64(i)].map(x => x)), cost: 0)

  // The numbers below n have a mean of (n - 1) / 2, and a variance of n (n + 1) / 12.
  n = F64(count)
  city = survey.groups()[0]
  expect city.means == [(n - 1.0) / 2.0, 1.0 - n]
  expect city.spreads[0] is some(spread) and (spread - (n * (n + 1.0) / 12.0).sqrt()).abs() < 1e-6
  expect city.spreads[1] == city.spreads[0].map(spread => 2.0 * spread)
}

test "a report counts the same whole or in two parts" (values: List<i16>, cut: u8, silent: u8) {
  answers = values.map(value => List.filled(1, F64(value) / 7.0))
  at = Int(cut) % (answers.size + 1)
  var whole = Survey.new([Group { name: "city", size: 1_000_000 }], [income()])
  var parts = copy whole
  whole.report("city", answers, Int(silent) + 1, cost: 30)
  parts.report("city", answers[..at], 1, cost: 10)
  parts.report("city", answers[at..], Int(silent), cost: 20)
  expect parts.groups() == whole.groups()
}

test "the ends of each range are allowed" {
  hermit = Group { name: "", size: 1, minimum: 1, max_cost: 1, response_guess: 1e-300 }
  wide = Measure { name: "", goal: :relative(F64.max_value()), spread_guess: largest_value }
  var survey = Survey.new([hermit], [wide])
  survey.report("", [[each(largest_value, -largest_value)]], cost: Int.max_value())
  expect survey.outlook() == :done
}

test "a response rate stays above 0, however small its guess" {
  var survey = Survey.new([Group { ..town(), response_guess: 5e-324 }], [income()])
  survey.report("town", [], nonresponses: 3, cost: 0)
  rate = survey.groups()[0].response_rate
  expect rate > 0.0 and survey.groups()[0].cost_per_answer == 1.0 / rate
}
