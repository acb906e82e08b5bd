// The rules, tried from outside on odd surveys. Nothing here knows how a wave is planned.
import strata { Group, Measure, Survey }

table Magnitude | value: F64 {
  zero          | 0.0
  tiny          | 1e-160
  small         | 0.01
  one           | 1.0
  large         | 1e9
  largest       | 1e100
}

table Scale | factor: Int {
  few       | 1
  many      | 1000
  vast      | 1_000_000_000_000_000
}

data Sketch { size: u8, size_scale: Scale, minimum: u8, cost: u8, is_shy: Bool, has_max_cost: Bool }

data Reply {
  group: u8,
  values: List<(i8, i8)>,
  unit: Magnitude,
  nonresponses: u8,
  cost: u8,
  cost_scale: Scale,
}

type Sketches = List<Sketch> where 1 <= it.size <= 4
type Replies = List<Reply> where it.size <= 12

fn group_of(sketch: Sketch, position: Int) -> Group {
  Group {
    name: "g{position}",
    size: (Int(sketch.size) + 1) * sketch.size_scale.factor,
    minimum: Int(sketch.minimum) % 8 + 1,
    cost_guess: Int(sketch.cost) + 1,
    max_cost: if sketch.has_max_cost { 300 } else { none },
    response_guess: if sketch.is_shy { 1e-300 } else { 1.0 },
  }
}

fn check_wave(survey: Survey, groups: [Group], budget: Int) {
  wave = survey.next_wave(budget)
  expect wave.cost == wave.requests.sum(request => request.count * request.price) <= budget

  var has_short = false, has_extra = false
  for i, summary in survey.groups() {
    count = wave.requests[i].count
    expect 0 <= count <= groups[i].size - summary.answers - summary.nonresponses
    if summary.answers + count < groups[i].minimum and count < summary.left { has_short = true }
    if count > 0 and summary.answers + count > groups[i].minimum { has_extra = true }
    expect summary.weight == F64(groups[i].size) / F64(groups.sum(group => group.size))
  }

  expect not (has_short and has_extra)

  // A loop that asks for waves until it's done must never be left with nothing to ask for.
  needs_nothing = wave.is_empty() and wave.funding == :complete
  match survey.outlook() {
    :done => expect needs_nothing and ["x", "y"].all(name => survey.estimate(name).meets_goal())
    :on_track(cost) | :too_early(cost) =>
      expect cost >= 0.0 and cost.is_finite() and not needs_nothing
    :out_of_reach(cost) => expect cost >= 0.0 and cost.is_finite()
    :no_estimate(_) => expect survey.estimate("x") fails :no_answers(_)
  }
}

test "the rules hold after any reports" (
  sketches: Sketches,
  replies: Replies,
  goal: Magnitude,
  guess: Magnitude,
  budget: u16,
) {
  set_time_limit(120s)
  groups = List.filled_by(sketches.size, i => group_of(sketches[i], i))
  width = max(goal.value, 1e-320)
  var survey = Survey.new(groups, [
    Measure { name: "x", goal: :absolute(width), spread_guess: guess.value },
    Measure { name: "y", goal: :relative(width) },
  ])

  for reply in replies {
    at = Int(reply.group) % groups.size
    left = survey.groups()[at].left
    answers = reply.values.first_items(left)
      .map(((x, y)) => { [x, y].map(value => F64(value) / 128.0 * reply.unit.value) })

    nonresponses = min(Int(reply.nonresponses), left - answers.size)
    survey.report(groups[at].name, answers, nonresponses, Int(reply.cost) * reply.cost_scale.factor)
    check_wave(survey, groups, Int(budget))
    check_wave(survey, groups, Int.max_value())
  }
}
