// The rules, tried from outside on odd surveys. Nothing here knows how a wave is planned.
import strata { Goal, Group, Measure, Segment, SegmentGoal, Survey }

table Magnitude | value: F64 {
  zero          | 0.0
  tiny          | 1e-160
  small         | 0.01
  one           | 1.0
  large         | 1e9
  largest       | 1e100
}

table Scale | factor: Int {
  few       | 1
  many      | 1000
  vast      | 1_000_000_000_000_000
}

data Sketch { size: u8, size_scale: Scale, minimum: u8, cost: u8, is_shy: Bool, has_max_cost: Bool }

data Reply {
  group: u8,
  values: List<(i8, i8)>,
  unit: Magnitude,
  nonresponses: u8,
  cost: u8,
  cost_scale: Scale,
}

type Sketches = List<Sketch> where 1 <= it.size <= 4
type Replies = List<Reply> where it.size <= 12

fn group_of(sketch: Sketch, position: Int) -> Group {
  Group {
    name: "g{position}",
    size: (Int(sketch.size) + 1) * sketch.size_scale.factor,
    minimum: Int(sketch.minimum) % 8 + 1,
    cost_guess: Int(sketch.cost) + 1,
    max_cost: if sketch.has_max_cost { 300 } else { none },
    response_guess: if sketch.is_shy { 1e-300 } else { 1.0 },
  }
}

fn check_wave(survey: Survey, groups: [Group], budget: Int) {
  wave = survey.next_wave(budget)
  expect wave.cost == wave.requests.sum(request => request.count * request.price) <= budget

  var has_short = false, has_extra = false
  for i, summary in survey.groups() {
    count = wave.requests[i].count
    expect 0 <= count <= groups[i].size - summary.answers - summary.nonresponses
    if summary.answers + count < groups[i].minimum and count < summary.left { has_short = true }
    if count > 0 and summary.answers + count > groups[i].minimum { has_extra = true }
    expect summary.weight == F64(groups[i].size) / F64(groups.sum(group => group.size))
  }

  expect not (has_short and has_extra)

  // A loop that asks for waves until it's done must never be left with nothing to ask for.
  needs_nothing = wave.is_empty() and wave.funding == :complete
  match survey.outlook() {
    :done => expect needs_nothing and ["x", "y"].all(name => survey.estimate(name).meets_goal())
    :on_track(cost) | :too_early(cost) =>
      expect cost >= 0.0 and cost.is_finite() and not needs_nothing
    :out_of_reach(cost) => expect cost >= 0.0 and cost.is_finite()
    :no_estimate(_) => expect survey.estimate("x") fails :no_answers(_)
  }
}

fn measures_of(goal: Magnitude, guess: Magnitude) -> List<Measure> {
  width = max(goal.value, 1e-320)
  [
    Measure { name: "x", goal: :absolute(width), spread_guess: guess.value },
    Measure { name: "y", goal: :relative(width) },
  ]
}

fn Reply.send(self, edit survey: Survey, groups: [Group]) {
  at = Int(@group) % groups.size
  left = survey.groups()[at].left
  answers = @values.first_items(left)
    .map(((x, y)) => { [x, y].map(value => F64(value) / 128.0 * @unit.value) })

  nonresponses = min(Int(@nonresponses), left - answers.size)
  survey.report(groups[at].name, answers, nonresponses, Int(@cost) * @cost_scale.factor)
}

test "the rules hold after any reports" (
  sketches: Sketches,
  replies: Replies,
  goal: Magnitude,
  guess: Magnitude,
  budget: u16,
) {
  set_time_limit(120s)
  groups = List.filled_by(sketches.size, i => group_of(sketches[i], i))
  var survey = Survey.new(groups, measures_of(goal, guess))
  for reply in replies {
    reply.send(edit survey, groups)
    check_wave(survey, groups, Int(budget))
    check_wave(survey, groups, Int.max_value())
  }
}

data SegmentSketch { covers: [Bool; 4], widths: [Magnitude?; 2], is_relative: Bool }

type SegmentSketches = List<SegmentSketch> where 1 <= it.size <= 3

fn segment_of(sketch: SegmentSketch, name: Str, groups: [Group]) -> Segment {
  var goals = List<SegmentGoal>()
  for at, measure in ["x", "y"] {
    width = max(sketch.widths[at]?.value else continue, 1e-320)
    goal = if sketch.is_relative { Goal.relative(width) } else { Goal.absolute(width) }
    goals.push(SegmentGoal { measure, goal })
  }

  chosen = List.filled_by(groups.size, i => i).filter(i => sketch.covers[i])
  Segment { name, groups: chosen.map(i => groups[i].name), goals }
}

fn check_goals(survey: Survey, groups: [Group], segments: [Segment]) {
  wave = survey.next_wave(Int.max_value())
  outlook = survey.outlook()
  for segment in segments {
    for each in segment.goals {
      if outlook is not :done { continue }
      estimate = survey.segment_estimate(segment.name, each.measure)
      expect estimate.goal_margin is some(widest) and estimate.margin <= widest
    }
  }

  // Once the minimums are met, a group is only asked for the sake of an unmet goal that covers it.
  summaries = survey.groups()
  for i, summary in summaries {
    if summary.answers < groups[i].minimum and summary.left > 0 { return }
  }

  unmet = survey.goals().filter(goal => goal.state is :on_track | :too_early | :out_of_reach)
  for request in wave.requests.filter(each => each.count > 0) {
    expect unmet.any(goal => match goal.segment {
      some(name) => segments.any(each => each.name == name and each.groups.has(request.group))
      none => true
    })
  }

  // And a goal that can still be met is never left with nothing to ask for.
  if unmet.any(goal => goal.state is not :out_of_reach) {
    expect not wave.is_empty() or wave.funding != :complete
  }

  if outlook is :no_estimate(_) { return }
  expect (outlook is :done) == unmet.is_empty()
  expect (outlook is :out_of_reach(_)) == unmet.any(goal => goal.state is :out_of_reach)
}

test "the rules hold with any segments" (
  sketches: Sketches,
  segment_sketches: SegmentSketches,
  pilots: [Reply; 4],
  replies: Replies,
  goal: Magnitude,
  guess: Magnitude,
  budget: u16,
) {
  set_time_limit(120s)
  groups = List.filled_by(sketches.size, i => group_of(sketches[i], i))
  var survey = Survey.new(groups, measures_of(goal, guess)), segments = List<Segment>()
  for i in 0..groups.size {
    Reply { ..pilots[i], group: u8(i) }.send(edit survey, groups)
  }

  for at, sketch in segment_sketches {
    segment = segment_of(sketch, "s{at}", groups)
    if segment.groups.is_empty() { continue }
    before = copy survey
    survey.add_segment(segment)
    segments.push(segment)
    expect survey.goals().starts_with(before.goals())
    if segment.goals.is_empty() {
      expect survey.next_wave(Int(budget)) == before.next_wave(Int(budget))
      expect survey.outlook() == before.outlook()
    }
  }

  for reply in replies {
    reply.send(edit survey, groups)
    check_wave(survey, groups, Int(budget))
    check_goals(survey, groups, segments)
  }
}

// The two surveys differ only in that the first has these groups' wave limits.
fn check_limits(survey: Survey, free: Survey, groups: [Group], budget: Int) {
  wave = survey.next_wave(budget)
  uncut = free.next_wave(budget)
  limits = groups.map(group => group.wave_limit else Int.max_value())
  var is_cut = false
  for i, request in wave.requests {
    expect request.count <= limits[i] and request.price == uncut.requests[i].price
    if uncut.requests[i].count > limits[i] { is_cut = true }
  }

  if is_cut { expect wave.funding != :complete } else { expect wave == uncut }

  // With no limits, this is what each group would be asked, unless even this budget runs out.
  needed = free.next_wave(Int.max_value())
  if needed.requests.any(request => request.price > Int.max_value() - needed.cost) { return }
  for i, request in wave.requests { expect request.count <= needed.requests[i].count }

  // Unless some minimum is in doubt, money is only left over if nobody has a use for it.
  for i, summary in survey.groups() {
    if summary.answers < groups[i].minimum and summary.left > 0 { return }
  }

  for i, request in wave.requests {
    expect request.count == min(needed.requests[i].count, limits[i])
      or request.price > budget - wave.cost
  }
}

// Half of the limits are low enough to cut into a minimum.
fn limit_of(drawn: u8) -> Int {
  if drawn % 2 == 0 { Int(drawn) / 2 % 8 + 1 } else { Int(drawn) }
}

test "wave limits cut only what's over them, and change nothing but waves" (
  sketches: Sketches,
  limits: [u8?; 4],
  segment_sketch: SegmentSketch,
  pilots: [Reply; 4],
  replies: Replies,
  goal: Magnitude,
  guess: Magnitude,
  budget: u16,
) {
  set_time_limit(120s)
  free_groups = List.filled_by(sketches.size, i => group_of(sketches[i], i))
  groups = List.filled_by(sketches.size, i => {
    Group { ..free_groups[i], wave_limit: limits[i].map(drawn => limit_of(drawn)) }
  })

  measures = measures_of(goal, guess)
  var survey = Survey.new(groups, measures), free = Survey.new(free_groups, measures)
  segment = segment_of(segment_sketch, "s", groups)
  if not segment.groups.is_empty() {
    survey.add_segment(segment)
    free.add_segment(segment)
  }

  for reply in List.filled_by(groups.size, i => Reply { ..pilots[i], group: u8(i) }) + replies {
    reply.send(edit survey, groups)
    reply.send(edit free, groups)
    expect survey.groups() == free.groups() and survey.goals() == free.goals()
    expect survey.outlook() == free.outlook()
    for each_budget in [Int(budget), Int.max_value()] {
      check_wave(survey, groups, each_budget)
      check_limits(survey, free, groups, each_budget)
    }
  }
}
