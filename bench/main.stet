// Times a wave for 50 regions by 20 kinds, with 10 measures. It fails if planning for a goal on
// every measure in every region and kind takes more than a few seconds.
import random
import strata { Group, Measure, Segment, SegmentGoal, Survey }

const regions = 50
const kinds = 20
const time_limit = 5s

fn group_name(region: Int, kind: Int) -> Text { "region {region}, kind {kind}" }

// Each group has twenty answers, and its own size, cost and spreads.
fn piloted(measures: [Measure]) -> Survey {
  var rng = random.new(1)
  groups = List.filled_by(regions * kinds, i => {
    Group { name: group_name(i / kinds, i % kinds), size: rng.between(200, 20_000) }
  })

  var survey = Survey.new(groups, measures)
  for group in groups {
    spreads = measures.map(_ => 5.0 + 15.0 * rng.float())
    answers = List.filled_by(20, _ => spreads.map(spread => 100.0 + spread * rng.normal()))
    survey.report(group.name, answers, cost: 20 * rng.between(1, 5))
  }

  survey
}

fn add_segments(edit survey: Survey, measures: [Measure]) {
  for region in 0..regions {
    groups = List.filled_by(kinds, kind => group_name(region, kind))
    survey.add_segment(Segment { name: "region {region}", groups, goals: goals_of(measures, 0.5) })
  }

  for kind in 0..kinds {
    groups = List.filled_by(regions, region => group_name(region, kind))
    survey.add_segment(Segment { name: "kind {kind}", groups, goals: goals_of(measures, 0.32) })
  }
}

fn goals_of(measures: [Measure], margin: F64) -> List<SegmentGoal> {
  measures.map(measure => SegmentGoal { measure: measure.name, goal: :absolute(margin) })
}

fn time_wave(label: Str, survey: Survey, budget: Int = Int.max_value()) -> Duration {
  start = Clock.monotonic()
  wave = survey.next_wave(budget)
  taken = Clock.monotonic() - start
  Console.print("{label}: planned a wave of {wave.cost} in {taken}")
  taken
}

fn main() -> u8 {
  for spread_guess in [0.0, 15.0] {
    measures = List.filled_by(10, i => Measure { name: "m{i}", goal: :absolute(0.1), spread_guess })
    var survey = piloted(measures)
    _ = time_wave("guess {spread_guess}, no segments", survey)
    add_segments(edit survey, measures)
    if survey.goals().any(goal => goal.state is not :on_track) { panic("every goal is unmet") }
    if time_wave("guess {spread_guess}, 70 segments", survey) > time_limit { return 1 }
    if time_wave("the same, on a short budget", survey, 50_000) > time_limit { return 1 }
  }

  0
}
