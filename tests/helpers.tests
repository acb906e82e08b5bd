// Small things that many tests use: a budget, some values, a segment and shorter calls.
import strata { Goal, GoalState, Segment, SegmentGoal, Survey }

// A budget that covers all that a wave needs.
pub const plenty = 1_000_000_000_000

// Reports answers to a survey that has one measure.
pub fn report(
  edit survey: Survey,
  group: Str,
  values: [F64],
  nonresponses: Int = 0,
  cost: Int = 0,
) {
  survey.report(group, values.map(value => List.filled(1, value)), nonresponses, cost)
}

pub fn counts(survey: Survey, budget: Int) -> List<Int> {
  survey.next_wave(budget).requests.map(request => request.count)
}

pub fn states(survey: Survey) -> List<GoalState> { survey.goals().map(goal => goal.state) }

// An even number of values around 100 that have exactly this sample standard deviation.
pub fn spread_of(deviation: F64, count: Size) -> List<F64> {
  step = deviation * (F64(count - 1) / F64(count)).sqrt()
  List.filled_by(count, i => if i % 2 == 0 { 100.0 + step } else { 100.0 - step })
}

// The same around 0, for any number of values from two up. An odd one out is 0.
pub fn centered(deviation: F64, count: Size) -> List<F64> {
  paired = count - count % 2
  step = deviation * (F64(count - 1) / F64(paired)).sqrt()
  List.filled_by(count, i => if i == paired { 0.0 } else if i % 2 == 0 { step } else { -step })
}

// This many of each of two values.
pub fn halves(low: F64, high: F64, count: Size = 10) -> List<F64> {
  List.filled(count, low) + List.filled(count, high)
}

pub fn with_goal(name: Str, groups: [Text], goal: Goal, measure: Str = "kwh") -> Segment {
  Segment { name, groups: copy groups, goals: [SegmentGoal { measure, goal }] }
}
