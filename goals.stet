// Where each goal stands, whether it's an overall one or a segment's.
part of strata

// A goal is in the first of these states that fits. The last three are what the outlook would say
// if this were the only goal, and its groups the only groups.
pub type GoalState =
  // A group that it covers has no answer.
  | no_estimate
  | met
  | out_of_reach
  | too_early
  | on_track

pub data GoalSummary {
  // This is none for an overall goal.
  segment: Text?,
  measure: Text,
  estimate: Estimate?,
  state: GoalState,
}

// Lists the overall goals, and then each segment's in the order that they were added. Each one's
// goals are in the measures' order.
pub fn Survey.goals(self) -> List<GoalSummary> {
  var summaries = List<GoalSummary>()
  typicals = @typical_variances()
  for scope in @scopes() {
    frame = @frame(scope.groups)
    for measure, wanted in scope.goals {
      goal = wanted else continue
      standing = @standing(frame, measure, goal, typicals[measure])
      summaries.push(GoalSummary {
        segment: scope.segment,
        measure: @measures[measure].name,
        estimate: standing.estimate,
        state: standing.state,
      })
    }
  }

  summaries
}

// There's no aim without an estimate, or without a spread to steer by.
type Standing { state: GoalState, estimate: Estimate? = none, aim: Aim? = none }

// Where a goal would stand if it were the only one, and the frame's groups the only groups.
fn Survey.standing(self, frame: Frame, measure: Size, goal: Goal, typical: F64?) -> Standing {
  claim if frame.strata.any(each => each.answers == 0) {
    result.state is :no_estimate and result.aim is none
  }

  if frame.strata.any(each => each.answers == 0) { return Standing { state: :no_estimate } }

  estimate = @figure(frame.strata, measure, typical).against(goal)
  aim = typical.map(
    variance => aim_for(frame, goal, estimate, @samples(frame.strata, measure, variance))
  )
  state: GoalState = match aim?.kind {
    _ if estimate.meets_goal() => :met
    some(:goal) => :on_track
    some(:step) => :too_early
    some(:fallback) => :out_of_reach
    none => if frame.strata.all(each => each.left() == 0) { :out_of_reach } else { :too_early }
  }

  Standing { state, estimate, aim }
}
