// Where each goal stands, whether it's an overall one or a segment's.
part of strata

// A goal is in the first of these states that fits. The last three are what the outlook would say
// if this were the only goal, and its groups the only groups.
pub type GoalState =
  // A group that it covers has no answer.
  | no_estimate
  | met
  | out_of_reach
  | too_early
  | on_track

pub data GoalSummary {
  // This is none for an overall goal.
  segment: Text?,
  measure: Text,
  estimate: Estimate?,
  state: GoalState,
}

// Lists the overall goals, and then each segment's in the order that they were added. Each one's
// goals are in the measures' order.
pub fn Survey.goals(self) -> List<GoalSummary> {
  var summaries = List<GoalSummary>()
  typicals = @typical_variances()
  for scope in @scopes() {
    frame = Frame(@strata, scope.groups, @confidence)
    for measure, wanted in scope.goals {
      goal = wanted else continue
      standing = @standing(frame, measure, goal, typicals[measure])
      summaries.push(GoalSummary {
        segment: scope.segment,
        measure: @measures[measure].name,
        estimate: standing.estimate,
        state: standing.state,
      })
    }
  }

  summaries
}
