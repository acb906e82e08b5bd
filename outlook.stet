// The outlook: whether a survey is done, and if not, what the rest is expected to cost.
part of strata

// Where a survey stands. A remaining cost includes the next wave, and is in the unit of the
// reports.
pub type Outlook =
  // Every goal is met, the segments' too, and every group has its minimum or has nobody left.
  | done
  | on_track(remaining_cost: F64)
  // Too little is known to say what the goals will cost, so this is just for the next step.
  | too_early(cost_of_next_step: F64)
  // So many don't respond that no further requests are expected to meet a goal. The cost is for
  // meeting the other goals, and getting that margin within a tenth of the best that's possible.
  | out_of_reach(remaining_cost: F64)
  // Everyone in this group has been asked and nobody answered, so there can be no overall estimate.
  // Waves go on toward the goals of the segments that it isn't in.
  | no_estimate(group: Text)

Outlook is Shown {
  fn text(self) -> Text {
    match self {
      :done => "done"
      :on_track(cost) => "on track, with about {cost.to_fixed(0)} to spend"
      :too_early(cost) =>
        "too early to tell, with about {cost.to_fixed(0)} to spend on the next step"
      :out_of_reach(cost) => "a goal is out of reach, with about {cost.to_fixed(0)} to spend"
      :no_estimate(group) => "no estimate, since nobody in {group} answered"
    }
  }
}

pub fn Survey.outlook(self) -> Outlook {
  claim (result is :done)
    == ((every each in @strata { each.answers > 0 and owed(each) == 0 })
      and every scope in @scopes() {
        every measure, wanted in scope.goals {
          if wanted is some(goal) {
            typical = @typical_variances()[measure]
            estimate = @figure(@strata_at(scope.groups), measure, typical).against(goal)
            estimate.margin <= estimate.goal_margin
          }
        }
      })

  // It's never done while nothing is known of some measure's spread.
  claim if result is :done {
    every measure in 0..@measures.size { not @is_in_the_dark(measure) }
  }

  if @strata.first_where(each => each.answers == 0 and each.left() == 0) is some(lost) {
    return :no_estimate(lost.group.name)
  }

  if @is_done() { return :done }

  plan = @plan()
  var cost = 0.0
  for i, each in @strata { cost += F64(plan.demands[i].most) * each.cost_per_request() }
  if plan.is_out_of_reach { return :out_of_reach(cost) }
  if plan.is_blind { :too_early(cost) } else { :on_track(cost) }
}

fn Survey.is_done(self) -> Bool {
  if @strata.any(each => each.answers == 0 or each.shortfall() > 0) { return false }
  typicals = @typical_variances()
  for scope in @scopes() {
    if not @meets_goals(scope, typicals) { return false }
  }

  true
}

// This is for a scope in which every group has an answer.
fn Survey.meets_goals(self, scope: Scope, typicals: [F64?]) -> Bool {
  require typicals.size == scope.goals.size
  proved require @fits(scope)

  claim result == every measure, wanted in scope.goals {
    if wanted is some(goal) {
      @figure(@strata_at(scope.groups), measure, typicals[measure]).against(goal).meets_goal()
    }
  }

  // With no spread to go by, only a census meets a goal.
  claim if result {
    every measure, wanted in scope.goals {
      if wanted is some(goal) and goal.is_usable() and typicals[measure] is none {
        is_census(@strata_at(scope.groups))
      }
    }
  }

  // Copying every group would take longer than estimating from them.
  strata = if scope.segment is none { @strata } else { @strata_at(scope.groups) }
  for measure, wanted in scope.goals {
    goal = wanted else continue
    if not @figure(strata, measure, typicals[measure]).against(goal).meets_goal() { return false }
  }

  true
}
