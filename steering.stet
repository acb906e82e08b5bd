// Works out all the requests that the goals are expected to need, whatever the budget.
part of strata

type Plan {
  // One for each group, which includes what it needs for its minimum.
  demands: List<Demand>,
  // How each unmet goal would spend a short budget.
  courses: List<Course>,
  // Whether some goal has no spread or no margin to steer by, so that this is just the next step.
  is_blind: Bool,
  is_out_of_reach: Bool,
}

fn Survey.plan(self) -> Plan {
  claim result.demands.size == @strata.size
  claim every i, each in @strata { result.demands[i].most <= each.left() }
  claim if @strata.any(each => each.answers == 0 and each.left() > 0) {
    every i, each in @strata { result.demands[i].most == each.padded_shortfall() }
  }

  claim every i, each in @strata {
    @has_goal_with_estimate(i) or result.demands[i].most == each.padded_shortfall()
  }

  minimums = @strata.map(each => demand(each, each.padded_shortfall(), @weight(each)))
  if @strata.any(each => each.answers == 0 and each.left() > 0) {
    return Plan { demands: minimums, courses: [], is_blind: true, is_out_of_reach: false }
  }

  Aims { covers, floors, is_blind, is_out_of_reach } = @set_aims(minimums)
  (demands, courses) = @raised_within_turns(covers, floors)
  Plan { demands, courses, is_blind, is_out_of_reach }
}
