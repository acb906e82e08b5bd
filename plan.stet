// Works out all the requests that the goals are expected to need, whatever the budget. This file
// gives the stages in order, and each stage's own file does its work.
//
//   1. Ask for the minimums.    That's all while a group with members left has no answer.
//   2. Set the aims.            aims.stet gives each goal a margin to aim for.
//   3. Plan apart.              planner/apart.stet plans for each set of groups by itself.
//   4. Plan together.           planner/together.stet makes one plan of those that share groups.
//   5. Rescue the missed aims.  planner/rescue.stet gives them a head start, and 3 and 4 run again.
//
// The other files in planner/ are the stages' tools, and cover.stet explains their types. A plan
// knows nothing of budgets or wave limits. waves.stet decides how much of it to ask for now.
part of strata

type Plan {
  // One for each group, which includes what it needs for its minimum.
  demands: List<Demand>,
  // How each unmet goal would spend a short budget.
  courses: List<Course>,
  // Whether some goal has no spread or no margin to steer by, so that this is just the next step.
  is_blind: Bool,
  is_out_of_reach: Bool,
}

fn Survey.plan(self) -> Plan {
  claim result.demands.size == @strata.size
  claim every i, each in @strata { result.demands[i].most <= each.left() }
  claim if @strata.any(each => each.answers == 0 and each.left() > 0) {
    every i, each in @strata { result.demands[i].most == each.padded_shortfall() }
  }

  claim every i, each in @strata {
    @has_goal_with_estimate(i) or result.demands[i].most == each.padded_shortfall()
  }

  minimums = @strata.map(each => demand(each, each.padded_shortfall(), @weight(each)))
  if @strata.any(each => each.answers == 0 and each.left() > 0) {
    return Plan { demands: minimums, courses: [], is_blind: true, is_out_of_reach: false }
  }

  Aims { covers, floors, is_blind, is_out_of_reach } = @set_aims(minimums)
  (cheapest, courses) = @plan_apart_and_together(covers, floors)
  demands = @rescue_missed_aims(covers, floors, cheapest)
  Plan { demands, courses, is_blind, is_out_of_reach }
}

// Raises the floors until every aim stops. There's a course for each cover that needs more.
fn Survey.plan_apart_and_together(
  self,
  covers: [Cover],
  floors: [Demand],
) -> (List<Demand>, List<Course>) {
  proved require floors.size == @strata.size and are_parts_of(covers, @strata)

  claim raises_only_for(covers, @strata, floors, result.0)

  unmet = unmet_covers(covers, floors)
  courses = apart.plan(unmet, floors)
  (together.plan(@strata, unmet, courses, floors), courses)
}

// The missed aims are met first, and the rest are planned on top. If those still widen a missed
// aim's bar, they prevail. So the new plan only counts if it misses fewer.
fn Survey.rescue_missed_aims(
  self,
  covers: [Cover],
  floors: [Demand],
  take cheapest: List<Demand>,
) -> List<Demand> {
  proved require are_parts_of(covers, @strata)
    and raises_only_for(covers, @strata, floors, cheapest)

  claim raises_only_for(covers, @strata, floors, result)

  missed = rescue.missed(covers, cheapest)
  if missed.is_empty() { return cheapest }
  (surer, _) = @plan_apart_and_together(covers, rescue.head_start(@strata, missed, floors))
  still_missed = rescue.missed(covers, surer)
  if still_missed.sum(cover => cover.aims.size) >= missed.sum(cover => cover.aims.size) {
    return cheapest
  }

  ending_at(cheapest, surer)
}
