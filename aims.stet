// Turns goals into aims: the margins that a plan is to reach, which aren't always the goals' own.
part of strata

// If no requests are expected to meet a goal, the survey settles for this many times the best
// margin that's possible. Chasing the last of it could use up the whole population.
const near_enough = 1.1

// What all the goals ask of a plan.
type Aims {
  covers: List<Cover>,
  // The least that each group is to be asked, whatever the aims need.
  floors: List<Demand>,
  // Whether some goal has no spread or no margin to steer by, so that a plan is just the next step.
  is_blind: Bool = false,
  is_out_of_reach: Bool = false,
}

fn Survey.set_aims(self, minimums: [Demand]) -> Aims {
  proved require minimums.size == @strata.size
    and every i, each in @strata { minimums[i].most == each.padded_shortfall() }

  claim @leaves_the_rest_alone(result.covers, result.floors)

  typicals = @typical_variances()
  have_minimums = @strata.all(each => each.shortfall() == 0)
  var covers = Map<List<Size>, Cover>(), aims = Aims { covers: [], floors: copy minimums }
  for scope in @scopes() {
    invariant @leaves_the_rest_alone(covers.values(), aims.floors)

    frame = Frozen.of(Frame(@strata, scope.groups, @confidence))
    prove if frame.strata.all(each => each.answers > 0) {
      every at in scope.groups { @has_goal_with_estimate(at) }
    }

    for measure, wanted in scope.goals {
      invariant @leaves_the_rest_alone(covers.values(), aims.floors)

      goal = wanted else continue
      standing = @standing(frame, measure, goal, typicals[measure])
      if standing.state is :too_early { aims.is_blind = true }
      if standing.state is :out_of_reach { aims.is_out_of_reach = true }
      if standing.aim is some(aim) {
        covers.get_or_insert(scope.groups, Cover { frame, aims: [] }).aims.push(aim)
      } else if standing.state is :too_early and have_minimums {
        // With no spread to steer by, all that can be done is to look further, by doubling.
        for at in scope.groups {
          aims.floors[at].most = min(@strata[at].asked(), @strata[at].left())
        }
      }
    }
  }

  aims.covers = covers.values()
  aims
}

// No floor is for more members than are left. A group that no goal with an estimate covers has no
// aim, and is still at its padded minimum.
spec fn Survey.leaves_the_rest_alone(self, covers: [Cover], floors: [Demand]) -> Bool {
  floors.size == @strata.size
    and are_parts_of(covers, @strata)
    and (every each in covers {
      every at in each.frame.groups { @has_goal_with_estimate(at) }
    })
    and every i, each in @strata {
      floors[i].most <= each.left()
        and (@has_goal_with_estimate(i) or floors[i].most == each.padded_shortfall())
    }
}

// There's no aim without an estimate, or without a spread to steer by.
type Standing { state: GoalState, estimate: Estimate? = none, aim: Aim? = none }

// Where a goal would stand if it were the only one, and the frame's groups the only groups.
fn Survey.standing(self, frame: Frame, measure: Size, goal: Goal, typical: F64?) -> Standing {
  claim if frame.strata.any(each => each.answers == 0) {
    result.state is :no_estimate and result.aim is none
  }

  if frame.strata.any(each => each.answers == 0) { return Standing { state: :no_estimate } }

  estimate = @figure(frame.strata, measure, typical).against(goal)
  if typical is some(variance) {
    return standing_with_aim(frame, goal, estimate, @samples(frame.strata, measure, variance))
  }

  if estimate.meets_goal() { return Standing { state: :met, estimate } }
  is_anyone_left = frame.strata.any(each => each.left() > 0)
  Standing { state: if is_anyone_left { :too_early } else { :out_of_reach }, estimate }
}

// This is for a goal that has a spread to steer by.
fn standing_with_aim(
  frame: Frame,
  goal: Goal,
  estimate: Estimate,
  take samples: List<Sample>,
) -> Standing {
  // Where asking everyone meets the goal with a tenth to spare, a better margin changes nothing.
  everyone = narrowest.forecast(frame, samples, frame.strata.map(each => each.left()))
  is_ample = near_enough * everyone.bar.margin() <= estimate.goal_margin
  best = if is_ample { everyone } else { narrowest.find(frame, samples) }
  (margin, state) = target(goal, estimate, best.bar.margin())
  aim = Aim { samples, margin, narrowest: if everyone.bar.margin() > margin { best } else { none } }
  Standing { state, estimate, aim }
}

// The margin to aim for, given the best that's possible. It's the goal's own, a step toward a goal
// that it's too early to know, or what's settled for when the goal is out of reach.
fn target(goal: Goal, estimate: Estimate, best: F64) -> (F64, GoalState) {
  settled = near_enough * best
  margin = if best <= estimate.goal_margin { estimate.goal_margin } else { settled }
  if estimate.meets_goal() { return (margin, :met) }

  // While an error bar spans zero, a fraction of the mean could be anything down to nothing. So the
  // next step is to halve the squared margin, for as long as the bar can still shrink.
  if goal is :relative(_) and estimate.margin >= estimate.mean.abs() and estimate.margin > settled {
    return (max(estimate.margin / (2.0).sqrt(), margin), :too_early)
  }

  (margin, if best <= estimate.goal_margin { :on_track } else { :out_of_reach })
}
