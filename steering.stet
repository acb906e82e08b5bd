// Works out all the requests that the goals are expected to need, whatever the budget.
part of strata

// If no requests are expected to meet a goal, the survey settles for this many times the best
// margin that's possible. Chasing the last of it could use up the whole population.
const near_enough = 1.1

type Plan {
  // One for each group, which includes what it needs for its minimum.
  demands: List<Demand>,
  // How each unmet goal would spend a short budget.
  courses: List<Course>,
  // Whether some goal has no spread or no margin to steer by, so that this is just the next step.
  is_blind: Bool,
  is_out_of_reach: Bool,
}

// What a plan has to do for one goal.
type Aim {
  samples: List<Sample>,
  margin: F64,
  kind: AimKind,
  // If asking everyone would miss the margin, this is where the bar is narrowest.
  turn: Forecast?,
}

// Whether the aim has no use for more answers, as it's met or they've taken it past its turn.
// Unlike being met, that stays true as more are added, so it can be searched for.
fn Aim.stops_at(self, bar: ErrorBar) -> Bool {
  bar.margin() <= @margin or (@turn is some(turn) and bar.standard_error < turn.bar.standard_error)
}

// The margin is the goal's own, a step toward a goal that isn't known yet, or what's settled for.
type AimKind = goal | step | fallback

fn Survey.plan(self) -> Plan {
  claim result.demands.size == @strata.size
  claim every i, each in @strata { result.demands[i].most <= each.left() }
  claim if @strata.any(each => each.answers == 0 and each.left() > 0) {
    every i, each in @strata { result.demands[i].most == each.padded_shortfall() }
  }

  claim every i, each in @strata {
    @has_goal_with_estimate(i) or result.demands[i].most == each.padded_shortfall()
  }

  var floors = @strata.map(each => demand(each, each.padded_shortfall(), @weight(each)))
  if @strata.any(each => each.answers == 0 and each.left() > 0) {
    return Plan { demands: floors, courses: [], is_blind: true, is_out_of_reach: false }
  }

  typicals = @typical_variances()
  have_minimums = @strata.all(each => each.shortfall() == 0)
  var aims = Map<List<Size>, List<Aim>>(), is_blind = false, is_out_of_reach = false
  for scope in @scopes() {
    invariant @leaves_the_rest_alone(aims, floors)
    invariant every i, each in @strata { floors[i].most <= each.left() }

    frame = @frame(scope.groups)
    prove if frame.strata.all(each => each.answers > 0) {
      every at in scope.groups { @has_goal_with_estimate(at) }
    }

    for measure, wanted in scope.goals {
      invariant @leaves_the_rest_alone(aims, floors)
      invariant every i, each in @strata { floors[i].most <= each.left() }

      goal = wanted else continue
      standing = @standing(frame, measure, goal, typicals[measure])
      if standing.state is :too_early { is_blind = true }
      if standing.state is :out_of_reach { is_out_of_reach = true }
      if standing.aim is some(aim) {
        aims.get_or_insert(scope.groups, []).push(aim)
      } else if standing.state is :too_early and have_minimums {
        // With no spread to steer by, all that can be done is to look further, by doubling.
        for at in scope.groups {
          floors[at].most = min(@strata[at].asked(), @strata[at].left())
        }
      }
    }
  }

  (demands, courses) = @raised_within_turns(aims, floors)
  Plan { demands, courses, is_blind, is_out_of_reach }
}

// A group that no goal with an estimate covers has no aim, and is still at its padded minimum.
spec fn Survey.leaves_the_rest_alone(
  self,
  aims: Map<List<Size>, List<Aim>>,
  floors: [Demand],
) -> Bool {
  floors.size == @strata.size
    and every groups, _ in aims {
      every at in groups { @has_goal_with_estimate(at) }
    }
    and every i, each in @strata {
      @has_goal_with_estimate(i) or floors[i].most == each.padded_shortfall()
    }
}

fn aim_for(frame: Frame, goal: Goal, estimate: Estimate, take samples: List<Sample>) -> Aim {
  // Where asking everyone meets the goal with a tenth to spare, a better margin changes nothing.
  everyone = narrowest.forecast(frame, samples, frame.strata.map(each => each.left()))
  is_ample = near_enough * everyone.bar.margin() <= estimate.goal_margin
  best = if is_ample { everyone } else { narrowest.find(frame, samples) }
  (margin, kind) = target(goal, estimate, best.bar.margin())
  Aim { samples, margin, kind, turn: if everyone.bar.margin() > margin { best } else { none } }
}

// The margin to aim for, given the best that's possible.
fn target(goal: Goal, estimate: Estimate, best: F64) -> (F64, AimKind) {
  settled = near_enough * best
  margin = if best <= estimate.goal_margin { estimate.goal_margin } else { settled }
  if estimate.meets_goal() { return (margin, :goal) }

  // While an error bar spans zero, a fraction of the mean could be anything down to nothing. So the
  // next step is to halve the squared margin, for as long as the bar can still shrink.
  if goal is :relative(_) and estimate.margin >= estimate.mean.abs() and estimate.margin > settled {
    return (max(estimate.margin / (2.0).sqrt(), margin), :step)
  }

  (margin, if best <= estimate.goal_margin { :goal } else { :fallback })
}

// The aims that the floors aren't expected to meet.
fn unmet_aims(frame: Frame, aims: [Aim], floors: [Demand]) -> List<Aim> {
  aims.filter(aim => frame.bar_after(aim.samples, i => floors[i].most).margin() > aim.margin)
}

// Raises the floors along the cheapest mix of answers, until every aim is expected to be met.
fn raised_to_meet(frame: Frame, unmet: [Aim], floors: [Demand]) -> List<Demand> {
  require floors.size == frame.strata.size

  claim result.size == frame.strata.size
  claim every i, each in frame.strata { result[i].most <= max(each.left(), floors[i].most) }

  rooms = List.filled_by(frame.strata.size, i => room(frame.strata[i], floors[i].most))
  used_up = unmet.map(aim => used_up_by(frame, aim, floors))
  today = raised_cheaply(frame, rooms, unmet, unmet.map(aim => aim.samples), used_up, floors)
  if not unmet.any(aim => aim.samples.any(sample => sample.has_stand_in())) { return today }

  // Today's variances say who should go first. But by them, a stand-in calls for answers that will
  // be worth little once it has faded, so where each group should stop is worked out again.
  faded = unmet.map(aim => frame.faded(aim.samples, today))
  later = raised_cheaply(frame, rooms, unmet, faded, used_up, floors)
  if cost_of(today, rooms) <= cost_of(later, rooms) { return today }
  List.filled_by(frame.strata.size, i => Demand { ..today[i], most: later[i].most })
}

// Whether each group would have nobody left once this aim was met by Neyman's allocation. That's
// without caution, which could itself use up a group that the aim has little need of.
fn used_up_by(frame: Frame, aim: Aim, floors: [Demand]) -> List<Bool> {
  open = plain_demands(frame, aim)
  level = level_to_meet(frame, [aim], open, floors, tolerance: 1e-3)
  List.filled_by(
    frame.strata.size,
    i => max(floors[i].most, open[i].requests_at(level)) >= open[i].most,
  )
}

// Open demands at the paces of Neyman's allocation, with no caution. A group with nobody left gets
// no pace, or its spread and cost could decide who ties with it.
fn plain_demands(frame: Frame, aim: Aim) -> List<Demand> {
  open_demands(frame, List.filled_by(frame.strata.size, i => {
    if frame.strata[i].left() == 0 { return 0.0 }
    sample = aim.samples[i]
    sample.weight * sample.variance.sqrt() / frame.strata[i].cost_per_answer().sqrt()
  }))
}

// Raises the floors along the cheaper of two mixes. Each aim has the samples to steer it by, and
// the groups that it would use up.
fn raised_cheaply(
  frame: Frame,
  rooms: [Room],
  aims: [Aim],
  samples: [List<Sample>],
  used_up: [List<Bool>],
  floors: [Demand],
) -> List<Demand> {
  require floors.size == frame.strata.size

  claim result.size == frame.strata.size
  claim every i, each in frame.strata { result[i].most <= max(each.left(), floors[i].most) }

  used_up_by_any = List.filled_by(frame.strata.size, i => used_up.any(groups => groups[i]))
  needs =
    List.filled_by(aims.size, at => need_of(frame, aims[at], samples[at], rooms, used_up_by_any))
  balanced = raised_along(frame, open_demands(frame, balance.paces(rooms, needs)), aims, floors)
  if aims.size == 1 { return balanced }

  // The balance knows nothing of whole requests, or of how few answers widen a bar. So it can
  // slight a small group that one aim depends on, and then all the groups are raised to make up for
  // that.
  alone = List.filled_by(aims.size, at => need_of(frame, aims[at], samples[at], rooms, used_up[at]))
  overlaid = raised_along(frame, overlaid_mix(frame, rooms, aims, alone, floors), aims, floors)
  if cost_of(overlaid, rooms) < cost_of(balanced, rooms) { overlaid } else { balanced }
}

// The mix in which each group has the most answers that any one aim would give it by itself. It
// stops there, unless those leave an aim unmet.
fn overlaid_mix(
  frame: Frame,
  rooms: [Room],
  aims: [Aim],
  needs: [Need],
  floors: [Demand],
) -> List<Demand> {
  claim are_within_reach(frame, result)

  var paces = List.filled(frame.strata.size, 0.0)
  var requests = List.filled(frame.strata.size, Count(0))
  for at, aim in aims {
    open = open_demands(frame, balance.paces(rooms, [needs[at]]))
    level = level_to_meet(frame, [aim], open, floors)
    for i, alone in raised_to(frame, level, open, [aim], floors) {
      paces[i] = max(paces[i], level * alone.pace)
      requests[i] = max(requests[i], alone.most)
    }
  }

  open = open_demands(frame, paces)
  stopped =
    List.filled_by(open.size, i => Demand { ..open[i], most: min(open[i].most, requests[i]) })
  if unmet_aims(frame, aims, stopped).is_empty() { stopped } else { open }
}

// There's a demand for each group, for no more members than it has left.
spec fn are_within_reach(frame: Frame, demands: [Demand]) -> Bool {
  demands.size == frame.strata.size
    and every i, each in frame.strata { demands[i].most <= each.left() }
}

// Raises the floors at the open demands' paces, until every aim is expected to be met.
fn raised_along(frame: Frame, open: [Demand], aims: [Aim], floors: [Demand]) -> List<Demand> {
  raised_to(frame, level_to_meet(frame, aims, open, floors), open, aims, floors)
}

// Raises the floors to this level, but for what the aims can spare of groups that tie.
fn raised_to(
  frame: Frame,
  level: F64,
  open: [Demand],
  aims: [Aim],
  floors: [Demand],
) -> List<Demand> {
  claim result.size == frame.strata.size
  claim every i, each in result { each.most <= max(open[i].most, floors[i].most) }

  raised = List.filled_by(frame.strata.size, i => {
    Demand { ..open[i], most: max(floors[i].most, open[i].requests_at(level)) }
  })

  tied = cart.tied(raised, floors)
  if tied.is_empty() { return raised }
  whole = Cover {
    groups: List.filled_by(raised.size, i => i),
    frame: frame.by_itself(),
    aims: copy aims,
  }

  without_spares([whole], tied, raised)
}

// Demands that go on at these paces until nobody is left.
fn open_demands(frame: Frame, paces: [F64]) -> List<Demand> {
  List.filled_by(frame.strata.size, i => {
    demand(frame.strata[i], frame.strata[i].left(), max(paces[i], F64.smallest_normal()))
  })
}

fn level_to_meet(
  frame: Frame,
  aims: [Aim],
  open: [Demand],
  floors: [Demand],
  tolerance: F64 = cart.tie_width,
) -> F64 {
  search.first_where(
    level => aims.all(aim => {
      aim.stops_at(
        frame.bar_after(aim.samples, i => max(floors[i].most, open[i].requests_at(level)))
      )
    }),
    tolerance,
  )
}

fn cost_of(demands: [Demand], rooms: [Room]) -> F64 {
  var cost = 0.0
  for i, each in demands { cost += F64(each.most) * each.response_rate * rooms[i].cost }

  cost
}

fn room(member: Stratum, floor: Count) -> Room {
  Room {
    cost: member.cost_per_answer(),
    fewest: member.answers_after(floor),
    most: member.answers_after(member.left()),
  }
}

// The samples are the ones to steer by: the aim's own, or those once faded.
fn need_of(frame: Frame, aim: Aim, samples: [Sample], rooms: [Room], used_up: [Bool]) -> Need {
  everyone = frame.bar_after(aim.samples, i => frame.strata[i].left())
  multiplier = aim.turn?.bar.multiplier else everyone.multiplier
  slack = (aim.margin / multiplier).powi(2) - everyone.standard_error.powi(2)
  Need { loads: cautious_loads(samples, rooms, used_up), slack: max(slack, 0.0) }
}

// A few answers can make a group look steadier than it is, and then it wouldn't get the answers
// that would show otherwise. So for steering, a low variance is mixed with one answer's worth of
// the average spread. A group with no room for more answers has nothing to be steered.
fn cautious_loads(samples: [Sample], rooms: [Room], used_up: [Bool]) -> List<F64> {
  average = average_spread(samples, rooms, used_up)
  List.filled_by(samples.size, i => {
    if rooms[i].fewest >= rooms[i].most { return 0.0 }
    sample = samples[i]
    cautious = sample.variance + max(average * average - sample.variance, 0.0) / sample.answers
    sample.weight * sample.weight * cautious
  })
}

// Averaged this way, caution about n answers adds at most 1 / √n to what the goal costs. An average
// of variances has no such limit, since one small, wild group can make up nearly all of it. Nor has
// one that counts a group that will be used up, whose cost stops short of what its spread calls
// for.
fn average_spread(samples: [Sample], rooms: [Room], used_up: [Bool]) -> F64 {
  var total = 0.0, weights = 0.0
  for i, sample in samples {
    if used_up[i] { continue }
    weight = sample.weight * rooms[i].cost.sqrt()
    total += weight * sample.variance.sqrt()
    weights += weight
  }

  if weights > 0.0 { total / weights } else { 0.0 }
}
