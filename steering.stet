// Works out all the requests that the goals are expected to need, whatever the budget.
part of strata

type Plan {
  // One for each group, which includes what it needs for its minimum.
  demands: List<Demand>,
  // How each unmet goal would spend a short budget.
  courses: List<Course>,
  // Whether some goal has no spread or no margin to steer by, so that this is just the next step.
  is_blind: Bool,
  is_out_of_reach: Bool,
}

fn Survey.plan(self) -> Plan {
  claim result.demands.size == @strata.size
  claim every i, each in @strata { result.demands[i].most <= each.left() }
  claim if @strata.any(each => each.answers == 0 and each.left() > 0) {
    every i, each in @strata { result.demands[i].most == each.padded_shortfall() }
  }

  claim every i, each in @strata {
    @has_goal_with_estimate(i) or result.demands[i].most == each.padded_shortfall()
  }

  minimums = @strata.map(each => demand(each, each.padded_shortfall(), @weight(each)))
  if @strata.any(each => each.answers == 0 and each.left() > 0) {
    return Plan { demands: minimums, courses: [], is_blind: true, is_out_of_reach: false }
  }

  Aims { covers, floors, is_blind, is_out_of_reach } = @set_aims(minimums)
  (demands, courses) = @raised_within_turns(covers, floors)
  Plan { demands, courses, is_blind, is_out_of_reach }
}

// Raises the floors along the cheapest mix of answers, until every aim is expected to be met.
fn raised_to_meet(frame: Frame, unmet: [Aim], floors: [Demand]) -> List<Demand> {
  require floors.size == frame.strata.size

  claim result.size == frame.strata.size
  claim every i, each in frame.strata { result[i].most <= max(each.left(), floors[i].most) }

  rooms = List.filled_by(frame.strata.size, i => room(frame.strata[i], floors[i].most))
  used_up = unmet.map(aim => used_up_by(frame, aim, floors))
  today = raised_cheaply(frame, rooms, unmet, unmet.map(aim => aim.samples), used_up, floors)
  if not unmet.any(aim => aim.samples.any(sample => sample.has_stand_in())) { return today }

  // Today's variances say who should go first. But by them, a stand-in calls for answers that will
  // be worth little once it has faded, so where each group should stop is worked out again.
  faded = unmet.map(aim => frame.faded(aim.samples, today))
  later = raised_cheaply(frame, rooms, unmet, faded, used_up, floors)
  if cost_of(today, rooms) <= cost_of(later, rooms) { return today }
  List.filled_by(frame.strata.size, i => Demand { ..today[i], most: later[i].most })
}

// Whether each group would have nobody left once this aim was met by Neyman's allocation. That's
// without caution, which could itself use up a group that the aim has little need of.
fn used_up_by(frame: Frame, aim: Aim, floors: [Demand]) -> List<Bool> {
  open = plain_demands(frame, aim)
  level = level_to_meet(frame, [aim], open, floors, tolerance: 1e-3)
  List.filled_by(
    frame.strata.size,
    i => max(floors[i].most, open[i].requests_at(level)) >= open[i].most,
  )
}

// Open demands at the paces of Neyman's allocation, with no caution. A group with nobody left gets
// no pace, or its spread and cost could decide who ties with it.
fn plain_demands(frame: Frame, aim: Aim) -> List<Demand> {
  open_demands(frame, List.filled_by(frame.strata.size, i => {
    if frame.strata[i].left() == 0 { return 0.0 }
    sample = aim.samples[i]
    sample.weight * sample.variance.sqrt() / frame.strata[i].cost_per_answer().sqrt()
  }))
}

// Raises the floors along the cheaper of two mixes. Each aim has the samples to steer it by, and
// the groups that it would use up.
fn raised_cheaply(
  frame: Frame,
  rooms: [Room],
  aims: [Aim],
  samples: [List<Sample>],
  used_up: [List<Bool>],
  floors: [Demand],
) -> List<Demand> {
  require floors.size == frame.strata.size

  claim result.size == frame.strata.size
  claim every i, each in frame.strata { result[i].most <= max(each.left(), floors[i].most) }

  used_up_by_any = List.filled_by(frame.strata.size, i => used_up.any(groups => groups[i]))
  needs =
    List.filled_by(aims.size, at => need_of(frame, aims[at], samples[at], rooms, used_up_by_any))
  balanced = raised_along(frame, open_demands(frame, balance.paces(rooms, needs)), aims, floors)
  if aims.size == 1 { return balanced }

  // The balance knows nothing of whole requests, or of how few answers widen a bar. So it can
  // slight a small group that one aim depends on, and then all the groups are raised to make up for
  // that.
  alone = List.filled_by(aims.size, at => need_of(frame, aims[at], samples[at], rooms, used_up[at]))
  overlaid = raised_along(frame, overlaid_mix(frame, rooms, aims, alone, floors), aims, floors)
  if cost_of(overlaid, rooms) < cost_of(balanced, rooms) { overlaid } else { balanced }
}

// The mix in which each group has the most answers that any one aim would give it by itself. It
// stops there, unless those leave an aim unmet.
fn overlaid_mix(
  frame: Frame,
  rooms: [Room],
  aims: [Aim],
  needs: [Need],
  floors: [Demand],
) -> List<Demand> {
  claim are_within_reach(frame, result)

  var paces = List.filled(frame.strata.size, 0.0)
  var requests = List.filled(frame.strata.size, Count(0))
  for at, aim in aims {
    open = open_demands(frame, balance.paces(rooms, [needs[at]]))
    level = level_to_meet(frame, [aim], open, floors)
    for i, alone in raised_to(frame, level, open, [aim], floors) {
      paces[i] = max(paces[i], level * alone.pace)
      requests[i] = max(requests[i], alone.most)
    }
  }

  open = open_demands(frame, paces)
  stopped =
    List.filled_by(open.size, i => Demand { ..open[i], most: min(open[i].most, requests[i]) })
  if Cover { frame: Frozen.of(frame), aims: copy aims }.unmet_by(stopped).aims.is_empty() {
    stopped
  } else {
    open
  }
}

// There's a demand for each group, for no more members than it has left.
spec fn are_within_reach(frame: Frame, demands: [Demand]) -> Bool {
  demands.size == frame.strata.size
    and every i, each in frame.strata { demands[i].most <= each.left() }
}

// Raises the floors at the open demands' paces, until every aim is expected to be met.
fn raised_along(frame: Frame, open: [Demand], aims: [Aim], floors: [Demand]) -> List<Demand> {
  raised_to(frame, level_to_meet(frame, aims, open, floors), open, aims, floors)
}

// Raises the floors to this level, but for what the aims can spare of groups that tie.
fn raised_to(
  frame: Frame,
  level: F64,
  open: [Demand],
  aims: [Aim],
  floors: [Demand],
) -> List<Demand> {
  claim result.size == frame.strata.size
  claim every i, each in result { each.most <= max(open[i].most, floors[i].most) }

  raised = List.filled_by(frame.strata.size, i => {
    Demand { ..open[i], most: max(floors[i].most, open[i].requests_at(level)) }
  })

  ties.without_own_spares(Cover { frame: Frozen.of(frame), aims: copy aims }, floors, raised)
}

// Demands that go on at these paces until nobody is left.
fn open_demands(frame: Frame, paces: [F64]) -> List<Demand> {
  List.filled_by(frame.strata.size, i => {
    demand(frame.strata[i], frame.strata[i].left(), max(paces[i], F64.smallest_normal()))
  })
}

fn level_to_meet(
  frame: Frame,
  aims: [Aim],
  open: [Demand],
  floors: [Demand],
  tolerance: F64 = cart.tie_width,
) -> F64 {
  search.first_where(
    level => aims.all(aim => {
      aim.stops_at(
        frame.bar_after(aim.samples, i => max(floors[i].most, open[i].requests_at(level)))
      )
    }),
    tolerance,
  )
}

fn cost_of(demands: [Demand], rooms: [Room]) -> F64 {
  var cost = 0.0
  for i, each in demands { cost += F64(each.most) * each.response_rate * rooms[i].cost }

  cost
}

fn room(member: Stratum, floor: Count) -> Room {
  Room {
    cost: member.cost_per_answer(),
    fewest: member.answers_after(floor),
    most: member.answers_after(member.left()),
  }
}

// The samples are the ones to steer by: the aim's own, or those once faded.
fn need_of(frame: Frame, aim: Aim, samples: [Sample], rooms: [Room], used_up: [Bool]) -> Need {
  everyone = frame.bar_after(aim.samples, i => frame.strata[i].left())
  multiplier = aim.narrowest?.bar.multiplier else everyone.multiplier
  slack = (aim.margin / multiplier).powi(2) - everyone.standard_error.powi(2)
  Need { loads: cautious_loads(samples, rooms, used_up), slack: max(slack, 0.0) }
}

// A few answers can make a group look steadier than it is, and then it wouldn't get the answers
// that would show otherwise. So for steering, a low variance is mixed with one answer's worth of
// the average spread. A group with no room for more answers has nothing to be steered.
fn cautious_loads(samples: [Sample], rooms: [Room], used_up: [Bool]) -> List<F64> {
  average = average_spread(samples, rooms, used_up)
  List.filled_by(samples.size, i => {
    if rooms[i].fewest >= rooms[i].most { return 0.0 }
    sample = samples[i]
    cautious = sample.variance + max(average * average - sample.variance, 0.0) / sample.answers
    sample.weight * sample.weight * cautious
  })
}

// Averaged this way, caution about n answers adds at most 1 / √n to what the goal costs. An average
// of variances has no such limit, since one small, wild group can make up nearly all of it. Nor has
// one that counts a group that will be used up, whose cost stops short of what its spread calls
// for.
fn average_spread(samples: [Sample], rooms: [Room], used_up: [Bool]) -> F64 {
  var total = 0.0, weights = 0.0
  for i, sample in samples {
    if used_up[i] { continue }
    weight = sample.weight * rooms[i].cost.sqrt()
    total += weight * sample.variance.sqrt()
    weights += weight
  }

  if weights > 0.0 { total / weights } else { 0.0 }
}
