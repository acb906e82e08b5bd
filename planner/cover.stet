// What the planner works toward: an aim for each goal, gathered by the groups that they cover.
//
// A goal's groups are kept in four shapes, each with what one layer needs.
// - A Scope, in scopes.stet, is what the user asked for. The survey stores it.
// - A Frame is the groups as they stand today, with no goals. It forecasts their error bars.
// - A Cover is a frame with the aims of every scope that has just those groups.
// - A Course, in allocation/shares.stet, is a cover's own plan, by which it shares a short budget.
import ../allocation/cart { Demand }
import ../stats/stratified { ErrorBar, Sample }
import ../stratum { Count, Stratum }
import ./frame { Frame }
import ./narrowest { Forecast }

// What a plan has to do for one goal.
pub data Aim {
  // One for each of its frame's groups.
  samples: List<Sample>,
  margin: F64,
  // If asking everyone would miss the margin, this is where the bar is narrowest.
  narrowest: Forecast?,
}

// Whether the aim has no use for more answers, as it's met or they've taken it past its narrowest
// bar. Unlike being met, that stays true as more are added, so it's what searches look for.
pub fn Aim.stops_at(self, bar: ErrorBar) -> Bool {
  bar.margin() <= @margin
    or (@narrowest is some(best) and bar.standard_error < best.bar.standard_error)
}

// What the stages make plans for. The frame is frozen so that a cover with fewer of the aims can
// share it. As with a frame, a cover's methods go by its own order of groups.
pub data Cover { frame: Frozen<Frame>, aims: List<Aim> }

pub fn Cover.with_only(self, aim: Aim) -> Cover { Cover { frame: @frame, aims: [aim] } }

// Whether every aim stops once each group has this many answers in all.
pub fn Cover.stops_with(self, answers: fn(Size) -> F64) -> Bool {
  @aims.all(aim => aim.stops_at(@frame.bar_with(aim.samples, answers)))
}

// The aims that these demands aren't expected to meet. An aim that has stopped may be among them.
pub fn Cover.unmet_by(self, demands: [Demand]) -> Cover {
  claim identical(result.frame, @frame)

  aims =
    @aims.filter(aim => @frame.bar_after(aim.samples, i => demands[i].most).margin() > aim.margin)
  Cover { frame: @frame, aims }
}

// The same for demands on the whole survey, leaving out the covers that have no such aim.
pub fn unmet_covers(covers: [Cover], demands: [Demand]) -> List<Cover> {
  claim are_among(result, covers)

  var found = List<Cover>()
  for each in covers {
    rest = each.unmet_by(each.frame.pick(demands))
    if not rest.aims.is_empty() { found.push(rest) }
  }

  found
}

// Each of the covers has the frame of one of the others.
pub spec fn are_among(covers: [Cover], others: [Cover]) -> Bool {
  every each in covers {
    any other in others { identical(each.frame, other.frame) }
  }
}

pub spec fn are_parts_of(covers: [Cover], strata: [Stratum]) -> Bool {
  every each in covers { each.frame.is_part_of(strata) }
}

pub spec fn has_group(covers: [Cover], group: Int) -> Bool {
  any each in covers { each.frame.groups.has(group) }
}

// No group is raised beyond the members that it has left, or for an aim that doesn't cover it.
pub spec fn raises_only_for(
  covers: [Cover],
  strata: [Stratum],
  floors: [Demand],
  raised: [Demand],
) -> Bool {
  raised.size == floors.size == strata.size
    and (every i, each in strata { raised[i].most <= max(each.left(), floors[i].most) })
    and every i, floor in floors { raised[i].most == floor.most or has_group(covers, i) }
}
