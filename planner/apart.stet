// The stage that plans each cover as if it were the only one, by choosing its cheapest mix.
import ../allocation/balance { Need, Room }
import ../allocation/cart { Demand }
import ../allocation/shares { Course }
import ../stats/stratified { Sample }
import ../stratum { Count }
import ./caution
import ./cover { Aim, Cover }
import ./demands { cost_of, ending_at, rooms_above }
import ./frame { Frame }
import ./levels
import ./ties

// Returns each cover's course. The floors are for the whole survey.
pub fn plan(covers: [Cover], floors: [Demand]) -> List<Course> {
  claim result.size == covers.size
  claim every at, each in covers { is_course_for(result[at], each.frame, floors) }

  covers.map(each => {
    Course { groups: each.frame.groups, demands: plan_alone(each, each.frame.pick(floors)) }
  })
}

// The course has the frame's groups, and raises none beyond the members that it has left.
pub spec fn is_course_for(course: Course, frame: Frame, floors: [Demand]) -> Bool {
  course.groups == frame.groups
    and course.demands.size == frame.groups.size
    and every i, at in frame.groups {
      at < floors.size and course.demands[i].most <= max(frame.strata[i].left(), floors[at].most)
    }
}

// From here on, every list is in the cover's own order.
fn plan_alone(cover: Cover, floors: [Demand]) -> List<Demand> {
  claim cover.frame.can_raise(floors, result)

  rooms = rooms_above(cover.frame.strata, floors)
  run_outs = cover.aims.map(aim => cover.frame.would_run_out(rough_plan(cover, aim, floors)))
  today = cheapest_plan(cover, cover.aims.map(aim => aim.samples), run_outs, rooms, floors)
  if not cover.aims.any(aim => aim.samples.any(sample => sample.has_stand_in())) { return today }

  // Today's variances say who should go first. But by them, a stand-in calls for answers that will
  // be worth little once it has faded, so where each group should stop is worked out again.
  faded = cover.aims.map(aim => cover.frame.faded(aim.samples, today))
  later = cheapest_plan(cover, faded, run_outs, rooms, floors)
  if cost_of(today, rooms) <= cost_of(later, rooms) { today } else { ending_at(today, later) }
}

// Caution has to know which groups would run out, before there's any plan to go by. So this meets
// the aim by Neyman's allocation, without the caution that could itself use up a group that the aim
// has little need of.
fn rough_plan(cover: Cover, aim: Aim, floors: [Demand]) -> List<Demand> {
  mix = levels.neyman_mix(cover.frame, aim)
  level = levels.stopping_level(cover.with_only(aim), mix, floors, tolerance: 1e-3)
  levels.at_level(level, mix, floors)
}

// Meets the aims by the cheaper of two mixes. For each aim, there are the samples to steer it by,
// and the groups that it would make run out.
fn cheapest_plan(
  cover: Cover,
  samples: [List<Sample>],
  run_outs: [List<Bool>],
  rooms: [Room],
  floors: [Demand],
) -> List<Demand> {
  claim cover.frame.can_raise(floors, result)

  for_any_aim = List.filled_by(rooms.size, i => run_outs.any(groups => groups[i]))
  needs = List.filled_by(cover.aims.size, at => {
    need_of(cover.frame, cover.aims[at], caution.loads(samples[at], rooms, for_any_aim))
  })

  balanced =
    levels.just_enough(cover, levels.open_mix(cover.frame, balance.paces(rooms, needs)), floors)
  if cover.aims.size == 1 { return balanced }

  // The balance knows nothing of whole requests, or of how few answers widen a bar. So it can
  // slight a small group that one aim depends on, and then all the groups are raised to make up for
  // that.
  own_needs = List.filled_by(cover.aims.size, at => {
    need_of(cover.frame, cover.aims[at], caution.loads(samples[at], rooms, run_outs[at]))
  })

  overlaid = levels.just_enough(cover, overlaid_mix(cover, own_needs, rooms, floors), floors)
  if cost_of(overlaid, rooms) < cost_of(balanced, rooms) { overlaid } else { balanced }
}

fn need_of(frame: Frame, aim: Aim, take loads: List<F64>) -> Need {
  everyone = frame.bar_after(aim.samples, i => frame.strata[i].left())
  multiplier = aim.narrowest?.bar.multiplier else everyone.multiplier
  slack = (aim.margin / multiplier).powi(2) - everyone.standard_error.powi(2)
  Need { loads, slack: max(slack, 0.0) }
}

// The mix in which each group has the most answers that any one aim would give it by itself. It
// stops there, unless those leave an aim unmet.
fn overlaid_mix(cover: Cover, needs: [Need], rooms: [Room], floors: [Demand]) -> List<Demand> {
  claim cover.frame.can_give(result)

  var paces = List.filled(rooms.size, 0.0), requests = List.filled(rooms.size, Count(0))
  for at, aim in cover.aims {
    alone = cover.with_only(aim)
    mix = levels.open_mix(cover.frame, balance.paces(rooms, [needs[at]]))
    level = levels.stopping_level(alone, mix, floors)
    for i, each in ties.without_own_spares(alone, floors, levels.at_level(level, mix, floors)) {
      paces[i] = max(paces[i], level * each.pace)
      requests[i] = max(requests[i], each.most)
    }
  }

  open = levels.open_mix(cover.frame, paces)
  stopped = cart.up_to(requests, open)
  if cover.unmet_by(stopped).aims.is_empty() { stopped } else { open }
}
