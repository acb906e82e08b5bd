// The stage that makes one plan out of those that were made apart. Where covers share a group, one
// answer counts for them all, so they may need less than they did alone.
import ../allocation/balance { Room }
import ../allocation/cart { Demand }
import ../allocation/joint { LocalNeed, Mix }
import ../allocation/shares { Course }
import ../stratum { Count, Stratum }
import ./apart { is_course_for }
import ./caution
import ./cover { Cover, are_among, are_parts_of, has_group, raises_only_for, unmet_covers }
import ./demands { cost_of, demand, rooms_above }
import ./ties

// Each cover has its course. The strata, the floors and the result are for the whole survey.
pub fn plan(
  strata: [Stratum],
  covers: [Cover],
  courses: [Course],
  floors: [Demand],
) -> List<Demand> {
  proved require floors.size == strata.size and are_parts_of(covers, strata)
  proved require courses.size == covers.size
    and every at, cover in covers { is_course_for(courses[at], cover.frame, floors) }

  claim raises_only_for(covers, strata, floors, result)

  overlaid = overlay(courses, floors)
  sharing = overlapping(strata, covers, floors)
  if sharing.is_empty() { return overlaid }

  rooms = rooms_above(strata, floors)
  jointly = joint_plan(strata, sharing, rooms, floors, overlaid)

  // Whole requests can make the joint plan the dearer one, where a few of them cost a lot.
  trimmed = ties.without_spares(sharing, floors, overlaid)
  is_cheaper = cost_of(trimmed, rooms) <= cost_of(jointly, rooms)
  if not (is_cheaper and unmet_covers(sharing, trimmed).is_empty()) { return jointly }

  // A large goal can count on what a small one adds, so its groups may each have another to spare.
  ties.without_spares(sharing, floors, trimmed)
}

// Gives each group the most that any course asks of it, or its floor if it's in none.
fn overlay(courses: [Course], floors: [Demand]) -> List<Demand> {
  claim result.size == floors.size
  claim every group, each in result {
    each.most == floors[group].most or any course in courses {
      any i, at in course.groups { at == group and course.demands.get(i)?.most == each.most }
    }
  }

  var overlaid = copy floors, is_in_a_course = List.filled(floors.size, false)
  for course in courses {
    for i, at in course.groups {
      own = course.demands[i]
      overlaid[at] = if is_in_a_course[at] { overlaid[at].overlaid(own) } else { own }
      is_in_a_course[at] = true
    }
  }

  overlaid
}

// The covers that share a group that could be asked for more. The rest keep the plans that they
// have alone. Small covers come first, so that large ones can count on what those gain by rounding
// up.
fn overlapping(strata: [Stratum], covers: [Cover], floors: [Demand]) -> List<Cover> {
  claim are_among(result, covers)

  var cover_counts = List.filled(strata.size, 0)
  for cover in covers {
    for at in cover.frame.groups { cover_counts[at] += 1 }
  }

  var sharing = covers.filter(cover => {
    cover.frame.groups.any(at => cover_counts[at] > 1 and floors[at].most < strata[at].left())
  })

  sharing.sort_by(cover => cover.frame.groups.size)
  sharing
}

// Plans the covers' groups again, with each answer counting for every aim that covers its group.
// The overlaid plan says who should go first, and what the other groups get.
fn joint_plan(
  strata: [Stratum],
  covers: [Cover],
  rooms: [Room],
  floors: [Demand],
  overlaid: [Demand],
) -> List<Demand> {
  require floors.size == overlaid.size == strata.size

  claim result.size == strata.size
  claim every i, each in strata {
    result[i].most == overlaid[i].most
      or (result[i].most <= max(each.left(), floors[i].most) and has_group(covers, i))
  }

  mix = joint_mix(covers, rooms, floors, overlaid)
  mixed = List.filled_by(strata.size, at => {
    demand(strata[at], nearest_requests(strata[at], mix.answers(at), floors[at]), mix.answers(at))
  })

  trimmed = ties.without_spares(covers, floors, mixed)
  var together = copy overlaid
  for cover in covers {
    for at in cover.frame.groups { together[at].most = trimmed[at].most }
  }

  together
}

// Balances the aims as if answers came in fractions, and then makes up for rounding to requests.
// The overlaid plan says how far a stand-in will fade, and which groups would run out.
fn joint_mix(covers: [Cover], rooms: [Room], floors: [Demand], overlaid: [Demand]) -> Mix {
  // There's a need for each aim, and its owner is the cover with just that aim.
  var needs = List<LocalNeed>(), owners = List<Cover>()
  for cover in covers {
    own_rooms = cover.frame.pick(rooms)
    own_plan = cover.frame.pick(overlaid)
    would_run_out = cover.frame.would_run_out(own_plan)
    for aim in cover.aims {
      loads = caution.loads(cover.frame.faded(aim.samples, own_plan), own_rooms, would_run_out)
      needs.push(LocalNeed(cover.frame.groups, loads))
      owners.push(cover.with_only(aim))
    }
  }

  owner_rooms = owners.map(owner => owner.frame.pick(rooms))
  var mix = Mix.balanced(rooms.map(each => each.cost), needs, (need, answers) => {
    own = owner_rooms[need]
    owners[need].stops_with(i => answers[i].clamp(own[i].fewest, own[i].most))
  })

  owner_floors = owners.map(owner => owner.frame.pick(floors))
  mix.top_up(needs, (need, answers) => {
    members = owners[need].frame.strata
    owners[need].stops_with(i => {
      members[i].answers_after(nearest_requests(members[i], answers[i], owner_floors[need][i]))
    })
  })

  mix
}

// The whole number of requests that comes nearest to this many answers in all.
fn nearest_requests(member: Stratum, answers: F64, floor: Demand) -> Count {
  max(demand(member, member.left()).requests_at(answers), floor.most)
}
