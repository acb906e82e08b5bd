// Plans for goals that cover different sets of groups, which may overlap.
part of strata

// Raises the floors until every aim is expected to be met, or has been taken past its turn. There's
// a course for each cover that needs more.
fn Survey.raised_for(self, all: [Cover], floors: [Demand]) -> (List<Demand>, List<Course>) {
  require floors.size == @strata.size

  claim cover.raises_only_for(all, @strata, floors, result.0)

  var apart = copy floors
  var covers = cover.unmet(all, floors)
  var cover_counts = List.filled(floors.size, 0)
  courses = plan_apart(covers, floors)
  for course in courses {
    for i, alone in course.demands {
      at = course.groups[i]
      apart[at] = if cover_counts[at] == 0 { alone } else { apart[at].overlaid(alone) }
      cover_counts[at] += 1
    }
  }

  // A cover keeps the plan that it has alone, unless it shares a group that could be asked for
  // more.
  covers.retain(cover => {
    cover.frame.groups.any(at => cover_counts[at] > 1 and floors[at].most < @strata[at].left())
  })

  if covers.is_empty() { return (apart, courses) }

  // Small covers go first, so that large ones can count on what those gain by rounding up.
  covers.sort_by(cover => cover.frame.groups.size)
  rooms = rooms_above(@strata, floors)
  together = @raised_together(covers, rooms, floors, apart)

  // Whole requests can make the joint plan the dearer one, where a few of them cost a lot.
  overlaid = ties.without_spares(covers, floors, apart)
  is_cheaper = cost_of(overlaid, rooms) <= cost_of(together, rooms)
  if not (is_cheaper and cover.unmet(covers, overlaid).is_empty()) { return (together, courses) }

  // A large goal can count on what a small one adds, so its groups may each have another to spare.
  (ties.without_spares(covers, floors, overlaid), courses)
}

// Plans the covers' groups again, with each answer counting for every aim that covers its group.
// The plans that were made apart say how far a stand-in will fade, which groups will be used up,
// and who should go first.
fn Survey.raised_together(
  self,
  covers: [Cover],
  rooms: [Room],
  floors: [Demand],
  apart: [Demand],
) -> List<Demand> {
  require floors.size == apart.size == @strata.size

  claim result.size == @strata.size
  claim every i, each in @strata {
    result[i].most == apart[i].most
      or (result[i].most <= max(each.left(), floors[i].most)
        and any cover in covers { cover.frame.groups.has(i) })
  }

  var needs = List<joint.LocalNeed>(), places = List<(Size, Size)>()
  for at, cover in covers {
    own_rooms = cover.frame.pick(rooms)
    own_plan = cover.frame.pick(apart)
    would_run_out = cover.frame.would_run_out(own_plan)
    for index, aim in cover.aims {
      loads = caution.loads(cover.frame.faded(aim.samples, own_plan), own_rooms, would_run_out)
      needs.push(joint.LocalNeed(cover.frame.groups, loads))
      places.push((at, index))
    }
  }

  var mix = joint.Mix.balanced(rooms.map(each => each.cost), needs, (need, answers) => {
    (at, index) = places[need]
    stops(covers[at], index, (i, group) => answers[i].clamp(rooms[group].fewest, rooms[group].most))
  })

  mix.top_up(needs, (need, answers) => {
    (at, index) = places[need]
    stops(covers[at], index, (i, group) => {
      @strata[group].answers_after(nearest_requests(@strata[group], answers[i], floors[group]))
    })
  })

  mixed = List.filled_by(@strata.size, at => {
    demand(@strata[at], nearest_requests(@strata[at], mix.answers(at), floors[at]), mix.answers(at))
  })

  trimmed = ties.without_spares(covers, floors, mixed)
  var together = copy apart
  for cover in covers {
    for at in cover.frame.groups { together[at].most = trimmed[at].most }
  }

  together
}

// Whether one of the aims would stop, given each group's answers by its positions in the cover and
// in the survey.
fn stops(cover: Cover, index: Size, answers: fn(Size, Size) -> F64) -> Bool {
  aim = cover.aims[index]
  aim.stops_at(cover.frame.bar_with(aim.samples, i => answers(i, cover.frame.groups[i])))
}

// The whole number of requests that comes nearest to this many answers in all.
fn nearest_requests(member: Stratum, answers: F64, floor: Demand) -> Count {
  max(demand(member, member.left()).requests_at(answers), floor.most)
}
