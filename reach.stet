// Rescues the aims that the cheapest mix would pass by.
part of strata

// The cheapest mix can pass an aim's turn without ever meeting it. Then that aim is met first, on
// the way to its turn, and the rest are planned on top. If they still widen its bar, they prevail.
fn Survey.raised_within_turns(
  self,
  covers: [Cover],
  floors: [Demand],
) -> (List<Demand>, List<Course>) {
  require floors.size == @strata.size

  claim cover.raises_only_for(covers, @strata, floors, result.0)

  (cheapest, courses) = @raised_for(covers, floors)
  missed = missed_by(covers, cheapest)
  if missed.is_empty() { return (cheapest, courses) }

  var headed = copy floors
  for each in missed {
    invariant cover.raises_only_for(covers, @strata, floors, headed)

    for aim in each.aims {
      raised = toward_narrowest(each, aim, each.frame.pick(headed))
      each.frame.put(edit headed, raised)
    }
  }

  (surer, _) = @raised_for(covers, headed)
  if missed_by(covers, surer).sum(cover => cover.aims.size)
      >= missed.sum(cover => cover.aims.size) {
    return (cheapest, courses)
  }

  (ending_at(cheapest, surer), courses)
}

// The aims that have a narrowest bar, and that these demands aren't expected to meet.
fn missed_by(covers: [Cover], demands: [Demand]) -> List<Cover> {
  at_risk = covers.map(each => Cover {
    frame: each.frame,
    aims: each.aims.filter(aim => aim.narrowest is not none),
  })

  cover.unmet(at_risk.filter(each => not each.aims.is_empty()), demands)
}

// Meets the aim by Neyman's allocation, with no group beyond what it has at the narrowest bar.
fn toward_narrowest(cover: Cover, aim: Aim, floors: [Demand]) -> List<Demand> {
  claim cover.frame.can_raise(floors, result)

  best = aim.narrowest else panic("only an aim with a narrowest bar is missed")
  mix = cart.up_to(best.requests, levels.neyman_mix(cover.frame, aim))
  levels.just_enough(cover.with_only(aim), mix, floors)
}
