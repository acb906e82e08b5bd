// The stage for aims that a plan has missed. The cheapest mix can pass an aim's narrowest bar
// without ever meeting it, though a dearer one would on the way there.
import ../allocation/cart { Demand }
import ../stratum { Stratum }
import ./cover { Aim, Cover, are_among, are_parts_of, raises_only_for, unmet_covers }
import ./levels

// The aims that have a narrowest bar, and that this plan for the whole survey isn't expected to
// meet.
pub fn missed(covers: [Cover], plan: [Demand]) -> List<Cover> {
  claim are_among(result, covers)

  var at_risk = List<Cover>()
  for cover in covers {
    aims = cover.aims.filter(aim => aim.narrowest is not none)
    if not aims.is_empty() { at_risk.push(Cover { frame: cover.frame, aims }) }
  }

  unmet_covers(at_risk, plan)
}

// The whole survey's floors, raised for each missed aim until it stops.
pub fn head_start(strata: [Stratum], missed: [Cover], floors: [Demand]) -> List<Demand> {
  proved require floors.size == strata.size and are_parts_of(missed, strata)

  claim raises_only_for(missed, strata, floors, result)

  var raised = copy floors
  for cover in missed {
    for aim in cover.aims {
      cover.frame.put(edit raised, toward_narrowest(cover, aim, cover.frame.pick(raised)))
    }
  }

  raised
}

// Follows Neyman's allocation, with no group beyond what it has at the aim's narrowest bar.
fn toward_narrowest(cover: Cover, aim: Aim, floors: [Demand]) -> List<Demand> {
  claim cover.frame.can_raise(floors, result)

  best = aim.narrowest else panic("only an aim with a narrowest bar is missed")
  mix = cart.up_to(best.requests, levels.neyman_mix(cover.frame, aim))
  levels.just_enough(cover.with_only(aim), mix, floors)
}
