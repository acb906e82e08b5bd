// Rescues the aims that the cheapest mix would pass by.
part of strata

// The cheapest mix can pass an aim's turn without ever meeting it. Then that aim is met first, on
// the way to its turn, and the rest are planned on top. If they still widen its bar, they prevail.
fn Survey.raised_within_turns(
  self,
  aims: Map<List<Size>, List<Aim>>,
  floors: [Demand],
) -> (List<Demand>, List<Course>) {
  require floors.size == @strata.size

  claim @raises_only_for(aims, floors, result.0)

  (cheapest, courses) = @raised_for(aims, floors)
  missed = @missed(aims, cheapest)
  if missed.is_empty() { return (cheapest, courses) }

  var headed = copy floors
  for cover in missed {
    invariant @raises_only_for(aims, floors, headed)

    for aim in cover.aims {
      raised = raised_toward_turn(cover.frame, aim, cover.frame.pick(headed))
      cover.frame.put(edit headed, raised)
    }
  }

  (surer, _) = @raised_for(aims, headed)
  if @missed(aims, surer).sum(cover => cover.aims.size) >= missed.sum(cover => cover.aims.size) {
    return (cheapest, courses)
  }

  (List.filled_by(@strata.size, i => Demand { ..cheapest[i], most: surer[i].most }), courses)
}

// The aims that have a turn, and that these demands aren't expected to meet.
fn Survey.missed(self, aims: Map<List<Size>, List<Aim>>, demands: [Demand]) -> List<Cover> {
  claim every cover in result {
    aims.has(cover.groups)
      and cover.frame.strata.size == cover.groups.size
      and every i, at in cover.groups {
        at < @strata.size and identical(cover.frame.strata[i], @strata[at])
      }
  }

  var missed = List<Cover>()
  for groups, own_aims in aims {
    turning = own_aims.filter(aim => aim.turn is not none)
    if turning.is_empty() { continue }
    frame = @frame(groups)
    unmet = unmet_aims(frame, turning, frame.pick(demands))
    if not unmet.is_empty() { missed.push(Cover { groups, frame, aims: unmet }) }
  }

  missed
}

// Raises the floors by Neyman's allocation, but no group beyond what it has at the aim's turn.
fn raised_toward_turn(frame: Frame, aim: Aim, floors: [Demand]) -> List<Demand> {
  require floors.size == frame.strata.size

  claim result.size == frame.strata.size
  claim every i, each in frame.strata { result[i].most <= max(each.left(), floors[i].most) }

  turn = aim.turn else panic("only an aim with a turn is missed")
  var open = plain_demands(frame, aim)
  for i, edit each in open { each.most = min(each.most, turn.requests[i]) }
  raised_along(frame, open, [aim], floors)
}
