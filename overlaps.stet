// Plans for goals that cover different sets of groups, which may overlap.
part of strata

// Raises the floors until every aim is expected to be met. The aims are keyed by the groups that
// they cover.
fn Survey.raised_for(self, aims: Map<List<Size>, List<Aim>>, floors: [Demand]) -> List<Demand> {
  var raised = copy floors, is_raised = List.filled(floors.size, false)
  for groups, own_aims in aims {
    frame = @frame(groups)
    own_floors = groups.map(at => floors[at])
    unmet = frame.unmet(own_aims, own_floors)
    if unmet.is_empty() { continue }
    for i, alone in frame.raised_to_meet(unmet, own_floors) {
      at = groups[i]
      raised[at] = if is_raised[at] { raised[at].overlaid(alone) } else { alone }
      is_raised[at] = true
    }
  }

  raised
}
