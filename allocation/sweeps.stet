// What's shared by the searches that settle several goals by sweeping over them, one at a time.
//
// In balance.stet and joint.stet, each goal pulls on its groups by a Lagrange multiplier. Its pull
// on a group is that multiplier times the group's load, and the goals' pulls add up.
import ./search

// The multipliers usually settle in a few sweeps. Stopping early only makes the mix a little
// dearer, since how much of it to buy is decided afterward.
pub const most_sweeps = 30

// Whether a sweep changed a multiplier by enough to call for another.
pub fn has_moved(before: F64, after: F64) -> Bool { (after - before).abs() > 1e-3 * before }

// What to divide a goal's loads by, so that a measure's unit can't overflow its multiplier.
pub fn unit_of(loads: [F64]) -> F64 {
  largest = loads.max() else panic("a goal covers at least one group")
  max(largest, F64.smallest_normal())
}

// The answers that a group should end with, for the total pull on it and what one answer costs.
pub fn answers_for(pull: F64, cost: F64) -> F64 { (pull / cost).sqrt() }

// This is 0 for a goal that the others already meet, and infinite for one that nothing does.
pub fn least_multiplier(is_met: fn(F64) -> Bool, tolerance: F64 = 0.0) -> F64 {
  if is_met(0.0) { 0.0 } else { search.first_where(is_met, tolerance) }
}

// For each goal, what the goals after it put on each of its groups. `add` puts the part of the goal
// at some position on the totals, which start empty and have a place for every group.
//
// A goal has to be weighed against all the others, but its own part can't be taken back out of a
// total. A maximum has no inverse, and a sum could lose the others to rounding. So a sweep gathers
// the earlier goals as it goes, and the later ones beforehand, by this.
pub fn from_later_goals<Goal, Amount: Plain + Copy>(
  goals: [Goal],
  take totals: List<Amount>,
  groups_of: fn(Goal) -> [Size],
  add: fn(edit [Amount], Size),
) -> List<List<Amount>> {
  var found = List<List<Amount>>()
  for at, goal in reverse goals {
    found.push(groups_of(goal).map(group => totals[group]))
    add(edit totals, at)
  }

  found.reverse()
  found
}
