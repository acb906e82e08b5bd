// The cheapest mix of answers for goals that cover different groups, which may overlap.
//
// As in balance.stet, each goal pulls on its groups by a Lagrange multiplier, and those are found
// one at a time. But the mix can't be scaled afterward to suit the real error bars, since a small
// goal that fell short would then raise groups that it doesn't cover. So here the caller judges
// each goal by its real bar: `is_met(need, answers)` is given a need's position, and the answers
// that its groups would have. Those aren't yet whole, or limited to what a group can give.
import ./cart { tie_width }
import ./search

// The multipliers usually settle in a few sweeps. Stopping early only makes the mix a little
// dearer, since `topped_up` makes up for what it lacks.
const most_sweeps = 30
const settled_change = 1e-3
const sweep_tolerance = 1e-5

// With n answers, each of a goal's groups adds `load / n` to its variance.
pub type Need { groups: List<Size>, loads: List<F64> }

// The loads are brought to at most 1, so that a measure's unit can't overflow its multiplier. They
// stay above 0, so that an infinite multiplier asks everyone.
pub fn Need.new(take groups: List<Size>, loads: [F64]) -> Need {
  require groups.size == loads.size

  largest = loads.max() else panic("a goal covers at least one group")
  unit = max(largest, F64.smallest_normal())
  Need { groups, loads: loads.map(load => max(load / unit, F64.smallest_normal())) }
}

// How hard the goals pull on each group, and what an answer from it costs.
pub type Mix { pulls: List<F64>, costs: List<F64> }

// The answers that a group should end with.
pub fn Mix.answers(self, group: Size) -> F64 { (@pulls[group] / @costs[group]).sqrt() }

pub fn Mix.balanced(costs: [F64], needs: [Need], is_met: fn(Size, [F64]) -> Bool) -> Mix {
  var multipliers = List.filled(needs.size, 0.0), mix = Mix.idle(costs)
  for _ in 0..most_sweeps {
    // Taking a need's old pull back out of a total could lose the others to rounding. So those that
    // come before it are added up as the sweep goes, and those that come after it beforehand.
    later = later_pulls(costs, needs, multipliers)
    mix = Mix.idle(costs)
    var is_settled = true
    for at, need in needs {
      others = List.filled_by(need.groups.size, i => mix.pulls[need.groups[i]] + later[at][i])
      found = need.least_multiplier(costs, others, sweep_tolerance, answers => is_met(at, answers))
      if (found - multipliers[at]).abs() > settled_change * multipliers[at] { is_settled = false }
      multipliers[at] = found
      mix.pull(need, found)
    }

    if is_settled { break }
  }

  mix
}

// Pulls harder for each need that isn't met, in order, and takes nothing back. More answers from
// one group can widen another goal's bar, by leaving it fewer degrees of freedom, so this repeats.
pub fn Mix.top_up(edit self, needs: [Need], is_met: fn(Size, [F64]) -> Bool) {
  for _ in 0..most_sweeps {
    var are_all_met = true
    for at, need in needs {
      more =
        need.least_multiplier(@costs, @pulls_on(need), tie_width, answers => is_met(at, answers))
      if more > 0.0 { are_all_met = false }
      @pull(need, more)
    }

    if are_all_met { break }
  }
}

fn Mix.idle(costs: [F64]) -> Mix {
  Mix { pulls: List.filled(costs.size, 0.0), costs: copy costs }
}

fn Mix.pulls_on(self, need: Need) -> List<F64> { need.groups.map(group => @pulls[group]) }

fn Mix.pull(edit self, need: Need, multiplier: F64) {
  for i, group in need.groups { @pulls[group] += multiplier * need.loads[i] }
}

// For each need, how hard the needs after it pull on its groups.
fn later_pulls(costs: [F64], needs: [Need], multipliers: [F64]) -> List<List<F64>> {
  var mix = Mix.idle(costs), found = List<List<F64>>()
  for at, need in reverse needs {
    found.push(mix.pulls_on(need))
    mix.pull(need, multipliers[at])
  }

  found.reverse()
  found
}

// The least multiplier that meets this need, on top of the other goals' pulls on its groups.
fn Need.least_multiplier(
  self,
  costs: [F64],
  others: [F64],
  tolerance: F64,
  is_met: fn([F64]) -> Bool,
) -> F64 {
  if is_met(@answers(costs, others, 0.0)) { return 0.0 }
  search.first_where(multiplier => is_met(@answers(costs, others, multiplier)), tolerance)
}

fn Need.answers(self, costs: [F64], others: [F64], multiplier: F64) -> List<F64> {
  List.filled_by(
    @groups.size,
    i => ((others[i] + multiplier * @loads[i]) / costs[@groups[i]]).sqrt(),
  )
}
