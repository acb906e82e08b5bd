// The cheapest mix of answers for goals that cover different groups, which may overlap.
//
// As in balance.stet, each goal pulls on its groups by a Lagrange multiplier, and those are found
// one at a time. But the mix can't be scaled afterward to suit the real error bars, since a small
// goal that fell short would then raise groups that it doesn't cover. So here the caller judges
// each goal by its real bar: `is_met(need, answers)` is given a need's position, and the answers
// that its groups would have. Those aren't yet whole, or limited to what a group can give.
import ./cart { tie_width }
import ./sweeps

// A sweep needn't find a multiplier more nearly than this, since `top_up` makes up what it lacks.
const sweep_tolerance = 1e-5

// With n answers, each of a goal's groups adds `load / n` to its variance. Unlike a Need in
// balance.stet, this covers only some groups, and doesn't say how much variance is allowed.
pub type LocalNeed { groups: List<Size>, loads: List<F64> }

// The loads are brought to at most 1. They stay above 0, so that an infinite multiplier asks
// everyone.
pub fn LocalNeed.new(take groups: List<Size>, loads: [F64]) -> LocalNeed {
  require groups.size == loads.size

  unit = sweeps.unit_of(loads)
  LocalNeed { groups, loads: loads.map(load => max(load / unit, F64.smallest_normal())) }
}

// How hard the goals pull on each group, and what an answer from it costs.
pub type Mix { pulls: List<F64>, costs: List<F64> }

// The answers that a group should end with.
pub fn Mix.answers(self, group: Size) -> F64 { sweeps.answers_for(@pulls[group], @costs[group]) }

pub fn Mix.balanced(costs: [F64], needs: [LocalNeed], is_met: fn(Size, [F64]) -> Bool) -> Mix {
  var multipliers = List.filled(needs.size, 0.0), pulls = List<F64>()
  for _ in 0..sweeps.most_sweeps {
    pulls = List.filled(costs.size, 0.0)
    later = sweeps.from_later_goals(
      needs,
      copy pulls,
      need => need.groups,
      (edit totals, at) => { needs[at].pull(edit totals, multipliers[at]) },
    )

    var is_settled = true
    for at, need in needs {
      others = List.filled_by(need.groups.size, i => pulls[need.groups[i]] + later[at][i])
      found = sweeps.least_multiplier(
        multiplier => is_met(at, need.answers(costs, others, multiplier)),
        sweep_tolerance,
      )

      if sweeps.has_moved(multipliers[at], found) { is_settled = false }
      multipliers[at] = found
      need.pull(edit pulls, found)
    }

    if is_settled { break }
  }

  Mix { pulls, costs: copy costs }
}

// Pulls harder for each need that isn't met, in order, and takes nothing back. More answers from
// one group can widen another goal's bar, by leaving it fewer degrees of freedom, so this repeats.
pub fn Mix.top_up(edit self, needs: [LocalNeed], is_met: fn(Size, [F64]) -> Bool) {
  for _ in 0..sweeps.most_sweeps {
    var are_all_met = true
    for at, need in needs {
      so_far = need.groups.map(group => @pulls[group])
      more = sweeps.least_multiplier(
        multiplier => is_met(at, need.answers(@costs, so_far, multiplier)),
        tie_width,
      )

      if more > 0.0 { are_all_met = false }
      need.pull(edit @pulls, more)
    }

    if are_all_met { break }
  }
}

fn LocalNeed.pull(self, edit pulls: [F64], multiplier: F64) {
  for i, group in @groups { pulls[group] += multiplier * @loads[i] }
}

// Its groups' answers at this multiplier, on top of the other pulls on them.
fn LocalNeed.answers(self, costs: [F64], others: [F64], multiplier: F64) -> List<F64> {
  List.filled_by(@groups.size, i => {
    sweeps.answers_for(others[i] + multiplier * @loads[i], costs[@groups[i]])
  })
}
