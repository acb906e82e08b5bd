// The cheapest mix of answers that meets several precision goals at once.
//
// For one goal that's Neyman's allocation, in which a group's answers go as its weight times its
// spread, over the square root of its cost. For several, it's the same with a weighted sum of their
// variances. Those weights are the goals' Lagrange multipliers, and are found here one at a time.
import ./sweeps

// Goals that are nearly alike settle slowly. A few of them get more sweeps, which cost little,
// until their multipliers have had this many updates between them.
const fewest_updates = 150

// What an answer from a group costs, and how many it can end up with. All are above zero.
pub data Room { cost: F64, fewest: F64, most: F64 }

// With n answers, a group adds `load / n` to the measure's variance. The goal is met when the
// variance is within `slack` of what it would be if every group had its most.
pub data Need { loads: List<F64>, slack: F64 }

// Returns each group's pace. The cheapest mix gives each group answers in proportion to its pace,
// as far as its room allows.
pub fn paces(rooms: [Room], needs: [Need]) -> List<F64> {
  scaled = needs.map(need => need.scaled(rooms))
  var multipliers = List.filled(scaled.size, 0.0)
  for _ in 0..max(sweeps.most_sweeps, fewest_updates / max(scaled.size, 1)) {
    var is_settled = true
    for i, need in scaled {
      before = replace(edit multipliers[i], 0.0)
      multipliers[i] = need.multiplier(rooms, pulls(rooms, scaled, multipliers))
      if sweeps.has_moved(before, multipliers[i]) { is_settled = false }
    }

    if is_settled { break }
  }

  final_pulls = pulls(rooms, scaled, multipliers)
  List.filled_by(rooms.size, i => max(rooms[i].pace(final_pulls[i]), F64.smallest_normal()))
}

fn Room.pace(self, pull: F64) -> F64 { sweeps.answers_for(pull, @cost) }

// How hard all the goals together pull on each group.
fn pulls(rooms: [Room], needs: [Need], multipliers: [F64]) -> List<F64> {
  var totals = List.filled(rooms.size, 0.0)
  for i, need in needs {
    for group, load in need.loads { totals[group] += multipliers[i] * load }
  }

  totals
}

// The variance that more answers could still remove, when the groups have these.
fn Need.excess(self, rooms: [Room], answers: fn(Size) -> F64) -> F64 {
  var total = 0.0
  for group, load in @loads {
    total += load * (1.0 / answers(group) - 1.0 / rooms[group].most)
  }

  total
}

// The need with loads of at most 1. One that the fewest answers would meet is tightened, or it
// would say nothing about where more should go.
fn Need.scaled(self, rooms: [Room]) -> Need {
  unit = sweeps.unit_of(@loads)
  slack = min(@slack, 0.9 * @excess(rooms, group => rooms[group].fewest))
  Need { loads: @loads.map(load => load / unit), slack: slack / unit }
}

// The multiplier that just meets this need, on top of the other goals' pulls.
fn Need.multiplier(self, rooms: [Room], others: [F64]) -> F64 {
  // An infinite multiplier would make every pace the same, or not a number.
  min(sweeps.least_multiplier(multiplier => @is_met(rooms, others, multiplier)), 1e200)
}

fn Need.is_met(self, rooms: [Room], others: [F64], multiplier: F64) -> Bool {
  excess = @excess(rooms, group => {
    room = rooms[group]
    room.pace(others[group] + multiplier * @loads[group]).clamp(room.fewest, room.most)
  })

  excess <= @slack
}
