// Describes a group in the terms of allocation/, which knows nothing of surveys.
import ../allocation/balance { Room }
import ../allocation/cart { Demand }
import ../stratum { Count, Stratum }

// At equal paces, the groups with the fewest answers go first.
pub fn demand(member: Stratum, most: Count, pace: F64 = 1.0) -> Demand {
  Demand { answers: F64(member.answers), response_rate: member.response_rate(), pace, most }
}

// Each group's room for answers, between its floor and everyone who's left.
pub fn rooms_above(strata: [Stratum], floors: [Demand]) -> List<Room> {
  List.filled_by(strata.size, i => Room {
    cost: strata[i].cost_per_answer(),
    fewest: strata[i].answers_after(floors[i].most),
    most: strata[i].answers_after(strata[i].left()),
  })
}

pub fn cost_of(demands: [Demand], rooms: [Room]) -> F64 {
  var cost = 0.0
  for i, each in demands { cost += F64(each.most) * each.response_rate * rooms[i].cost }

  cost
}

// These demands' paces, which say who goes first, with the others' requests.
pub fn ending_at(demands: [Demand], others: [Demand]) -> List<Demand> {
  claim result.size == demands.size and every i, each in result { each.most == others[i].most }

  List.filled_by(demands.size, i => Demand { ..demands[i], most: others[i].most })
}
