// Finds how much of a mix a cover needs. A mix is a list of demands whose paces are settled, and
// which rise together with one level. Every list here is in the cover's own order.
import ../allocation/cart { Demand }
import ../allocation/search
import ./cover { Aim, Cover }
import ./demands { demand }
import ./frame { Frame }
import ./ties

// The mix that goes on at these paces until nobody is left.
pub fn open_mix(frame: Frame, paces: [F64]) -> List<Demand> {
  claim frame.can_give(result)

  List.filled_by(frame.strata.size, i => {
    demand(frame.strata[i], frame.strata[i].left(), max(paces[i], F64.smallest_normal()))
  })
}

// The open mix of Neyman's allocation, with no caution. A group with nobody left gets no pace, or
// its spread and cost could decide who ties with it.
pub fn neyman_mix(frame: Frame, aim: Aim) -> List<Demand> {
  claim frame.can_give(result)

  open_mix(frame, List.filled_by(frame.strata.size, i => {
    if frame.strata[i].left() == 0 { return 0.0 }
    sample = aim.samples[i]
    sample.weight * sample.variance.sqrt() / frame.strata[i].cost_per_answer().sqrt()
  }))
}

// The floors, raised along the mix until every aim stops.
pub fn just_enough(cover: Cover, mix: [Demand], floors: [Demand]) -> List<Demand> {
  claim result.size == mix.size
  claim every i, each in result { each.most <= max(mix[i].most, floors[i].most) }

  level = stopping_level(cover, mix, floors)
  ties.without_own_spares(cover, floors, at_level(level, mix, floors))
}

// The lowest level at which every aim stops.
pub fn stopping_level(
  cover: Cover,
  mix: [Demand],
  floors: [Demand],
  tolerance: F64 = cart.tie_width,
) -> F64 {
  search.first_where(
    level => cover.stops_with(i => {
      mix[i].answers_after(max(floors[i].most, mix[i].requests_at(level)))
    }),
    tolerance,
  )
}

pub fn at_level(level: F64, mix: [Demand], floors: [Demand]) -> List<Demand> {
  claim result.size == mix.size
  claim every i, each in result { each.most <= max(mix[i].most, floors[i].most) }

  List.filled_by(mix.size, i => {
    Demand { ..mix[i], most: max(floors[i].most, mix[i].requests_at(level)) }
  })
}
