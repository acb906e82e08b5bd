// Groups that tie all gain a request at the same level, which may be far more than the aims need.
// So those that the aims can spare are taken back, from the last group to the first.
import ../allocation/cart { Demand }
import ../allocation/search
import ../stats/stratified { RunningBar }
import ../stratum { Count }
import ./cover { Cover, has_group }

// Takes one request back from as many of the groups that tie as it can. The demands and the floors
// are for the whole survey, and a group that none of these covers has is left alone.
pub fn without_spares(covers: [Cover], floors: [Demand], demands: [Demand]) -> List<Demand> {
  claim result.size == demands.size and every i, each in result { each.most <= demands[i].most }
  claim every i, each in result { each.most == demands[i].most or has_group(covers, i) }

  take_back(covers, cart.tied(demands, floors), demands)
}

// The same for a cover that's planned alone, with demands and floors in its own order.
pub fn without_own_spares(
  cover: Cover,
  floors: [Demand],
  take demands: List<Demand>,
) -> List<Demand> {
  claim result.size == demands.size and every i, each in result { each.most <= demands[i].most }

  tied = cart.tied(demands, floors)
  if tied.is_empty() { return demands }
  take_back([Cover { frame: Frozen.of(cover.frame.by_itself()), aims: cover.aims }], tied, demands)
}

fn take_back(covers: [Cover], tied: [Size], demands: [Demand]) -> List<Demand> {
  claim result.size == demands.size and every i, each in result { each.most <= demands[i].most }
  claim every i, each in result { each.most == demands[i].most or has_group(covers, i) }

  // Running bars can be too narrow, so the real ones have the last word.
  spares = spares_among(covers, tied, demands)
  count = search.last_count_where(0, spares.size, count => {
    fewer = one_fewer(demands, spares[..count])
    covers.all(cover => {
      own = cover.frame.pick(fewer)
      cover.stops_with(i => own[i].answers_after(own[i].most))
    })
  })

  one_fewer(demands, spares[..count])
}

fn one_fewer(demands: [Demand], groups: [Size]) -> List<Demand> {
  claim result.size == demands.size and every i, each in result { each.most <= demands[i].most }
  claim every i, each in result { each.most == demands[i].most or groups.has(i) }

  var fewer = copy demands
  for at in groups { fewer[at].most -= 1 }
  fewer
}

// A group's place in a cover.
data Seat { cover: Size, position: Size }

// Tries the tied groups in the order given. Working a whole bar out again for each would take too
// long.
fn spares_among(covers: [Cover], tied: [Size], demands: [Demand]) -> List<Size> {
  claim every group in result { has_group(covers, group) }

  var seats = List.filled(demands.size, List<Seat>())
  for at, cover in covers {
    invariant are_seated(seats, covers)

    for position, group in cover.frame.groups { seats[group].push(Seat { cover: at, position }) }
  }

  var bars = covers.map(cover => running_bars(cover, cover.frame.pick(demands)))
  var spares = List<Size>()
  for group in tied {
    own = seats[group]
    if own.is_empty() { continue }
    after = own.filter_map(seat => {
      bars_if_spared(covers[seat.cover], bars[seat.cover], seat.position, demands[group].most)
    })

    if after.size < own.size { continue }
    for i, seat in own { bars[seat.cover] = after[i] }
    spares.push(group)
  }

  spares
}

spec fn are_seated(seats: [List<Seat>], covers: [Cover]) -> Bool {
  every group, own in seats { own.is_empty() or has_group(covers, group) }
}

// One for each aim.
fn running_bars(cover: Cover, demands: [Demand]) -> List<RunningBar> {
  cover.aims.map(aim => {
    expected =
      List.filled_by(demands.size, i => cover.frame.expected(aim.samples, i, demands[i].most))
    RunningBar.new(expected, unit: aim.margin)
  })
}

// The bars once the group at this position has one fewer than these requests, unless some aim
// would then no longer stop.
fn bars_if_spared(
  cover: Cover,
  bars: [RunningBar],
  position: Size,
  requests: Count,
) -> List<RunningBar>? {
  var after = List<RunningBar>()
  for at, aim in cover.aims {
    bar = bars[at].swapped(
      cover.frame.expected(aim.samples, position, requests),
      cover.frame.expected(aim.samples, position, requests - 1),
    )

    if not aim.stops_at(bar.error_bar(cover.frame.confidence)) { return none }
    after.push(bar)
  }

  after
}
