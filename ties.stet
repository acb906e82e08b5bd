// Groups that tie all gain a request at the same level, which may be far more than the aims need.
// So those that the aims can spare are taken back, from the last group to the first.
part of strata

// Takes one request back from as many of the tied groups as it can, in the order given. A group
// that none of these covers has is left alone.
fn without_spares(covers: [Cover], tied: [Size], demands: [Demand]) -> List<Demand> {
  claim result.size == demands.size and every i, each in result { each.most <= demands[i].most }
  claim every i, each in result {
    each.most == demands[i].most or any cover in covers { cover.groups.has(i) }
  }

  // Running bars can be too narrow, so the real ones have the last word.
  spares = spares_among(covers, tied, demands)
  count = search.last_count_where(0, spares.size, count => {
    fewer = one_fewer(demands, spares[..count])
    covers.all(cover => cover.stops_with(fewer))
  })

  one_fewer(demands, spares[..count])
}

fn one_fewer(demands: [Demand], groups: [Size]) -> List<Demand> {
  claim result.size == demands.size and every i, each in result { each.most <= demands[i].most }
  claim every i, each in result { each.most == demands[i].most or groups.has(i) }

  var fewer = copy demands
  for at in groups { fewer[at].most -= 1 }
  fewer
}

// A group's place in a cover.
data Seat { cover: Size, position: Size }

// Tries each tied group in turn. Working a whole bar out again for each would take too long.
fn spares_among(covers: [Cover], tied: [Size], demands: [Demand]) -> List<Size> {
  claim every group in result {
    any cover in covers { cover.groups.has(group) }
  }

  var seats = List.filled(demands.size, List<Seat>())
  for at, cover in covers {
    invariant are_seated(seats, covers)

    for position, group in cover.groups { seats[group].push(Seat { cover: at, position }) }
  }

  var bars = covers.map(cover => cover.running_bars(demands)), spares = List<Size>()
  for group in tied {
    own = seats[group]
    if own.is_empty() { continue }
    after = own.map(seat => {
      covers[seat.cover].with_one_fewer(bars[seat.cover], seat.position, demands[group].most)
    })

    if not List.filled_by(own.size, i => i).all(i => covers[own[i].cover].stops_at(after[i])) {
      continue
    }

    for i, seat in own { bars[seat.cover] = after[i] }
    spares.push(group)
  }

  spares
}

spec fn are_seated(seats: [List<Seat>], covers: [Cover]) -> Bool {
  every group, own in seats {
    own.is_empty() or any cover in covers { cover.groups.has(group) }
  }
}

// One for each aim.
fn Cover.running_bars(self, demands: [Demand]) -> List<RunningBar> {
  @aims.map(aim => {
    expected =
      List.filled_by(@groups.size, i => @frame.expected(aim.samples, i, demands[@groups[i]].most))
    RunningBar.new(expected, unit: aim.margin)
  })
}

// The bars once the group at this position has one fewer than these requests.
fn Cover.with_one_fewer(
  self,
  bars: [RunningBar],
  position: Size,
  requests: Count,
) -> List<RunningBar> {
  List.filled_by(@aims.size, at => {
    before = @frame.expected(@aims[at].samples, position, requests)
    bars[at].swapped(before, @frame.expected(@aims[at].samples, position, requests - 1))
  })
}

fn Cover.stops_with(self, demands: [Demand]) -> Bool {
  @aims.all(aim => aim.stops_at(@frame.bar_after(aim.samples, i => demands[@groups[i]].most)))
}

fn Cover.stops_at(self, bars: [RunningBar]) -> Bool {
  for at, aim in @aims {
    if not aim.stops_at(bars[at].error_bar(@frame.confidence)) { return false }
  }

  true
}
