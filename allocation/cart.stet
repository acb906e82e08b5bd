// Turns what the groups want into whole requests that a budget can pay for. Floats decide who goes
// first, but only `Cart.buy` spends, and it works in whole numbers.
import ../stratum { Count, Positive }
import ./search

// What a group wants. All groups rise together with one level, at which each aims to have
// `level * pace` answers. The pace and the response rate are above zero.
pub data Demand { answers: F64, response_rate: F64, pace: F64, most: Count }

pub fn Demand.requests_at(self, level: F64) -> Count {
  claim result <= @most

  ((level * @pace - @answers) / @response_rate).round().to_int_clamped(0, @most)
}

pub fn Demand.answers_after(self, requests: Count) -> F64 {
  @answers + F64(requests) * @response_rate
}

// Levels tie if they're this close, since rounding can part groups whose answers are the same.
pub const tie_width = 1e-10

// The level at which a group gains one request, and whether it has it, over and above its floor.
data Step { level: F64, group: Size, is_taken: Bool }

// The groups whose last request ties with another's last or next, leaving out those that are at
// their floors. The highest level comes first, and within a level the last group.
pub fn tied(demands: [Demand], floors: [Demand]) -> List<Size> {
  var steps = List<Step>()
  for group, each in demands {
    steps.push(Step { level: each.level_for(F64(each.most) + 0.5), group, is_taken: false })
    if each.most > floors[group].most {
      steps.push(Step { level: each.level_for(F64(each.most) - 0.5), group, is_taken: true })
    }
  }

  steps.sort_by(step => -step.level)
  var found = List<Size>(), start = 0
  for end in 1..=steps.size {
    if end < steps.size and (1.0 + tie_width) * steps[end].level >= steps[start].level { continue }
    if end - start > 1 {
      taken = steps[start..end].filter(step => step.is_taken)
      found.append(taken.map(step => step.group).sorted().reversed())
    }

    start = end
  }

  found
}

fn Demand.level_for(self, requests: F64) -> F64 { (@answers + requests * @response_rate) / @pace }

// The greater of two demands for the same group.
pub fn Demand.overlaid(self, other: Demand) -> Demand {
  Demand { ..self, pace: max(@pace, other.pace), most: max(@most, other.most) }
}

// The demands, each cut to no more than its count.
pub fn up_to(counts: [Count], demands: [Demand]) -> List<Demand> {
  claim result.size == demands.size and every i, each in result { each.most <= demands[i].most }

  List.filled_by(demands.size, i => Demand { ..demands[i], most: min(demands[i].most, counts[i]) })
}

// A group's requests, which stop at its limit however many it wants.
pub data Line { price: Positive, limit: Positive, count: Count }

// How many more it takes to reach this many requests, or the limit if that's lower.
fn Line.lacks(self, wanted: Count) -> Count { max(min(wanted, @limit) - @count, 0) }

// A wave that's being put together, with one line for each group.
pub type Cart {
  pub readonly lines: List<Line>,
  pub readonly budget: Count,
  pub readonly unspent: Count,
}
  claim @lines.sum(line => line.price * line.count) + @unspent == @budget
  claim every line in @lines { line.count <= line.limit }

pub fn Cart.new(prices: [Positive], limits: [Positive], budget: Count) -> Cart {
  require limits.size == prices.size

  claim result.budget == budget and result.lines.size == prices.size
  claim every i, line in result.lines {
    line.price == prices[i] and line.limit == limits[i] and line.count == 0
  }

  lines = List.filled_by(prices.size, i => Line { price: prices[i], limit: limits[i], count: 0 })
  Cart { lines, budget, unspent: budget }
}

// The same cart, as if no group had a limit.
pub fn Cart.without_limits(self) -> Cart {
  claim result.lines.size == @lines.size

  Cart { ..self, lines: @lines.map(line => Line { ..line, limit: Int.max_value() }) }
}

pub fn Cart.is_within_limits(self, counts: [Count]) -> Bool {
  for i, line in @lines {
    if counts[i] > line.limit { return false }
  }

  true
}

// A group's limit, or the requests that it has if there isn't the money for another.
pub fn Cart.most_for(self, group: Size) -> Count {
  line = @lines[group]
  if line.price > @unspent { line.count } else { line.limit }
}

// Raises each group's requests toward the most that it wants, as evenly by level as the money and
// the limits allow. Returns whether they all got there.
pub fn Cart.fill(edit self, demands: [Demand]) -> Bool {
  require demands.size == @lines.size

  claim grew_within(old self, self, demands)
  claim every i, line in @lines {
    line.count >= min(demands[i].most, line.limit) or line.price > @unspent
  }

  claim result == every i, line in @lines { line.count >= demands[i].most }

  // Each round ends with one more group that the rest of the money is too little for.
  for _ in demands {
    if @can_afford(demands, F64.infinity()) { break }
    (low, too_high) = search.bracket(level => not @can_afford(demands, level), tie_width)
    @buy(demands, low)
    @buy(demands, too_high)
  }

  @buy(demands, none)
  for i, line in @lines {
    if line.count < demands[i].most { return false }
  }

  true
}

fn Cart.can_afford(self, demands: [Demand], level: F64) -> Bool {
  @can_pay_for(i => demands[i].requests_at(level))
}

// Whether there's the money to bring every group up to these requests, apart from those that it
// can't buy a single one from.
pub fn Cart.can_pay_for(self, wanted: fn(Size) -> Count) -> Bool {
  var money = @unspent
  for i, line in @lines {
    if line.price > @unspent { continue }
    more = line.lacks(wanted(i))
    if more > money / line.price { return false }
    money -= more * line.price
  }

  true
}

// Buys what each group wants at this level, or with no level all that it wants, in the groups'
// order and while the money lasts.
fn Cart.buy(edit self, demands: [Demand], level: F64?) {
  require demands.size == @lines.size

  claim grew_within(old self, self, demands)
  claim if level is none {
    every i, line in @lines {
      line.count >= min(demands[i].most, line.limit) or line.price > @unspent
    }
  }

  for i, demand in demands {
    wanted = if level is some(height) { demand.requests_at(height) } else { demand.most }
    line = @lines[i]
    more = min(line.lacks(wanted), @unspent / line.price)
    @lines[i] = Line { ..line, count: line.count + more }
    @unspent -= more * line.price
  }
}

// No request was taken back, and no group was given more than it wants.
pub spec fn grew_within(before: Cart, after: Cart, demands: [Demand]) -> Bool {
  after.budget == before.budget
    and after.unspent <= before.unspent
    and after.lines.size == before.lines.size == demands.size
    and every i, line in before.lines {
      after.lines[i].price == line.price
        and after.lines[i].limit == line.limit
        and line.count <= after.lines[i].count <= max(line.count, demands[i].most)
    }
}
