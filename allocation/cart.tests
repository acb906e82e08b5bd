fn wants(most: Count, answers: F64 = 0.0, pace: F64 = 1.0, response_rate: F64 = 1.0) -> Demand {
  Demand { answers, response_rate, pace, most }
}

fn filled(prices: [Positive], budget: Count, demands: [Demand]) -> List<Int> {
  filled_within(List.filled(prices.size, Positive(Int.max_value())), prices, budget, demands)
}

fn filled_within(
  limits: [Positive],
  prices: [Positive],
  budget: Count,
  demands: [Demand],
) -> List<Int> {
  var cart = Cart.new(prices, limits, budget)
  _ = cart.fill(demands)
  cart.lines.map(line => Int(line.count))
}

expect filled([2, 3], 100, [wants(5), wants(7)]) == [5, 7]
expect filled([2, 3], 0, [wants(5), wants(7)]) == [0, 0]

test "short money is shared by level, and a tie goes to the earlier group" {
  expect filled([1, 1, 1], 7, [wants(9), wants(9), wants(9)]) == [3, 2, 2]
  expect filled([1, 1], 6, [wants(9, answers: 4.0), wants(9)]) == [1, 5]
  expect filled([1, 1], 40, [wants(99, pace: 3.0), wants(99)]) == [30, 10]
  expect filled([1, 1], 30, [wants(99, response_rate: 0.5), wants(99)]) == [20, 10]
}

test "a share is rounded to the nearest request, so a slow pace isn't shut out" {
  expect filled([1, 1], 2, [wants(9, pace: 5.0), wants(9, pace: 2.0)]) == [1, 1]
}

test "what's too little for a dear group is shared among the others" {
  expect filled([1, 1, 60], 100, [wants(99), wants(99), wants(99)]) == [20, 20, 1]
}

test "what a limit frees is shared by level among the others" {
  demands = [wants(99), wants(99, pace: 3.0), wants(99)]
  expect filled_within([10, 99, 99], [1, 1, 1], 90, demands) == [10, 60, 20]
}

test "the largest counts and prices don't overflow" {
  huge = Int.max_value()
  expect filled([huge, 2], huge, [wants(huge), wants(huge)]) == [1, 0]
  expect filled([1, 1], huge, [wants(huge), wants(huge)]).sum() == huge
}

data Want { price: u8, most: u8, answers: u8, limit: u8? }

test "filling a cart agrees with buying one request at a time" (groups: List<Want>, budget: u16) {
  prices: List<Positive> = groups.map(group => Int(group.price) + 1)
  limits: List<Positive> = groups.map(group => Int(group.limit else 255) + 1)
  var counts = List.filled(groups.size, 0), money = Int(budget)
  loop {
    open = List
      .filled_by(groups.size, i => Int(i))
      .filter(i => counts[i] < groups[i].most and counts[i] < limits[i] and prices[i] <= money)
    next = open.min_by(i => counts[i] + Int(groups[i].answers)) else break
    counts[next] += 1
    money -= prices[next]
  }

  demands = groups.map(group => wants(Int(group.most), F64(group.answers)))
  expect filled_within(limits, prices, Int(budget), demands) == counts
}
