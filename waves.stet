// The next wave: whom to ask, within a budget.
part of strata

pub data Request {
  group: Text,
  // How many members to ask, who should be drawn at random from those who haven't been.
  count: Int,
  // What the wave sets aside for each of them.
  price: Int,
}

// How much of what the survey needs a wave asks for. It can fall short for lack of money, or
// because of a group's wave limit. It's also :partial if some is held back until a group has shown
// its own spread.
pub type Funding = short_of_minimums | partial | complete

pub data Wave {
  // One for each group, in the groups' order. A count may be 0.
  requests: List<Request>,
  cost: Int,
  funding: Funding,
}

pub fn Wave.is_empty(self) -> Bool { @requests.all(request => request.count == 0) }

pub data NegativeBudget {}

NegativeBudget is Shown {
  fn text(self) -> Text { "a wave's budget can't be negative" }
}

// Plans a wave. This changes nothing, so you can try several budgets, but it also doesn't know of
// requests that are still out. Report a wave before you plan the next.
pub fn Survey.next_wave(self, budget: Int) -> Wave fails NegativeBudget {
  claim fails == (budget < 0)
  claim if succeeds { is_priced(result.requests, @strata) }
  claim if succeeds {
    result.cost == result.requests.sum(request => request.price * request.count) <= budget
  }

  // Free reports never make a group look cheaper than it was guessed to be.
  claim if succeeds {
    every i, each in @strata {
      if each.spent == 0 { result.requests[i].price >= each.group.cost_guess }
    }
  }

  // The real bill is within the budget too, if every request costs the most that it can.
  claim if succeeds {
    range_list(0, @strata.size)
        .sum(i => (@strata[i].group.max_cost else 0) * result.requests[i].count)
      <= budget
  }

  claim if succeeds {
    every i, each in @strata {
      0 <= result.requests[i].count <= each.group.size - each.answers - each.nonresponses
    }
  }

  claim if succeeds {
    every i, each in @strata {
      if each.group.wave_limit is some(limit) { result.requests[i].count <= limit }
    }
  }

  // If any group goes without its minimum, that's for lack of money or because of its own wave
  // limit, and nobody gets extra.
  claim if succeeds {
    every i, each in @strata {
      if result.requests[i].count < owed(each) {
        (result.requests[i].price > budget - result.cost
            or each.group.wave_limit == result.requests[i].count)
          and result.funding is :short_of_minimums
          and every j, other in @strata { result.requests[j].count <= owed(other) }
      }
    }
  }

  claim if succeeds {
    (result.funding is :short_of_minimums)
      == any i, each in @strata { result.requests[i].count < owed(each) }
  }

  // Nor does anyone get more than a minimum that's padded for nonresponse, until every group has
  // its own padding, and an answer or nobody left.
  claim if succeeds {
    every i, each in @strata {
      if (each.answers == 0 and each.left() > 0)
          or result.requests[i].count < each.padded_shortfall() {
        every j, other in @strata { result.requests[j].count <= other.padded_shortfall() }
      }
    }
  }

  // Nor is any extra asked for the sake of a goal that has no estimate, or doesn't cover the group.
  claim if succeeds {
    every i, each in @strata {
      @has_goal_with_estimate(i) or result.requests[i].count <= each.padded_shortfall()
    }
  }

  // A spread that nobody has seen brings at most three times as many as have been asked, whether
  // the unmet goal is an overall one or a segment's.
  claim if succeeds {
    every scope in @scopes() {
      every measure in 0..@measures.size {
        every i, at in scope.groups {
          if @rests_on_stand_in(scope, measure, i) {
            result.requests[at].count
              <= max(3 * @strata[at].asked(), @strata[at].padded_shortfall())
          }
        }
      }
    }
  }

  // Only a lack of money, a bare minimum that's unmet or its own wave limit keeps a group from its
  // padded minimum. Such a wave never passes for complete.
  claim if succeeds {
    every i, each in @strata {
      if result.requests[i].count < each.padded_shortfall() {
        result.funding is not :complete
          and (result.funding is :short_of_minimums
            or result.requests[i].price > budget - result.cost
            or each.group.wave_limit == result.requests[i].count)
      }
    }
  }

  // Whatever cuts one group short, no other is asked beyond the plan to make up for it, and the
  // wave isn't complete.
  claim if succeeds and @plan() returns plan {
    every i, each in @strata {
      result.requests[i].count <= max(plan.demands[i].most, each.padded_shortfall())
        and if result.requests[i].count < plan.demands[i].most { result.funding is not :complete }
    }
  }

  if budget < 0 { fail NegativeBudget {} }
  var cart =
    Cart.new(@strata.map(each => each.price()), @strata.map(each => each.wave_limit()), budget)
  funding = @fill_by_priority(edit cart)
  requests = List.filled_by(@strata.size, i => {
    Request { group: @strata[i].group.name, count: cart.lines[i].count, price: cart.lines[i].price }
  })

  Wave { requests, cost: budget - cart.unspent, funding }
}

// Each need is only funded once those before it are met in full. So a wave limit that keeps a group
// from its minimum holds up everyone's extra, just as a lack of money does.
fn Survey.fill_by_priority(self, edit cart: Cart) -> Funding {
  if not cart.fill(@strata.map(each => demand(each, each.shortfall()))) {
    return :short_of_minimums
  }

  if not cart.fill(@strata.map(each => demand(each, each.padded_shortfall()))) { return :partial }
  plan = @plan()
  needed = plan.demands
  shares.fill(edit cart, plan.courses, needed, @held_back(needed))
  for i, line in cart.lines {
    if line.count < needed[i].most { return :partial }
  }

  :complete
}

// The answers that a group lacks for its minimum, or all that it has left if that's fewer.
spec fn owed(member: Stratum) -> Int {
  left = member.group.size - member.answers - member.nonresponses
  min(max(member.group.minimum - member.answers, 0), left)
}

// Some goal covers the group, and every group that this goal covers has an answer.
spec fn Survey.has_goal_with_estimate(self, group: Int) -> Bool {
  (every each in @strata { each.answers > 0 }) or any _, scope in @segments_with_goals {
    (any at in scope.groups { at == group })
      and every at in scope.groups { (@strata.get(at)?.answers else 0) > 0 }
  }
}

// Each group has its request, at the lowest price that covers it. A higher one would let a wave
// plead lack of money.
spec fn is_priced(requests: [Request], strata: [Stratum]) -> Bool {
  requests.size == strata.size and every i, each in strata {
    requests[i].group == each.group.name
      and covers(requests[i].price, each)
      and not covers(requests[i].price - 1, each)
  }
}

// The price is no less than the group's requests since its free start have cost on average, or were
// guessed to, or can at most.
spec fn covers(price: Int, member: Stratum) -> Bool {
  paid_for = member.answers + member.nonresponses - member.free_start
  price >= max(member.group.max_cost else 1, 1)
    and if paid_for == 0 {
      price >= member.group.cost_guess
    } else {
      price * paid_for >= member.spent
    }
}
