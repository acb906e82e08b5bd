// Shares a short budget among goals, so that each gets about the same share of the answers that it
// should end with. Within a goal, the groups go by that goal's own paces.
import ../stratum { Count }
import ./cart { Cart, Demand, up_to }
import ./search
import ./sweeps

// Shares and levels are found this nearly. What that leaves is settled by the groups' order.
const tolerance = 1e-5

// Goals that overlap count on each other's requests, so each is looked at this many times.
const sweeps_for_a_share = 3

// Money that's left after a round is only worth another if it's more than this part.
const small_change = 0.01

// A goal's groups, and its own demand on each, whose pace says how the goal would spend its money.
// Goals that cover just the same groups have one course.
pub data Course { groups: List<Size>, demands: List<Demand> }

// Fills the cart toward what's allowed of the needs, taking the courses forward together. Small
// change, and the groups that are in no course, go by the demands' own paces.
pub fn fill(edit basket: Cart, courses: [Course], needed: [Demand], allowed: [Demand]) {
  require needed.size == allowed.size == basket.lines.size

  claim cart.grew_within(old basket, basket, allowed)

  if courses.size > 1 { fill_together(edit basket, courses, needed, allowed) }
  _ = basket.fill(allowed)
}

fn fill_together(edit basket: Cart, courses: [Course], needed: [Demand], allowed: [Demand]) {
  require needed.size == allowed.size == basket.lines.size

  claim cart.grew_within(old basket, basket, allowed)

  // Small goals go first, so that a large one can count on what they get.
  ordered = courses.map(course => course.toward(needed)).sorted_by(each => each.groups.size)

  // A goal plans around its groups' limits, so even one that cuts nothing off could move a request.
  // They only count, then, if the wave without them would go over one.
  var free = basket.without_limits()
  fill_in_rounds(edit free, ordered, allowed)
  counts = free.lines.map(line => line.count)
  if basket.is_within_limits(counts) {
    _ = basket.fill(up_to(counts, allowed))
  } else {
    fill_in_rounds(edit basket, ordered, allowed)
  }
}

// The same paces, toward what all the goals together need. A group that needs no more is left out,
// since its answers would only make the goal wait.
fn Course.toward(self, needed: [Demand]) -> Course {
  var course = Course { groups: [], demands: [] }
  for i, at in @groups {
    if needed[at].most == 0 { continue }
    course.groups.push(at)
    course.demands.push(Demand { ..needed[at], pace: @demands[i].pace })
  }

  course
}

// Each round ends with one more group that the rest of the money is too little for.
fn fill_in_rounds(edit basket: Cart, courses: [Course], allowed: [Demand]) {
  require allowed.size == basket.lines.size

  claim cart.grew_within(old basket, basket, allowed)

  enough = small_change * F64(basket.unspent)
  for _ in allowed {
    all = counts_at_share(F64.infinity(), courses, allowed, basket)
    if basket.can_pay_for(i => all[i]) {
      _ = basket.fill(up_to(all, allowed))
      break
    }

    (low, too_high) = search.bracket(share => {
      counts = counts_at_share(share, courses, allowed, basket)
      not basket.can_pay_for(i => counts[i])
    }, tolerance)

    for counts in [low, too_high].map(share => counts_at_share(share, courses, allowed, basket)) {
      _ = basket.fill(up_to(counts, allowed))
    }

    if F64(basket.unspent) <= enough { break }
  }
}

// Each group's requests, with those in the cart, once every goal has this share or all that it can.
fn counts_at_share(share: F64, courses: [Course], allowed: [Demand], basket: Cart) -> List<Count> {
  var counts = basket.lines.map(line => line.count)
  var floors = List.filled(courses.size, List<Count>())
  var wanted = courses.map(course => List.filled(course.groups.size, Count(0)))
  for _ in 0..sweeps_for_a_share {
    nothing = List.filled(counts.size, Count(0))
    later = sweeps.from_later_goals(
      courses,
      nothing,
      course => course.groups,
      (edit totals, at) => { courses[at].raise(edit totals, wanted[at]) },
    )

    counts = basket.lines.map(line => line.count)
    for at, course in courses {
      others: List<Count> =
        List.filled_by(course.groups.size, i => max(counts[course.groups[i]], later[at][i]))
      if others != floors[at] {
        wanted[at] = course.wants(share, others, allowed, basket)
        floors[at] = others
      }

      course.raise(edit counts, wanted[at])
    }
  }

  counts
}

fn Course.raise(self, edit counts: [Count], wanted: [Count]) {
  for i, group in @groups { counts[group] = max(counts[group], wanted[i]) }
}

// What this goal wants from each group to reach its share, if it's sure of these floors.
fn Course.wants(self, share: F64, floors: [Count], allowed: [Demand], basket: Cart) -> List<Count> {
  open = List.filled_by(@groups.size, i => {
    Demand { ..@demands[i], most: min(allowed[@groups[i]].most, basket.most_for(@groups[i])) }
  })

  target = share * @demands.sum(each => each.answers_after(each.most))
  if answers_at(0.0, open, floors) >= target { return List.filled(open.size, Count(0)) }
  if answers_at(F64.infinity(), open, floors) <= target { return open.map(each => each.most) }

  (low, high) = search.bracket(level => answers_at(level, open, floors) >= target, tolerance)
  var lacking = target - answers_at(low, open, floors), wanted = List<Count>()
  for i, demand in open {
    (fewer, more) = (demand.requests_at(low), demand.requests_at(high))
    gain = F64(max(more, floors[i]) - max(fewer, floors[i])) * demand.response_rate

    // Each group's last step is taken if that ends nearer the target.
    is_taken = gain / 2.0 <= lacking
    if is_taken { lacking -= gain }
    wanted.push(if is_taken { more } else { fewer })
  }

  wanted
}

fn answers_at(level: F64, demands: [Demand], floors: [Count]) -> F64 {
  var answers = 0.0
  for i, demand in demands {
    answers += demand.answers_after(max(floors[i], demand.requests_at(level)))
  }

  answers
}
