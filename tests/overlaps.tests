// Plans for any segments, which may overlap, compared with each goal's own and with the cheapest.
import strata { Segment, Survey }
import ./helpers { centered, counts, plenty, with_goal }
import ./pilots { Pilot, gas, kwh, measure_names, piloted_for }

type Power = Int where 0 <= it <= 4
type Digit = Int where 1 <= it <= 9

// A group with two measures. Its size, spreads and cost go by powers of three.
data Sketch { size: Power, spreads: [Power; 2], cost: Power }

// A goal for some of the five groups, which is a part of today's margin.
data Wish { covers: [Bool; 5], is_second_measure: Bool, narrowing: Digit }

type Wishes = List<Wish> where 1 <= it.size <= 4

fn Sketch.members(self) -> Int { 1000 * (3).pow(@size) }

fn Sketch.spread(self, measure: Size) -> F64 { (3.0).powi(@spreads[measure]) }

fn Sketch.price(self) -> Int { (3).pow(@cost) }

fn Wish.groups(self) -> List<Int> { List.filled_by(5, i => i).filter(i => @covers[i]) }

fn Wish.measure(self) -> Size {
  if @is_second_measure { 1 } else { 0 }
}

// A survey in which each group has this many answers, with exactly its spreads. Its overall goals
// are met.
fn after_answers(sketches: [Sketch], answers: [Int]) -> Survey {
  pilots = List.filled_by(5, i => Pilot {
    size: sketches[i].members(),
    values: centered(sketches[i].spread(0), answers[i]),
    gas: centered(sketches[i].spread(1), answers[i]),
    bill: answers[i] * sketches[i].price(),
  })

  piloted_for(pilots, [kwh(1e9), gas(1e9)])
}

fn segments_for(pilot: Survey, wishes: [Wish]) -> List<Segment> {
  List.filled_by(wishes.size, at => {
    wish = wishes[at]
    measure = measure_names[wish.measure()]
    bare = Segment { name: "s{at}", groups: wish.groups().map(i => "g{i}") }
    today = having(pilot, [bare]).segment_estimate(bare.name, measure).margin
    with_goal(bare.name, bare.groups, :absolute(today / (1.2).powi(wish.narrowing)), measure)
  })
}

fn having(take survey: Survey, segments: [Segment]) -> Survey {
  for segment in segments { survey.add_segment(segment) }
  survey
}

fn cost_of(sketches: [Sketch], requests: [Int]) -> Int {
  List.filled_by(5, i => requests[i] * sketches[i].price()).sum()
}

test "a wave meets every goal, and costs no more than planning each alone" (
  sketches: [Sketch; 5],
  drawn: Wishes,
) {
  set_time_limit(120s)
  wishes = drawn.filter(wish => not wish.groups().is_empty())
  pilot = after_answers(sketches, [10; 5])
  segments = segments_for(pilot, wishes)
  together = counts(having(pilot, segments), plenty)
  after = having(after_answers(sketches, together.map(count => 10 + count)), segments)
  expect after.goals()
    .all(goal => goal.estimate is some(bar) and bar.margin <= (1.0 + 1e-9) * bar.goal_margin)

  var apart = List.filled(5, 0)
  for at, wish in wishes {
    alone = counts(having(pilot, [segments[at]]), plenty)
    for i, edit most in apart { most = max(most, alone[i]) }
    if wishes.count(other => wish.groups().any(i => other.covers[i])) == 1 {
      expect wish.groups().all(i => together[i] == alone[i])
    }
  }

  expect cost_of(sketches, together) <= cost_of(sketches, apart)
  for i, count in together { expect count == 0 or wishes.any(wish => wish.covers[i]) }
}

// A goal is met when Σ load × (1 / answers - 1 / members) over the groups is at most 1.
fn loads_of(sketches: [Sketch], wish: Wish, standard_error: F64) -> List<F64> {
  population = F64(wish.groups().sum(i => sketches[i].members()))
  List.filled_by(5, i => {
    weight = if wish.covers[i] { F64(sketches[i].members()) / population } else { 0.0 }
    (weight * sketches[i].spread(wish.measure()) / standard_error).powi(2)
  })
}

// A cost that no plan for these goals can beat. Any prices on the goals give one, by Lagrange's
// duality, and Chromy's iteration looks for the prices that give the highest.
fn least_cost(sketches: [Sketch], goals: [List<F64>], fewest: F64) -> F64 {
  var prices = List.filled(goals.size, 1.0), bound = 0.0
  for _ in 0..1000 {
    answers = List.filled_by(5, i => {
      pull = List.filled_by(goals.size, at => prices[at] * goals[at][i]).sum()
      (pull / F64(sketches[i].price())).sqrt().clamp(fewest, F64(sketches[i].members()))
    })

    var value = List.filled_by(5, i => answers[i] * F64(sketches[i].price())).sum()
    for at, loads in goals {
      used = List.filled_by(5, i => loads[i] / answers[i]).sum()
      allowed = 1.0 + List.filled_by(5, i => loads[i] / F64(sketches[i].members())).sum()
      value += prices[at] * (used - allowed)
      prices[at] *= (used / allowed).powi(2)
    }

    bound = max(bound, value)
  }

  bound
}

test "goals that overlap cost within 2% of the least" (sketches: [Sketch; 5], drawn: Wishes) {
  set_time_limit(120s)
  wishes = drawn.filter(wish => not wish.groups().is_empty())
  pilot = after_answers(sketches, [400; 5])
  survey = having(pilot, segments_for(pilot, wishes))

  // With 400 answers or more in each group, a bar's multiplier is between these two.
  least = [1.959964, 1.965927].map(multiplier => {
    goals = List.filled_by(wishes.size, at => {
      bar = survey.goals()[2 + at].estimate else panic("every group has answered")
      loads_of(sketches, wishes[at], bar.goal_margin / multiplier)
    })

    least_cost(sketches, goals, 400.0)
  })

  cost = F64(cost_of(sketches, counts(survey, plenty).map(count => 400 + count)))
  expect least[0] <= cost < 1.02 * least[1]
}
