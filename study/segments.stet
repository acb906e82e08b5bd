// The study's surveys that have segments.
part of main

// A segment, by its groups' positions.
data Area { name: Text, parts: List<Int>, goal: Goal? }

fn segment_trials() -> List<Trial> {
  sizes = [400_000, 250_000, 150_000, 80_000, 50_000, 35_000, 20_000, 15_000]
  poll = Trial {
    name: "Poll",
    parts: List.filled_by(8, i => Part { size: sizes[i], shape: :yes(0.3 + 0.05 * F64(i)) }),
    goal: :absolute(0.03),
    budget: 400,
    spread_guess: 0.5,
    areas: List.filled_by(8, i => {
      Area { name: if i == 0 { "smallest" } else { "{i}" }, parts: [7 - i], goal: :absolute(0.08) }
    }),
  }

  south = Area { name: "South", parts: [2, 3], goal: :absolute(5.0) }
  shops = Area { name: "Shops", parts: [1, 3], goal: :absolute(12.0) }
  crossed = Trial {
    name: "Crossed",
    parts: [
      Part { size: 8000, shape: :bell(30.0, 10.0) },
      Part { size: 1000, shape: :bell(400.0, 100.0) },
      Part { size: 800, shape: :bell(50.0, 20.0) },
      Part { size: 200, shape: :bell(700.0, 200.0) },
    ],
    goal: :absolute(3.0),
    budget: 100,
    areas: [south, shops],
  }

  bell = with_village("Village, bell-shaped", :bell(50.0, 20.0), 5.0, 5.0)
  rare = with_village("Village, rare yes", :yes(0.05), 0.05, 0.05)
  [
    Trial { ..poll, areas: [Area { ..poll.areas[0], goal: none }] },
    poll,
    crossed,
    Trial { ..crossed, areas: [shops, south] },
    Trial { ..crossed, budget: Int.max_value() },
    bell,
    Trial { ..bell, areas: [Area { ..bell.areas[0], goal: :absolute(10.0) }] },
    rare,
    Trial { ..rare, spread_guess: 0.5 },
    with_village("Village, long tail", :lognormal(10.0, 2.0), 100.0, 30.0),
  ]
}

// A segment of one small group, beside a large group that's like it.
fn with_village(name: Str, shape: Shape, overall_margin: F64, own_margin: F64) -> Trial {
  Trial {
    name,
    parts: [Part { size: 20_000, shape }, Part { size: 200, shape }],
    goal: :absolute(overall_margin),
    budget: 100,
    areas: [Area { name: "village", parts: [1], goal: :absolute(own_margin) }],
  }
}

fn Area.segment(self) -> Segment {
  var goals = List<SegmentGoal>()
  if @goal is some(goal) { goals.push(SegmentGoal { measure: "value", goal }) }
  Segment { name: @name, groups: @parts.map(i => "{i}"), goals }
}

fn Area.text(self) -> Text {
  "{@name} {@goal.map(goal => goal_text(goal)) else "with no goal"}"
}

fn Area.size(self, members: [List<F64>]) -> F64 { F64(@parts.sum(i => members[i].size)) }

fn Area.truth(self, members: [List<F64>]) -> F64 {
  @parts.sum(i => members[i].sum()) / @size(members)
}

fn Trial.whole(self) -> Area {
  Area { name: "all", parts: List.filled_by(@parts.size, i => i), goal: @goal }
}

// With n answers, each group adds `load / n` to a goal's variance, as a share of what's allowed.
fn Area.loads(self, members: [List<F64>], goal: Goal) -> List<F64> {
  var loads = List.filled(members.size, 0.0), allowed = allowed_variance(goal, @truth(members))
  for i in @parts {
    size = F64(members[i].size)
    loads[i] = (size / @size(members)).powi(2) * variance_of(members[i])
    allowed += loads[i] / size
  }

  loads.map(load => load / allowed)
}

// What all the goals together would cost someone who knew every spread, cost and response rate
// beforehand, by Chromy's iteration.
fn Trial.joint_ideal_cost(self, members: [List<F64>]) -> F64 {
  goals = (@areas + [@whole()]).filter_map(area => area.goal.map(goal => area.loads(members, goal)))
  costs = @parts.map(part => F64(part.cost) / part.response_rate)
  var multipliers = List.filled(goals.size, 1.0), answers = List.filled(@parts.size, 0.0)
  for _ in 0..10_000 {
    for i, part in @parts {
      pull = List.filled_by(goals.size, at => multipliers[at] * goals[at][i]).sum()
      answers[i] = min((pull / costs[i]).sqrt(), F64(part.size) * part.response_rate)
    }

    for at, loads in goals {
      multipliers[at] *= List.filled_by(loads.size, i => loads[i] / answers[i]).sum().powi(2)
    }
  }

  List.filled_by(@parts.size, i => costs[i] * answers[i]).sum()
}
