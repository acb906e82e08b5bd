// Prints the README's tables of how often 95% error bars hold the truth, and what surveys cost.
// Each survey draws without replacement from a made-up population, and runs until it's done.
// With the argument `segments`, it prints the table for those.
part segments

import cores
import random { Rng }
import strata { Goal, Group, Measure, Segment, SegmentGoal, Survey }

// With this many, a share that's measured is within about two points of the true one.
const populations = 20
const surveys_of_each = 100

type Shape =
  | bell(mean: F64, spread: F64)
  | yes(share: F64)
  // Most members have 0, and the rest have an exponential amount.
  | mostly_zero(share: F64, mean: F64)
  | lognormal(median: F64, sigma: F64)

data Part { size: Int, shape: Shape, cost: Int = 1, response_rate: F64 = 1.0 }

data Trial {
  name: Text,
  parts: List<Part>,
  goal: Goal,
  budget: Int,
  minimum: Int = 10,
  spread_guess: F64 = 0.0,
  // With any segments, the trial's row is about the first one's bar.
  areas: List<Area> = [],
}

fn trials() -> List<Trial> {
  bell = Trial {
    name: "Bell-shaped",
    parts: [
      Part { size: 700_000, shape: :bell(20.0, 4.0), cost: 2, response_rate: 0.9 },
      Part { size: 200_000, shape: :bell(60.0, 20.0), cost: 3, response_rate: 0.5 },
      Part { size: 100_000, shape: :bell(400.0, 200.0), cost: 5, response_rate: 0.7 },
    ],
    goal: :absolute(2.0),
    budget: 1000,
  }

  rare = Trial {
    name: "Rare yes",
    parts: [Part { size: 900_000, shape: :yes(0.01) }, Part { size: 100_000, shape: :yes(0.2) }],
    goal: :absolute(0.01),
    budget: 200,
  }

  audit = Trial {
    name: "Mostly 0",
    parts: [
      Part { size: 90_000, shape: :mostly_zero(0.03, 20.0) },
      Part { size: 9000, shape: :mostly_zero(0.05, 200.0) },
      Part { size: 1000, shape: :mostly_zero(0.1, 2000.0) },
    ],
    goal: :absolute(1.0),
    budget: 300,
  }

  tailed = Trial {
    name: "Long tail",
    parts: [
      Part { size: 90_000, shape: :lognormal(10.0, 2.0) },
      Part { size: 10_000, shape: :lognormal(100.0, 2.0) },
    ],
    goal: :absolute(40.0),
    budget: 300,
  }

  [
    bell,
    Trial { ..bell, budget: Int.max_value() },
    Trial { ..bell, goal: :absolute(10.0), budget: 50 },
    Trial { ..bell, goal: :absolute(10.0), budget: 50, minimum: 2 },
    rare,
    Trial { ..rare, minimum: 100 },
    Trial { ..rare, spread_guess: 0.5 },
    Trial { ..rare, budget: Int.max_value() },
    Trial { ..rare, budget: Int.max_value(), spread_guess: 0.5 },
    audit,
    Trial { ..audit, minimum: 100 },
    Trial { ..audit, minimum: 300 },
    Trial { ..audit, spread_guess: 100.0 },
    Trial { ..audit, goal: :relative(0.25) },
    Trial { ..audit, budget: Int.max_value() },
    Trial { ..audit, budget: Int.max_value(), spread_guess: 100.0 },
    tailed,
    Trial { ..tailed, minimum: 300 },
  ]
}

fn draw(edit rng: Rng, shape: Shape) -> F64 {
  match shape {
    :bell(mean, spread) => mean + spread * rng.normal()
    :yes(share) => if rng.chance(share) { 1.0 } else { 0.0 }
    :mostly_zero(share, mean) => if rng.chance(share) {
      -mean * (1.0 - rng.float()).ln()
    } else {
      0.0
    }
    :lognormal(median, sigma) => median * (sigma * rng.normal()).exp()
  }
}

// The members who've been asked are moved to the front of their group.
fn Trial.finished_survey(self, edit members: [List<F64>], edit rng: Rng) -> Survey {
  groups =
    List.filled_by(@parts.size, i => Group { name: "{i}", size: @parts[i].size, minimum: @minimum })
  measure = Measure { name: "value", goal: @goal, spread_guess: @spread_guess }
  var survey = Survey.new(groups, [measure]), asked = List.filled(@parts.size, 0)
  for area in @areas { survey.add_segment(area.segment()) }
  loop {
    wave = survey.next_wave(@budget)
    if wave.is_empty() { break }
    for i, request in wave.requests {
      var answers = List<List<F64>>()
      for next in asked[i]..asked[i] + request.count {
        members[i].swap(next, rng.between(next, @parts[i].size - 1))
        if rng.chance(@parts[i].response_rate) { answers.push([members[i][next]]) }
      }

      asked[i] += request.count
      nonresponses = request.count - answers.size
      survey.report(request.group, answers, nonresponses, request.count * @parts[i].cost)
    }
  }

  if survey.outlook() is not :done { panic("every trial's goal is within reach") }
  survey
}

fn variance_of(values: [F64]) -> F64 {
  mean = values.sum() / F64(values.size)
  values.sum(value => (value - mean).powi(2)) / F64(values.size - 1)
}

fn allowed_variance(goal: Goal, truth: F64) -> F64 {
  margin = match goal {
    :absolute(amount) => amount
    :relative(fraction) => fraction * truth
  }

  (margin / 1.96).powi(2)
}

fn goal_text(goal: Goal) -> Text {
  match goal {
    :absolute(amount) => "±{amount}"
    :relative(fraction) => "±{100.0 * fraction}%"
  }
}

// What the margin would cost someone who knew every spread, cost and response rate beforehand, by
// Cochran's formula for the optimal allocation.
fn Trial.ideal_cost(self, members: [List<F64>], truth: F64) -> F64 {
  population = F64(@parts.sum(part => part.size))
  var effort = 0.0, allowed = allowed_variance(@goal, truth)
  for i, part in @parts {
    variance = variance_of(members[i])
    weight = F64(part.size) / population
    effort += weight * (variance * F64(part.cost) / part.response_rate).sqrt()
    allowed += weight * variance / population
  }

  effort * effort / allowed
}

fn Trial.shown_bar(self, survey: Survey) -> (F64, F64) {
  if @areas.first() is some(area) {
    own = survey.segment_estimate(area.name, "value")
    return (own.mean, own.margin)
  }

  overall = survey.estimate("value")
  (overall.mean, overall.margin)
}

fn Trial.row(self) -> Text {
  var rng = random.new(1), held = 0.0, too_low = 0.0, cost_ratios = 0.0
  for _ in 0..populations {
    var members = List<List<F64>>()
    for part in @parts {
      members.push(List.filled_by(part.size, _ => draw(edit rng, part.shape)))
    }

    shown = @areas.first() else @whole()
    truth = shown.truth(members)
    ideal = if @areas.is_empty() { @ideal_cost(members, truth) } else { @joint_ideal_cost(members) }
    for _ in 0..surveys_of_each {
      survey = @finished_survey(edit members, edit rng)
      (mean, margin) = @shown_bar(survey)
      if (mean - truth).abs() <= margin { held += 1.0 }
      if mean + margin < truth { too_low += 1.0 }
      cost_ratios += F64(survey.groups().sum(group => group.spent)) / ideal
    }
  }

  runs = F64(populations * surveys_of_each)
  cells: List<Text> = [
    @name,
    goal_text(@goal) + if @areas.first() is some(area) { "; {area.text()}" } else { "" },
    if @budget == Int.max_value() { "no limit" } else { "{@budget}" },
    if @spread_guess > 0.0 { "{@minimum}, `spread_guess: {@spread_guess}`" } else { "{@minimum}" },
    "{(100.0 * held / runs).to_fixed(0)}%",
    "{(100.0 * too_low / runs).to_fixed(0)}%",
    (cost_ratios / runs).to_fixed(2),
  ]

  "| {cells.join(" | ")} |"
}

fn main() {
  chosen = if Env.args() is ["segments"] { segment_trials() } else { trials() }
  for row in cores.map(chosen, trial => trial.row()) { Console.print(row) }
}
