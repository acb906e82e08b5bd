// Whole surveys of made-up populations, whose true averages are known.
import random { Rng }
import strata { Group, Measure, Survey }
import ./helpers { report }

type Shape = bell | skewed | yes_no

// A yes or no takes its spread from its mean.
data Truth { size: Int, mean: F64, spread: F64, cost: Int, response_rate: F64 }

const firms: List<Truth> = [
  Truth { size: 700_000, mean: 20.0, spread: 4.0, cost: 2, response_rate: 0.9 },
  Truth { size: 200_000, mean: 60.0, spread: 20.0, cost: 3, response_rate: 0.5 },
  Truth { size: 100_000, mean: 400.0, spread: 200.0, cost: 5, response_rate: 0.7 },
]

const voters: List<Truth> = [
  Truth { size: 700_000, mean: 0.03, spread: 0.0, cost: 1, response_rate: 0.8 },
  Truth { size: 300_000, mean: 0.4, spread: 0.0, cost: 1, response_rate: 0.6 },
]

fn draw(edit rng: Rng, truth: Truth, shape: Shape) -> F64 {
  match shape {
    :bell => truth.mean + truth.spread * rng.normal()
    :skewed => truth.mean - truth.spread * (1.0 + (1.0 - rng.float()).ln())
    :yes_no => if rng.chance(truth.mean) { 1.0 } else { 0.0 }
  }
}

fn run_wave(edit survey: Survey, edit rng: Rng, truths: [Truth], shape: Shape, budget: Int) {
  for i, request in survey.next_wave(budget).requests {
    var values = List<F64>()
    for _ in 0..request.count {
      if rng.chance(truths[i].response_rate) { values.push(draw(edit rng, truths[i], shape)) }
    }

    cost = request.count * truths[i].cost
    report(edit survey, request.group, values, request.count - values.size, cost)
  }
}

fn spent(survey: Survey) -> F64 { F64(survey.groups().sum(group => group.spent)) }

// Averages over many surveys. The forecast is of the whole cost, and is made after the third wave.
data Record { coverage: F64, cost: F64, forecast: F64 }

// With this many, a coverage that's measured is within about 0.025 of the true one.
const surveys = 400

fn track_record(truths: [Truth], shape: Shape, measure: Measure, budget: Int) -> Record {
  true_mean = truths.sum(truth => F64(truth.size) * truth.mean) / 1e6
  groups = List.filled_by(truths.size, i => Group { name: "g{i}", size: truths[i].size })
  var covered = 0.0, cost = 0.0, forecast = 0.0
  for seed in 0..surveys {
    var survey = Survey.new(groups, [measure]), rng = random.new(seed), waves = 0
    while survey.outlook() is not :done {
      run_wave(edit survey, edit rng, truths, shape, budget)
      waves += 1
      expect waves <= 25
      if waves == 3 {
        forecast += spent(survey) + if survey.outlook() is :on_track(rest) { rest } else { 0.0 }
      }
    }

    estimate = survey.estimate(measure.name)
    expect estimate.margin <= estimate.goal_margin
    if (estimate.mean - true_mean).abs() <= estimate.margin { covered += 1.0 }
    cost += spent(survey)
  }

  runs = F64(surveys)
  Record { coverage: covered / runs, cost: cost / runs, forecast: forecast / runs }
}

// What a 95% margin would cost someone who knew every spread, cost and response rate beforehand.
fn least_cost(truths: [Truth], margin: F64) -> F64 {
  effort = truths.sum(truth => {
    F64(truth.size) / 1e6 * truth.spread * (F64(truth.cost) / truth.response_rate).sqrt()
  })

  (effort * 1.96 / margin).powi(2)
}

test "learning as it goes costs little more than knowing the groups beforehand" {
  set_time_limit(120s)
  measure = Measure { name: "sales", goal: :absolute(2.0) }
  record = track_record(firms, each(Shape.bell, Shape.skewed), measure, 1000)
  expect record.coverage >= 0.92
  expect record.cost <= 1.05 * least_cost(firms, 2.0)
  expect (record.forecast / record.cost - 1.0).abs() <= 0.05
}

test "a yes that's rare in a large group isn't missed" {
  set_time_limit(120s)
  measure = Measure { name: "yes", goal: :absolute(0.02), spread_guess: each(0.0, 0.5) }
  record = track_record(voters, :yes_no, measure, 200)
  expect record.coverage >= 0.90
}
