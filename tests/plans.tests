// Whether a plan buys what its goals need, for any confidence and for measures that differ.
import strata { Group, Measure, Survey }
import ../allocation/search
import ./helpers { counts, plenty, spread_of }

type Digit = Int where 1 <= it <= 9

table Confidence | level: F64 | z: F64 {
  low            | 0.8        | 1.281552
  usual          | 0.95       | 1.959964
  high           | 0.999      | 3.290527
}

// Each request costs `cost`, and a shy group answers every other one.
data Sketch { thousands: Digit, spreads: [Digit; 2], cost: Digit, is_shy: Bool }

type Sketches = List<Sketch> where 1 <= it.size <= 3

fn Sketch.tries(self) -> Int {
  if @is_shy { 2 } else { 1 }
}

fn groups_of(sketches: [Sketch]) -> List<Group> {
  List.filled_by(sketches.size, i => Group {
    name: "g{i}",
    size: 1000 * sketches[i].thousands,
    response_guess: 1.0 / F64(sketches[i].tries()),
  })
}

// Reports what the survey expects of this many requests, rounded up to an even number of answers.
// The survey's measures are the sketch's in the given order, each times its unit.
fn respond(
  edit survey: Survey,
  group: Size,
  sketch: Sketch,
  requests: Int,
  order: [Int] = [0, 1],
  units: [F64] = [1.0, 1.0],
) {
  count = requests.ceil_div(sketch.tries()).round_up(2)
  if count == 0 { return }
  columns = order.map(m => spread_of(F64(sketch.spreads[m]), count).map(value => value * units[m]))
  answers = List.filled_by(count, i => columns.map(column => column[i]))
  asked = count * sketch.tries()
  survey.report("g{group}", answers, asked - count, asked * sketch.cost)
}

test "one group is asked for the textbook sample size at the survey's confidence" {
  confidence = each(Confidence.all)
  measures = ["x", "y"].map(name => Measure { name, goal: :absolute(0.1) })
  var survey = Survey.new([Group { name: "g0", size: 1_000_000_000 }], measures, confidence.level)
  respond(edit survey, 0, Sketch { thousands: 1, spreads: [9, 1], cost: 3, is_shy: false }, 100)

  more = (confidence.z * 9.0 / 0.1).powi(2) - 100.0
  expect (F64(counts(survey, plenty)[0]) / more - 1.0).abs() < 0.001
  expect survey.outlook() is :on_track(cost) and (cost / (3.0 * more) - 1.0).abs() < 0.001
}

test "a wave that comes back as expected meets every goal, and a smaller one doesn't" (
  sketches: Sketches,
  widths: [Digit; 2],
  confidence: Confidence,
) {
  set_time_limit(120s)

  // The values are around 100, so these goals are on the same scale.
  measures = [
    Measure { name: "x", goal: :absolute(F64(widths[0] + 3) / 40.0) },
    Measure { name: "y", goal: :relative(F64(widths[1] + 3) / 4000.0) },
  ]

  var survey = Survey.new(groups_of(sketches), measures, confidence.level)
  for i, sketch in sketches { respond(edit survey, i, sketch, 100 * sketch.tries()) }
  wave = survey.next_wave(plenty)
  match survey.outlook() {
    :done => {
      expect wave.is_empty()
      return
    }
    :on_track(cost) => expect cost == F64(wave.cost)
    // The shy groups' nonresponse leaves too much error, which outlook.tests covers.
    :out_of_reach(_) => {
      expect sketches.any(sketch => sketch.is_shy)
      return
    }
    else => panic("every spread is known")
  }

  var stinted = copy survey
  for i, sketch in sketches {
    count = wave.requests[i].count
    respond(edit survey, i, sketch, count)

    // `respond` can add an answer by rounding, and its two batches pool to a spread that's lower by
    // the worth of one more.
    respond(edit stinted, i, sketch, max(count - 4 * sketch.tries(), 0))
  }

  expect survey.outlook() == :done
  expect stinted.outlook() is not :done
}

// A survey after 20 requests in each group, whose measures are in this order and these units.
fn piloted(
  sketches: [Sketch],
  measures: [Measure],
  order: [Int],
  units: [F64] = [1.0, 1.0],
) -> Survey {
  scaled = order.map(m => {
    :absolute(width) = measures[m].goal else panic("these goals are absolute")
    spread_guess = units[m] * measures[m].spread_guess
    Measure { name: measures[m].name, goal: :absolute(units[m] * width), spread_guess }
  })

  var survey = Survey.new(groups_of(sketches), scaled)
  for i, sketch in sketches { respond(edit survey, i, sketch, 20, order, units) }
  survey
}

fn measures_of(widths: [Digit; 2], guesses: [Digit; 2]) -> List<Measure> {
  [0, 1].map(m => {
    Measure { name: "m{m}", goal: :absolute(F64(widths[m]) / 10.0), spread_guess: F64(guesses[m]) }
  })
}

test "the measures' units don't change a wave" (
  sketches: Sketches,
  widths: [Digit; 2],
  guesses: [Digit; 2],
  budget: u16,
) {
  measures = measures_of(widths, guesses)
  rescaled = piloted(sketches, measures, [0, 1], [1024.0, 1.0 / 1024.0])
  expect counts(rescaled, Int(budget)) == counts(piloted(sketches, measures, [0, 1]), Int(budget))
}

test "a measure that's already met has no say in a wave, wherever it's listed" (
  sketches: Sketches,
  width: Digit,
  guesses: [Digit; 2],
  budget: u16,
) {
  var measures = measures_of([width, width], guesses)
  measures[1].goal = :absolute(1000.0)
  alone = piloted(sketches, measures, [0])
  for order in [[0, 1], [1, 0]] {
    both = piloted(sketches, measures, order)
    expect both.next_wave(Int(budget)) == alone.next_wave(Int(budget))
    expect both.outlook() == alone.outlook()
  }
}

// What a group's answers can come to, and what each costs.
data Span { size: F64, fewest: F64, most: F64, cost: F64, variances: List<F64> }

// The least that all the answers could cost, for these limits on the variances of the two totals.
// It tries a hundred blends of the two measures' Neyman allocations.
fn least_cost(spans: [Span], limits: [F64]) -> F64 {
  costs = List.filled_by(101, percent => {
    blend = [F64(percent) / limits[0], F64(100 - percent) / limits[1]]
    paces = spans.map(span => {
      span.size * ([0, 1].sum(m => blend[m] * span.variances[m]) / span.cost).sqrt()
    })

    level = search.first_where(height => [0, 1].all(m => {
      var variance = 0.0
      for i, span in spans {
        answers = (height * paces[i]).clamp(span.fewest, span.most)
        variance += span.size * (span.size - answers) * span.variances[m] / answers
      }

      variance <= limits[m]
    }))

    var cost = 0.0
    for i, span in spans {
      cost += span.cost * (level * paces[i]).clamp(span.fewest, span.most)
    }

    cost
  })

  costs.min() else panic("there are 101")
}

test "a plan for two measures costs within 2% of the least, given the minimums and who's left" (
  sketches: [Sketch; 3],
  minimums: [Digit; 3],
  widths: [Digit; 2],
) {
  set_time_limit(120s)
  var groups = groups_of(sketches)
  for i, edit group in groups { group.minimum = 20 * minimums[i] * minimums[i] }
  goals = widths.map(width => F64(width + 6) / 100.0)
  var survey =
    Survey.new(groups, [0, 1].map(m => Measure { name: "m{m}", goal: :absolute(goals[m]) }))
  for i, sketch in sketches { respond(edit survey, i, sketch, 400 * sketch.tries()) }
  :on_track(rest) = survey.outlook() else return

  spans = List.filled_by(3, i => {
    size = F64(groups[i].size)
    most = size / F64(sketches[i].tries())
    Span {
      size,
      fewest: F64(groups[i].minimum).clamp(400.0, most),
      most,
      cost: F64(sketches[i].cost * sketches[i].tries()),
      variances: sketches[i].spreads.map(spread => F64(spread * spread)),
    }
  })

  population = spans.sum(span => span.size)

  // With 400 answers or more in each group, a bar's multiplier is between these two.
  least = [Confidence.usual.z, 1.965927].map(multiplier => {
    least_cost(spans, goals.map(goal => (goal * population / multiplier).powi(2)))
  })

  cost = rest + F64(survey.groups().sum(group => group.spent))
  expect 0.99 * least[0] < cost < 1.02 * least[1]
}
