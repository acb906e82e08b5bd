// Whether a plan buys what its goals need, for any confidence and for measures that differ.
import strata { Measure }
import ../allocation/search
import ./helpers { counts, plenty, spread_of }
import ./pilots { Pilot, gas, kwh, measure_names, piloted_for, report_each }

type Digit = Int where 1 <= it <= 9

table Confidence | level: F64 | z: F64 {
  low            | 0.8        | 1.281552
  usual          | 0.95       | 1.959964
  high           | 0.999      | 3.290527
}

// Each request costs `cost`, and a shy group answers every other one.
data Sketch { thousands: Digit, spreads: [Digit; 2], cost: Digit, is_shy: Bool }

type Sketches = List<Sketch> where 1 <= it.size <= 3

fn Sketch.tries(self) -> Int {
  if @is_shy { 2 } else { 1 }
}

// What the survey expects of this many requests, rounded up to an even number of answers. Each
// measure's values are times its unit.
fn Sketch.reply(self, requests: Int, units: [F64] = [1.0, 1.0]) -> Pilot {
  count = requests.ceil_div(@tries()).round_up(2)
  asked = count * @tries()
  Pilot {
    size: 1000 * @thousands,
    values: spread_of(F64(@spreads[0]), count).map(value => value * units[0]),
    gas: spread_of(F64(@spreads[1]), count).map(value => value * units[1]),
    nonresponses: asked - count,
    bill: asked * @cost,
    response_guess: 1.0 / F64(@tries()),
  }
}

test "one group is asked for the textbook sample size at the survey's confidence" {
  confidence = each(Confidence.all)
  sketch = Sketch { thousands: 1, spreads: [9, 1], cost: 3, is_shy: false }
  pilot = Pilot { ..sketch.reply(100), size: 1_000_000_000 }
  survey = piloted_for([pilot], [kwh(0.1), gas(0.1)], confidence.level)

  more = (confidence.z * 9.0 / 0.1).powi(2) - 100.0
  expect (F64(counts(survey, plenty)[0]) / more - 1.0).abs() < 0.001
  expect survey.outlook() is :on_track(cost) and (cost / (3.0 * more) - 1.0).abs() < 0.001
}

test "a wave that comes back as expected meets every goal, and a smaller one doesn't" (
  sketches: Sketches,
  widths: [Digit; 2],
  confidence: Confidence,
) {
  set_time_limit(120s)

  // The values are around 100, so these goals are on the same scale.
  measures = [
    Measure { name: "kwh", goal: :absolute(F64(widths[0] + 3) / 40.0) },
    Measure { name: "gas", goal: :relative(F64(widths[1] + 3) / 4000.0) },
  ]

  pilots = sketches.map(sketch => sketch.reply(100 * sketch.tries()))
  var survey = piloted_for(pilots, measures, confidence.level)
  wave = survey.next_wave(plenty)
  match survey.outlook() {
    :done => {
      expect wave.is_empty()
      return
    }
    :on_track(cost) => expect cost == F64(wave.cost)
    // The shy groups' nonresponse leaves too much error, which outlook.tests covers.
    :out_of_reach(_) => {
      expect sketches.any(sketch => sketch.is_shy)
      return
    }
    else => panic("every spread is known")
  }

  var stinted = copy survey, replies = List<Pilot>(), fewer = List<Pilot>()
  for i, sketch in sketches {
    count = wave.requests[i].count
    replies.push(sketch.reply(count))

    // `reply` can add an answer by rounding, and its two batches pool to a spread that's lower by
    // the worth of one more.
    fewer.push(sketch.reply(max(count - 4 * sketch.tries(), 0)))
  }

  report_each(edit survey, replies, measures)
  report_each(edit stinted, fewer, measures)
  expect survey.outlook() == :done
  expect stinted.outlook() is not :done
}

fn measures_of(
  widths: [Digit; 2],
  guesses: [Digit; 2],
  units: [F64] = [1.0, 1.0],
) -> List<Measure> {
  [0, 1].map(m => Measure {
    name: measure_names[m],
    goal: :absolute(units[m] * (F64(widths[m]) / 10.0)),
    spread_guess: units[m] * F64(guesses[m]),
  })
}

test "the measures' units don't change a wave" (
  sketches: Sketches,
  widths: [Digit; 2],
  guesses: [Digit; 2],
  budget: u16,
) {
  waves = [[1.0, 1.0], [1024.0, 1.0 / 1024.0]].map(units => {
    pilots = sketches.map(sketch => sketch.reply(20, units))
    counts(piloted_for(pilots, measures_of(widths, guesses, units)), Int(budget))
  })

  expect waves[0] == waves[1]
}

test "a measure that's already met has no say in a wave, wherever it's listed" (
  sketches: Sketches,
  width: Digit,
  guesses: [Digit; 2],
  budget: u16,
) {
  var measures = measures_of([width, width], guesses)
  measures[1].goal = :absolute(1000.0)
  pilots = sketches.map(sketch => sketch.reply(20))
  alone = piloted_for(pilots, measures[..1])
  for order in [[0, 1], [1, 0]] {
    both = piloted_for(pilots, order.map(m => measures[m]))
    expect both.next_wave(Int(budget)) == alone.next_wave(Int(budget))
    expect both.outlook() == alone.outlook()
  }
}

// What a group's answers can come to, and what each costs.
data Span { size: F64, fewest: F64, most: F64, cost: F64, variances: List<F64> }

// The least that all the answers could cost, for these limits on the variances of the two totals.
// It tries a hundred blends of the two measures' Neyman allocations.
fn least_cost(spans: [Span], limits: [F64]) -> F64 {
  costs = List.filled_by(101, percent => {
    blend = [F64(percent) / limits[0], F64(100 - percent) / limits[1]]
    paces = spans.map(span => {
      span.size * ([0, 1].sum(m => blend[m] * span.variances[m]) / span.cost).sqrt()
    })

    level = search.first_where(height => [0, 1].all(m => {
      var variance = 0.0
      for i, span in spans {
        answers = (height * paces[i]).clamp(span.fewest, span.most)
        variance += span.size * (span.size - answers) * span.variances[m] / answers
      }

      variance <= limits[m]
    }))

    var cost = 0.0
    for i, span in spans {
      cost += span.cost * (level * paces[i]).clamp(span.fewest, span.most)
    }

    cost
  })

  costs.min() else panic("there are 101")
}

test "a plan for two measures costs within 2% of the least, given the minimums and who's left" (
  sketches: [Sketch; 3],
  minimums: [Digit; 3],
  widths: [Digit; 2],
) {
  set_time_limit(120s)
  pilots = List.filled_by(3, i => {
    Pilot {
      ..sketches[i].reply(400 * sketches[i].tries()),
      minimum: 20 * minimums[i] * minimums[i],
    }
  })

  goals = widths.map(width => F64(width + 6) / 100.0)
  survey = piloted_for(pilots, [kwh(goals[0]), gas(goals[1])])
  :on_track(rest) = survey.outlook() else return

  spans = List.filled_by(3, i => {
    size = F64(pilots[i].size)
    most = size / F64(sketches[i].tries())
    Span {
      size,
      fewest: F64(pilots[i].minimum).clamp(400.0, most),
      most,
      cost: F64(sketches[i].cost * sketches[i].tries()),
      variances: sketches[i].spreads.map(spread => F64(spread * spread)),
    }
  })

  population = spans.sum(span => span.size)

  // With 400 answers or more in each group, a bar's multiplier is between these two.
  least = [Confidence.usual.z, 1.965927].map(multiplier => {
    least_cost(spans, goals.map(goal => (goal * population / multiplier).powi(2)))
  })

  cost = rest + F64(survey.groups().sum(group => group.spent))
  expect 0.99 * least[0] < cost < 1.02 * least[1]
}
