// A small, wild group that's asked in full shouldn't skew the requests to the others.
import strata { Measure, Survey }
import ./helpers { counts, halves, plenty, spread_of, with_goal }
import ./pilots { Pilot, gas, kwh, margin_after, measure_names, piloted, piloted_for }

fn with_plants(third: Pilot) -> List<Pilot> {
  [
    Pilot { size: 90_000, values: halves(25.0, 35.0, 5) },
    Pilot { size: 9950, values: halves(250.0, 550.0, 5) },
    third,
  ]
}

const plants = Pilot { size: 50, values: halves(100_000.0, 300_000.0, 25), bill: 5000, minimum: 50 }

test "fifty plants that have all answered don't raise what the others cost" {
  pilots = with_plants(plants)
  survey = piloted(pilots, 1.0)
  estimate = survey.estimate("kwh")
  expect estimate.mean.to_fixed(1) == "166.8" and estimate.margin.to_fixed(3) == "11.481"

  wave = counts(survey, plenty)
  expect wave.sum() <= 1600 and survey.next_wave(plenty).funding == :complete
  expect margin_after(pilots, wave) <= 1.0
  expect margin_after(pilots, counts(survey, 400)) <= 2.05

  steady = Pilot { ..plants, values: halves(199_000.0, 201_000.0, 25) }
  for other in [steady, Pilot { ..plants, bill: 50 }] {
    expect counts(piloted(with_plants(other), 1.0), plenty) == wave
  }
}

test "fifty plants that are used up with two nonresponses don't raise what the others cost" {
  pilots =
    with_plants(Pilot { ..plants, values: halves(100_000.0, 300_000.0, 24), nonresponses: 2 })
  survey = piloted(pilots, 4.0)
  wave = counts(survey, plenty)
  expect wave.sum() <= 256 and survey.next_wave(plenty).funding == :complete
  expect margin_after(pilots, wave) <= 4.0
}

test "fifty plants that the wave uses up don't raise what the others cost" {
  pilots = with_plants(Pilot { size: 50, values: halves(100_000.0, 300_000.0, 5), bill: 1000 })
  wave = counts(piloted(pilots, 1.0), plenty)
  expect wave is [homes, shops, 40] and homes + shops <= 1930
  expect margin_after(pilots, wave) <= 1.0
}

type Power = Int where 0 <= it <= 4

// A large group after ten answers, with two measures. Its size, spreads and cost go by powers.
data Sketch { size: Power, spreads: [Power; 2], cost: Power, is_in_segment: Bool }

type Sketches = List<Sketch> where 2 <= it.size <= 3

fn Sketch.pilot(self) -> Pilot {
  Pilot {
    size: 1_000_000 * (2).pow(@size),
    values: spread_of((3.0).powi(@spreads[0]), 10),
    gas: spread_of((3.0).powi(@spreads[1]), 10),
    bill: 10 * (3).pow(@cost),
  }
}

// The last group, of fifty members.
data Small { answers: Size = 50, nonresponses: Int = 0, spread: F64, price: Int }

fn Small.pilot(self) -> Pilot {
  values = spread_of(@spread, @answers)
  bill = @price * (@answers + @nonresponses)
  Pilot { size: 50, values, gas: values, nonresponses: @nonresponses, bill }
}

// The goals are a fifth of what the margins would be if the small group had answered in full.
fn with_small(sketches: [Sketch], small: Small, measures: Size, has_segment: Bool) -> Survey {
  large = sketches.map(sketch => sketch.pilot())
  census = piloted_for(large + [Small { spread: 1.0, price: 1 }.pilot()], [kwh(1.0), gas(1.0)])
  goals = measure_names.first_items(measures).map(name => {
    Measure { name, goal: :absolute(census.estimate(name).margin / 5.0) }
  })

  var survey = piloted_for(large + [small.pilot()], goals)
  if has_segment {
    groups =
      List.filled_by(large.size, i => i).filter(i => sketches[i].is_in_segment) + [large.size]
    survey.add_segment(with_goal("part", groups.map(i => "g{i}"), goals[0].goal))
  }

  survey
}

test "neither the spread nor the cost of a group that has answered in full changes a wave" (
  sketches: Sketches,
  spread: Power,
  price: Power,
  has_two_measures: Bool,
  has_segment: Bool,
  budget: u8,
) {
  set_time_limit(120s)
  measures = if has_two_measures { 2 } else { 1 }
  steady = with_small(sketches, Small { spread: 0.0, price: 1 }, measures, has_segment)
  small = Small { spread: (1e20).powi(spread), price: (100).pow(price) }
  survey = with_small(sketches, small, measures, has_segment)
  for money in [Int(budget), plenty] { expect counts(survey, money) == counts(steady, money) }
  expect survey.outlook() == steady.outlook()
}

test "a wild group that's about to be asked in full leaves the others as if it had been" (
  sketches: Sketches,
  price: Power,
  has_segment: Bool,
) {
  set_time_limit(120s)
  small = Small { spread: 1e12, price: (3).pow(price) }
  after = counts(with_small(sketches, small, 1, has_segment), plenty)
  wave = counts(with_small(sketches, Small { ..small, answers: 10 }, 1, has_segment), plenty)
  expect wave.last() == 40

  // Goals that share the small group are overlaid, and then groups that tie may each give up two.
  rounding = if has_segment { 2 } else { 1 }
  for i in 0..sketches.size {
    expect (wave[i] - after[i]).abs() <= rounding + after[i] / 50
  }
}

test "a wild group that's used up with some nonresponse leaves the others their shares" (
  sketches: Sketches,
  price: Power,
) {
  set_time_limit(120s)
  small = Small { answers: 48, nonresponses: 2, spread: 1e5, price: (100).pow(price) }
  steady = Small { spread: 1.0, price: 1 }
  wave = counts(with_small(sketches, small, 1, false), 100)
  for i, count in counts(with_small(sketches, steady, 1, false), 100) {
    expect (wave[i] - count).abs() <= 1
  }
}
