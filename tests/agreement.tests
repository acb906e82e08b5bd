// Answers that differ by no more than a rounding error.
import strata { Group, Measure, Survey }
import ./helpers { counts, halves, plenty, report }

const rounded: List<F64> = List.filled(9, 0.3) + [0.1 + 0.2]

fn answered(values: [F64], size: Int = 100_000) -> Survey {
  measure = Measure { name: "score", goal: :absolute(0.01) }
  var survey = Survey.new([Group { name: "town", size }], [measure])
  report(edit survey, "town", values, cost: values.size)
  survey
}

test "a rounding error doesn't end a survey, though the summary shows it" {
  survey = answered(rounded)
  expect survey.estimate("score").margin == F64.infinity()
  expect survey.outlook() == :too_early(10.0) and counts(survey, plenty) == [10]
  expect survey.groups()[0].spreads[0] is some(spread) and 0.0 < spread < 1e-16
}

test "a group with only a rounding error borrows a spread, and is held back" {
  groups = [Group { name: "town", size: 99_000 }, Group { name: "farms", size: 1000 }]
  var survey = Survey.new(groups, [Measure { name: "score", goal: :absolute(1.0) }])
  report(edit survey, "town", rounded, cost: 10)
  report(edit survey, "farms", halves(20.0, 40.0, 5), cost: 10)
  estimate = survey.estimate("score")
  expect estimate.mean.to_fixed(3) == "0.597" and estimate.margin.to_fixed(3) == "7.465"
  expect counts(survey, plenty) == [30, 0] and survey.next_wave(plenty).funding == :partial
}

test "a small spread that's more than a rounding error still counts" {
  expect answered(halves(1e12, 1e12 + 2.0, 5)).estimate("score").margin.to_fixed(3) == "0.754"
  slight = answered(List.filled(9, 0.3) + [0.3000001])
  expect (1e8 * slight.estimate("score").margin).to_fixed(3) == "2.262"
}

test "a census with a rounding error is done" {
  survey = answered(rounded, size: 10)
  expect survey.estimate("score").margin == 0.0 and survey.outlook() == :done
}

test "answers agree up to a spread of 1e-14 of their mean, whatever its size or sign" {
  mean = each(1.0, -1.0, 3e-90, -7e90)
  for (spread, do_agree) in [(0.9e-14, true), (1.1e-14, false)] {
    survey = answered([-1.0, 0.0, 1.0].map(side => mean + side * spread * mean))
    expect (survey.estimate("score").margin == F64.infinity()) == do_agree
  }
}

type Power = Int where -90 <= it <= 90
type Slip = Int where -9 <= it <= 9

// A group's answers are its value, each off by some parts in 1e16 or, if it varies, in 100.
data Sketch { value: i8, slips: List<Slip>, varies: Bool, unasked: u8 }

type Sketches = List<Sketch> where 1 <= it.size <= 4

fn sketched(sketches: [Sketch], unit: F64, spread_guess: F64, error: F64) -> Survey {
  groups = List.filled_by(sketches.size, i => {
    Group { name: "g{i}", size: 1 + sketches[i].slips.size + 100 * Int(sketches[i].unasked) }
  })

  var survey = Survey.new(groups, [Measure { name: "score", goal: :absolute(unit), spread_guess }])
  for i, sketch in sketches {
    step = if sketch.varies { 0.01 } else { error }
    value = F64(sketch.value) * unit
    report(edit survey, "g{i}", [value] + sketch.slips.map(by => value * (1.0 + F64(by) * step)))
  }

  survey
}

test "rounding errors change no margin, wave or outlook" (
  sketches: Sketches,
  power: Power,
  has_guess: Bool,
) {
  unit = (10.0).powi(power)
  guess = if has_guess { 5.0 * unit } else { 0.0 }
  exact = sketched(sketches, unit, guess, error: 0.0)
  survey = sketched(sketches, unit, guess, error: 1e-16)
  expect survey.estimate("score").margin == exact.estimate("score").margin
  expect survey.next_wave(plenty) == exact.next_wave(plenty)
  expect survey.outlook() == exact.outlook()
}
