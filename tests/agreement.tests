// Answers that differ by no more than a rounding error.
import ./helpers { counts, halves, plenty }
import ./pilots { Pilot, piloted }

const rounded: List<F64> = List.filled(9, 0.3) + [0.1 + 0.2]

test "a rounding error doesn't end a survey, though the summary shows it" {
  survey = piloted([Pilot { values: rounded }], 0.01)
  expect survey.estimate("kwh").margin == F64.infinity()
  expect survey.outlook() == :too_early(10.0) and counts(survey, plenty) == [10]
  expect survey.groups()[0].spreads[0] is some(spread) and 0.0 < spread < 1e-16
}

test "a group with only a rounding error borrows a spread, and is held back" {
  farms = Pilot { size: 1000, values: halves(20.0, 40.0, 5) }
  survey = piloted([Pilot { size: 99_000, values: rounded }, farms], 1.0)
  estimate = survey.estimate("kwh")
  expect estimate.mean.to_fixed(3) == "0.597" and estimate.margin.to_fixed(3) == "7.465"
  expect counts(survey, plenty) == [30, 0] and survey.next_wave(plenty).funding == :partial
}

test "a small spread that's more than a rounding error still counts" {
  large = piloted([Pilot { values: halves(1e12, 1e12 + 2.0, 5) }], 0.01)
  expect large.estimate("kwh").margin.to_fixed(3) == "0.754"
  slight = piloted([Pilot { values: List.filled(9, 0.3) + [0.3000001] }], 0.01)
  expect (1e8 * slight.estimate("kwh").margin).to_fixed(3) == "2.262"
}

test "a census with a rounding error is done" {
  survey = piloted([Pilot { size: 10, values: rounded }], 0.01)
  expect survey.estimate("kwh").margin == 0.0 and survey.outlook() == :done
}

test "answers agree up to a spread of 1e-14 of their mean, whatever its size or sign" {
  mean = each(1.0, -1.0, 3e-90, -7e90)
  for (spread, do_agree) in [(0.9e-14, true), (1.1e-14, false)] {
    values = [-1.0, 0.0, 1.0].map(side => mean + side * spread * mean)
    survey = piloted([Pilot { values }], 0.01)
    expect (survey.estimate("kwh").margin == F64.infinity()) == do_agree
  }
}

type Power = Int where -90 <= it <= 90
type Slip = Int where -9 <= it <= 9

// A group's answers are its value, each off by some parts in 1e16 or, if it varies, in 100.
data Sketch { value: i8, slips: List<Slip>, varies: Bool, unasked: u8 }

type Sketches = List<Sketch> where 1 <= it.size <= 4

fn Sketch.pilot(self, unit: F64, error: F64) -> Pilot {
  step = if @varies { 0.01 } else { error }
  value = F64(@value) * unit
  values = [value] + @slips.map(by => value * (1.0 + F64(by) * step))
  Pilot { size: values.size + 100 * Int(@unasked), values }
}

test "rounding errors change no margin, wave or outlook" (
  sketches: Sketches,
  power: Power,
  has_guess: Bool,
) {
  unit = (10.0).powi(power)
  guess = if has_guess { 5.0 * unit } else { 0.0 }
  exact = piloted(sketches.map(sketch => sketch.pilot(unit, error: 0.0)), unit, guess)
  survey = piloted(sketches.map(sketch => sketch.pilot(unit, error: 1e-16)), unit, guess)
  expect survey.estimate("kwh").margin == exact.estimate("kwh").margin
  expect survey.next_wave(plenty) == exact.next_wave(plenty)
  expect survey.outlook() == exact.outlook()
}
