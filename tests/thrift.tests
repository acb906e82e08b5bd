// Whether a wave's money goes where it shrinks the error most, for groups that differ wildly.
import strata { Measure, Survey }
import ./helpers { counts, spread_of }
import ./pilots { Pilot, gas, kwh, measure_names, piloted, piloted_for }

type Power = Int where 0 <= it <= 4

// The first three are powers of ten. Even the smallest size is far more than any wave asks for.
data Sketch { size: Power, spread: Power, cost: Power, doublings: Power }

type Sketches = List<Sketch> where 2 <= it.size <= 4

fn Sketch.members(self) -> Int { (10).pow(12 + @size) }

fn Sketch.deviation(self) -> F64 { (10.0).powi(@spread) }

fn Sketch.price(self) -> Int { (10).pow(@cost) }

fn Sketch.answers(self) -> Size { 10 << @doublings }

// Everyone answered, and the mean was 0.
fn Sketch.pilot(self) -> Pilot {
  values = spread_of(@deviation(), @answers()).map(value => value - 100.0)
  Pilot { size: @members(), values, bill: @answers() * @price() }
}

// The wave's cost, over the least that the variance it leads to could cost by Cochran's formula.
fn cost_ratio(survey: Survey, sketches: [Sketch]) -> F64 {
  wave = survey.next_wave(Int.max_value())
  var effort = 0.0, variance = 0.0
  for i, sketch in sketches {
    pull = F64(sketch.members()) * sketch.deviation()
    effort += pull * F64(sketch.price()).sqrt()
    variance += pull * pull / F64(sketch.answers() + wave.requests[i].count)
  }

  F64(wave.cost) / (effort * effort / variance)
}

// Caution about ten answers may add a third, and rounding to whole requests a tenth.
const worst_ratio = 1.5

test "a wave costs little more than the cheapest way to its error" (
  sketches: Sketches,
  narrowing: Power,
) {
  pilots = sketches.map(sketch => sketch.pilot())
  margin = piloted(pilots, 1.0).estimate("kwh").margin
  survey = piloted(pilots, margin / (2.0).powi(1 + narrowing))
  expect 0.0 < cost_ratio(survey, sketches) <= worst_ratio
}

test "a wave for a relative goal whose bar spans zero costs little more than the cheapest way" (
  sketches: Sketches,
) {
  measure = Measure { name: "kwh", goal: :relative(0.05) }
  survey = piloted_for(sketches.map(sketch => sketch.pilot()), [measure])
  expect survey.outlook() is :too_early(_)
  expect 0.0 < cost_ratio(survey, sketches) <= worst_ratio
}

type Digit = Int where 0 <= it <= 9

// A group after ten answers, with two measures. Its size, spreads and cost are powers of three.
data Twofold { size: Digit, spreads: [Digit; 2], cost: Power }

fn Twofold.pilot(self) -> Pilot {
  Pilot {
    size: 20 * (3).pow(@size),
    values: spread_of((3.0).powi(@spreads[0]), 10),
    gas: spread_of((3.0).powi(@spreads[1]), 10),
    bill: 10 * (3).pow(@cost),
  }
}

// What a survey with just these of the two measures asks for. Each goal is a part of today's
// margin.
fn counts_for(sketches: [Twofold], narrowings: [Digit; 2], order: [Int]) -> List<Int> {
  pilots = sketches.map(sketch => sketch.pilot())
  today = piloted_for(pilots, [kwh(1.0), gas(1.0)])
  measures = order.map(m => {
    name = measure_names[m]
    Measure {
      name,
      goal: :absolute(today.estimate(name).margin / (1.05 * (1.5).powi(narrowings[m]))),
    }
  })

  counts(piloted_for(pilots, measures), Int.max_value())
}

type Twofolds = List<Twofold> where 2 <= it.size <= 4

test "two measures cost no more together than giving each group the most that either would" (
  sketches: Twofolds,
  narrowings: [Digit; 2],
) {
  set_time_limit(120s)
  first = counts_for(sketches, narrowings, [0])
  second = counts_for(sketches, narrowings, [1])
  for order in [[0, 1], [1, 0]] {
    both = counts_for(sketches, narrowings, order)
    var together = 0, apart = 0
    for i, sketch in sketches {
      together += both[i] * (3).pow(sketch.cost)
      apart += max(first[i], second[i]) * (3).pow(sketch.cost)
    }

    expect together <= apart
  }
}
