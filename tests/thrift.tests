// Whether a wave's money goes where it shrinks the error most, for groups that differ wildly.
import strata { Group, Measure, Survey }
import ./helpers { report, spread_of }

type Power = Int where 0 <= it <= 4

// Each is a power of ten. Even the smallest size is far more than any wave asks for.
data Sketch { size: Power, spread: Power, cost: Power, pilot: Power }

type Sketches = List<Sketch> where 2 <= it.size <= 4

fn Sketch.members(self) -> Int { (10).pow(12 + @size) }

fn Sketch.deviation(self) -> F64 { (10.0).powi(@spread) }

fn Sketch.price(self) -> Int { (10).pow(@cost) }

fn Sketch.answers(self) -> Size { 10 << @pilot }

// A survey after a pilot in which everyone answered, and the mean was 0.
fn piloted(sketches: [Sketch], measure: Measure) -> Survey {
  groups = List.filled_by(sketches.size, i => Group { name: "g{i}", size: sketches[i].members() })
  var survey = Survey.new(groups, [measure])
  for i, sketch in sketches {
    values = spread_of(sketch.deviation(), sketch.answers()).map(value => value - 100.0)
    report(edit survey, "g{i}", values, cost: sketch.answers() * sketch.price())
  }

  survey
}

// The wave's cost, over the least that the variance it leads to could cost by Cochran's formula.
fn cost_ratio(survey: Survey, sketches: [Sketch]) -> F64 {
  wave = survey.next_wave(Int.max_value())
  var effort = 0.0, variance = 0.0
  for i, sketch in sketches {
    pull = F64(sketch.members()) * sketch.deviation()
    effort += pull * F64(sketch.price()).sqrt()
    variance += pull * pull / F64(sketch.answers() + wave.requests[i].count)
  }

  F64(wave.cost) / (effort * effort / variance)
}

// Caution about ten answers may add a third, and rounding to whole requests a tenth.
const worst_ratio = 1.5

test "a wave costs little more than the cheapest way to its error" (
  sketches: Sketches,
  narrowing: Power,
) {
  margin = piloted(sketches, Measure { name: "x", goal: :absolute(1.0) }).estimate("x").margin
  goal = margin / (2.0).powi(1 + narrowing)
  survey = piloted(sketches, Measure { name: "x", goal: :absolute(goal) })
  expect 0.0 < cost_ratio(survey, sketches) <= worst_ratio
}
