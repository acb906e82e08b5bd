// Whether a wave's money goes where it shrinks the error most, for groups that differ wildly.
import strata { Group, Measure, Survey }
import ./helpers { counts, report, spread_of }

type Power = Int where 0 <= it <= 4

// Each is a power of ten. Even the smallest size is far more than any wave asks for.
data Sketch { size: Power, spread: Power, cost: Power, pilot: Power }

type Sketches = List<Sketch> where 2 <= it.size <= 4

fn Sketch.members(self) -> Int { (10).pow(12 + @size) }

fn Sketch.deviation(self) -> F64 { (10.0).powi(@spread) }

fn Sketch.price(self) -> Int { (10).pow(@cost) }

fn Sketch.answers(self) -> Size { 10 << @pilot }

// A survey after a pilot in which everyone answered, and the mean was 0.
fn piloted(sketches: [Sketch], measure: Measure) -> Survey {
  groups = List.filled_by(sketches.size, i => Group { name: "g{i}", size: sketches[i].members() })
  var survey = Survey.new(groups, [measure])
  for i, sketch in sketches {
    values = spread_of(sketch.deviation(), sketch.answers()).map(value => value - 100.0)
    report(edit survey, "g{i}", values, cost: sketch.answers() * sketch.price())
  }

  survey
}

// The wave's cost, over the least that the variance it leads to could cost by Cochran's formula.
fn cost_ratio(survey: Survey, sketches: [Sketch]) -> F64 {
  wave = survey.next_wave(Int.max_value())
  var effort = 0.0, variance = 0.0
  for i, sketch in sketches {
    pull = F64(sketch.members()) * sketch.deviation()
    effort += pull * F64(sketch.price()).sqrt()
    variance += pull * pull / F64(sketch.answers() + wave.requests[i].count)
  }

  F64(wave.cost) / (effort * effort / variance)
}

// Caution about ten answers may add a third, and rounding to whole requests a tenth.
const worst_ratio = 1.5

test "a wave costs little more than the cheapest way to its error" (
  sketches: Sketches,
  narrowing: Power,
) {
  margin = piloted(sketches, Measure { name: "x", goal: :absolute(1.0) }).estimate("x").margin
  goal = margin / (2.0).powi(1 + narrowing)
  survey = piloted(sketches, Measure { name: "x", goal: :absolute(goal) })
  expect 0.0 < cost_ratio(survey, sketches) <= worst_ratio
}

test "so does a wave for a relative goal whose bar spans zero" (sketches: Sketches) {
  survey = piloted(sketches, Measure { name: "x", goal: :relative(0.05) })
  expect survey.outlook() is :too_early(_)
  expect 0.0 < cost_ratio(survey, sketches) <= worst_ratio
}

type Digit = Int where 0 <= it <= 9

// A group after ten answers, with two measures. Its size, spreads and cost are powers of three.
data Twofold { size: Digit, spreads: [Digit; 2], cost: Power }

// What a survey with just these of the two measures asks for. Each goal is a part of today's
// margin.
fn counts_for(sketches: [Twofold], narrowings: [Digit; 2], order: [Int]) -> List<Int> {
  pilot = twofold(sketches, [0, 1], [1.0, 1.0])
  goals = [0, 1].map(m => pilot.estimate("m{m}").margin / (1.05 * (1.5).powi(narrowings[m])))
  counts(twofold(sketches, order, goals), Int.max_value())
}

fn twofold(sketches: [Twofold], order: [Int], goals: [F64]) -> Survey {
  var survey = Survey.new(
    List.filled_by(sketches.size, i => Group {
      name: "g{i}",
      size: 20 * (3).pow(sketches[i].size),
    }),
    order.map(m => Measure { name: "m{m}", goal: :absolute(goals[m]) }),
  )

  for i, sketch in sketches {
    columns = order.map(m => spread_of((3.0).powi(sketch.spreads[m]), 10))
    answers = List.filled_by(10, turn => columns.map(column => column[turn]))
    survey.report("g{i}", answers, cost: 10 * (3).pow(sketch.cost))
  }

  survey
}

type Twofolds = List<Twofold> where 2 <= it.size <= 4

test "two measures cost no more together than giving each group the most that either would" (
  sketches: Twofolds,
  narrowings: [Digit; 2],
) {
  set_time_limit(120s)
  first = counts_for(sketches, narrowings, [0])
  second = counts_for(sketches, narrowings, [1])
  for order in [[0, 1], [1, 0]] {
    both = counts_for(sketches, narrowings, order)
    var together = 0, apart = 0
    for i, sketch in sketches {
      together += both[i] * (3).pow(sketch.cost)
      apart += max(first[i], second[i]) * (3).pow(sketch.cost)
    }

    expect together <= apart
  }
}
