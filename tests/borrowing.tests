// What a bar may take for granted about a group that hasn't shown a spread of its own.
import strata { Group, Measure, Survey }
import ../stats/student
import ./helpers { report, spread_of }

type Power = Int where 0 <= it <= 6
type Pairs = Int where 1 <= it <= 5

// A group's size and spread are powers of ten. With no spread, its answers all agree.
data Sketch { size: Power, spread: Power?, pairs: Pairs }

type Sketches = List<Sketch> where 1 <= it.size <= 5

fn survey_of(sizes: [Int]) -> Survey {
  groups = List.filled_by(sizes.size, i => Group { name: "g{i}", size: sizes[i] })
  Survey.new(groups, [Measure { name: "score", goal: :absolute(1.0) }])
}

test "up to ten answers that agree are never surer than the steadiest that differ" (
  sketches: Sketches,
) {
  steadiest = sketches.filter_map(sketch => sketch.spread).min() else return
  sizes = sketches.map(sketch => 20 * (10).pow(sketch.size))
  var agreeing = survey_of(sizes), differing = survey_of(sizes)
  for i, sketch in sketches {
    values = spread_of((10.0).powi(sketch.spread else steadiest), 2 * sketch.pairs)
    report(edit differing, "g{i}", values)
    report(edit agreeing, "g{i}", if sketch.spread is none { values.map(_ => 7.0) } else { values })
  }

  least = differing.estimate("score").standard_error
  expect agreeing.estimate("score").standard_error >= (1.0 - 1e-9) * least
}

type Few = Int where 1 <= it <= 3
type Tallies = List<(Few, Power)> where 1 <= it.size <= 40

test "a group's first answer never counts as evidence of a spread" (tallies: Tallies) {
  var survey = survey_of(tallies.map(((answers, size)) => answers + Int(size)))
  for i, (answers, _) in tallies {
    report(edit survey, "g{i}", List.filled_by(answers, turn => F64(turn * (1 + i % 3))))
  }

  degrees = F64(max(tallies.sum(((answers, _)) => answers - 1), 1))
  estimate = survey.estimate("score")
  least = student.multiplier(0.95, degrees) * estimate.standard_error
  expect estimate.margin >= (1.0 - 1e-9) * least
}
