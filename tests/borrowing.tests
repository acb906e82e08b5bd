// What a bar may take for granted about a group that hasn't shown a spread of its own.
import ../stats/student
import ./helpers { spread_of }
import ./pilots { Pilot, piloted }

type Power = Int where 0 <= it <= 6
type Pairs = Int where 1 <= it <= 5

// A group's size and spread are powers of ten. With no spread, its answers all agree.
data Sketch { size: Power, spread: Power?, pairs: Pairs }

type Sketches = List<Sketch> where 1 <= it.size <= 5

test "up to ten answers that agree are never surer than the steadiest that differ" (
  sketches: Sketches,
) {
  steadiest = sketches.filter_map(sketch => sketch.spread).min() else return
  var agreeing = List<Pilot>(), differing = List<Pilot>()
  for sketch in sketches {
    values = spread_of((10.0).powi(sketch.spread else steadiest), 2 * sketch.pairs)
    pilot = Pilot { size: 20 * (10).pow(sketch.size), values }
    differing.push(pilot)
    agreeing.push(
      if sketch.spread is none { Pilot { ..pilot, values: values.map(_ => 7.0) } } else { pilot }
    )
  }

  least = piloted(differing, 1.0).estimate("kwh").standard_error
  expect piloted(agreeing, 1.0).estimate("kwh").standard_error >= (1.0 - 1e-9) * least
}

type Few = Int where 1 <= it <= 3
type Tallies = List<(Few, Power)> where 1 <= it.size <= 40

test "a group's first answer never counts as evidence of a spread" (tallies: Tallies) {
  pilots = List.filled_by(tallies.size, i => {
    (answers, size) = tallies[i]
    Pilot { size: answers + Int(size), values: List.filled_by(answers, n => F64(n * (1 + i % 3))) }
  })

  degrees = F64(max(tallies.sum(((answers, _)) => answers - 1), 1))
  estimate = piloted(pilots, 1.0).estimate("kwh")
  least = student.multiplier(0.95, degrees) * estimate.standard_error
  expect estimate.margin >= (1.0 - 1e-9) * least
}
