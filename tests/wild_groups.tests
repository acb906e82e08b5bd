// A small, wild group that's asked in full shouldn't skew the requests to the others.
import ./helpers { counts }
import ./pilots { Pilot, margin_after, piloted }
import ./utility { halves }

const plenty = 1_000_000

fn with_plants(third: Pilot) -> List<Pilot> {
  [
    Pilot { size: 90_000, values: halves(25.0, 35.0, 5) },
    Pilot { size: 9950, values: halves(250.0, 550.0, 5) },
    third,
  ]
}

const plants = Pilot { size: 50, values: halves(100_000.0, 300_000.0, 25), bill: 5000, minimum: 50 }

test "fifty plants that have all answered don't raise what the others cost" {
  pilots = with_plants(plants)
  survey = piloted(pilots, 1.0)
  estimate = survey.estimate("kwh")
  expect estimate.mean.to_fixed(1) == "166.8" and estimate.margin.to_fixed(3) == "11.481"

  wave = counts(survey, plenty)
  expect wave.sum() <= 1600 and survey.next_wave(plenty).funding == :complete
  expect margin_after(pilots, wave) <= 1.0
  expect margin_after(pilots, counts(survey, 400)) <= 2.05

  steady = Pilot { ..plants, values: halves(199_000.0, 201_000.0, 25) }
  for other in [steady, Pilot { ..plants, bill: 50 }] {
    expect counts(piloted(with_plants(other), 1.0), plenty) == wave
  }
}

test "nor do they if two didn't respond" {
  pilots =
    with_plants(Pilot { ..plants, values: halves(100_000.0, 300_000.0, 24), nonresponses: 2 })
  survey = piloted(pilots, 4.0)
  wave = counts(survey, plenty)
  expect wave.sum() <= 256 and survey.next_wave(plenty).funding == :complete
  expect margin_after(pilots, wave) <= 4.0
}

test "nor if the wave asks all that are left" {
  pilots = with_plants(Pilot { size: 50, values: halves(100_000.0, 300_000.0, 5), bill: 1000 })
  wave = counts(piloted(pilots, 1.0), plenty)
  expect wave is [homes, shops, 40] and homes + shops <= 1930
  expect margin_after(pilots, wave) <= 1.0
}
