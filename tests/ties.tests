// Groups that tie for a wave's last requests.
import ./helpers { counts }
import ./pilots { Pilot, piloted }
import ./utility { halves }

const plenty = 1_000_000

// One request for each of the first groups, and none for the rest.
fn first(count: Size, groups: Size = 1000) -> List<Int> {
  List.filled(count, 1) + List.filled(groups - count, 0)
}

test "of a thousand like groups, only as many are asked as the goal needs" {
  pilot = Pilot { size: 1_000_000, values: halves(20.0, 40.0, 5) }
  survey = piloted(List.filled(1000, pilot), 0.205)
  expect counts(survey, plenty) == first(173) and survey.next_wave(plenty).funding == :complete
  expect survey.outlook() == :on_track(173.0)
}

test "so too with two answers each" {
  pilot = Pilot { size: 1_000_000, values: [20.0, 40.0], minimum: 2 }
  expect counts(piloted(List.filled(1000, pilot), 0.61), plenty) == first(102)
}

test "so too when they go by a guess" {
  pilot = Pilot { size: 1_000_000, values: List.filled(2, 1.0) + List.filled(8, 0.0) }
  expect counts(piloted(List.filled(1000, pilot), 0.0096, spread_guess: 0.5), plenty) == first(234)
}
