// Groups that can take only so many requests in one wave.
import strata { SetupError, Survey }
import ./helpers { counts, halves, plenty, report, spread_of, with_goal }
import ./pilots { Pilot, piloted }
import ./utility { customers, north, shops, south }

test "a limit below 1 is refused, with the group's name" {
  expect customers(north_shops_limit: each(0, -1)) fails SetupError.bad_wave_limit("north shops")
  expect "{SetupError.bad_wave_limit("north shops")}"
    == "the wave_limit of north shops must be at least 1"
}

test "a report may be larger than the limit, and all of it counts" {
  survey = customers(3.0, north_shops_limit: 1)
  expect survey.groups()[1].answers == 20 and survey.groups() == customers().groups()
  expect counts(survey, plenty) == [63, 1, 0, 18]
}

test "what a limit cuts off is asked of no other group, and is still to be spent" {
  survey = customers(3.0, north_shops_limit: 40)
  wave = survey.next_wave(plenty)
  expect counts(survey, plenty) == [63, 40, 0, 18] and wave.cost == 121 and wave.funding == :partial
  estimate = survey.estimate("kwh")
  expect estimate.mean.to_fixed(3) == "82.000" and estimate.margin.to_fixed(3) == "6.183"
  expect survey.outlook() == :on_track(155.0)
}

test "a wave is complete until a limit cuts something off" {
  for survey in [customers(3.0), customers(3.0, north_shops_limit: 74)] {
    expect counts(survey, plenty) == [63, 74, 0, 18]
    expect survey.next_wave(plenty).funding == :complete
  }

  cut = customers(3.0, north_shops_limit: 73)
  expect counts(cut, plenty) == [63, 73, 0, 18] and cut.next_wave(plenty).funding == :partial
}

test "money that a limit frees goes to the other groups, as far as they need it" {
  expect counts(customers(3.0), 100) == [42, 50, 0, 8]

  some_freed = customers(3.0, north_shops_limit: 20)
  expect counts(some_freed, 100) is [homes, 20, 0, stores]
    and homes + stores == 80
    and homes <= 63
    and stores <= 18

  more_freed = customers(3.0, north_shops_limit: 10)
  expect counts(more_freed, 100) == [63, 10, 0, 18] and more_freed.next_wave(100).cost == 91
  expect [some_freed, more_freed].all(survey => survey.next_wave(100).funding == :partial)
}

test "a limit holds for a segment's goal, and starts afresh with each wave" {
  var free = customers(), survey = customers(south_shops_limit: 25)
  free.add_segment(with_goal("South", south, :relative(0.05)))
  survey.add_segment(with_goal("South", south, :relative(0.05)))
  expect counts(free, plenty) == [0, 0, 16, 57]
  expect counts(survey, plenty) == [0, 0, 16, 25] and survey.next_wave(plenty).funding == :partial
  expect survey.outlook() == :on_track(73.0) and survey.goals()[1].state == :on_track

  report(edit survey, "south homes", halves(30.0, 70.0, 8), cost: 16)
  report(edit survey, "south shops", halves(500.0, 900.0, 12) + [700.0], cost: 25)
  expect counts(survey, plenty)[3] == 25
}

test "the lower of a limit and a stand-in's holding back applies" {
  (limit, expected) = each((50, 50), (80, 60))
  var survey = customers(south_shops: [700.0; 20], south_shops_limit: limit)
  survey.add_segment(with_goal("Few", ["south shops"], :absolute(1.0)))
  expect counts(survey, plenty) == [0, 0, 0, expected]
  expect survey.next_wave(plenty).funding == :partial and survey.outlook() == :on_track(109.0)
}

test "what a limit frees of one minimum goes to the other bare minimums" {
  survey =
    piloted([Pilot { size: 1000, wave_limit: 3 }, Pilot { size: 1000, response_guess: 0.5 }], 0.01)
  expect counts(survey, 12) == [3, 9] and counts(survey, plenty) == [3, 10]
  expect survey.next_wave(plenty).funding == :short_of_minimums
}

const at_its_minimum = Pilot { size: 1000, values: spread_of(5.0, 10) }

test "a limit that's below a minimum holds up extra until a wave can reach that minimum" {
  var survey = piloted([Pilot { size: 1000, wave_limit: 4 }, at_its_minimum], 0.01)
  for _ in 0..2 {
    expect counts(survey, plenty) == [4, 0]
    expect survey.next_wave(plenty).funding == :short_of_minimums
    report(edit survey, "g0", spread_of(5.0, 4))
  }

  expect counts(survey, plenty) == [4, 990] and survey.next_wave(plenty).funding == :partial
}

// At its response rate, the five answers that the first group lacks take ten requests.
fn half_answered(wave_limit: Int?) -> Survey {
  shy = Pilot { size: 1000, values: spread_of(5.0, 4) + [100.0], nonresponses: 6, wave_limit }
  piloted([shy, at_its_minimum], 0.01)
}

test "a limit that cuts the padding for nonresponse holds up extra" {
  expect counts(half_answered(none), plenty) is [_, 853]
  expect counts(half_answered(10), plenty) == [10, 853]
  expect counts(half_answered(9), plenty) == [9, 0]
  expect half_answered(each(9, 10)).next_wave(plenty).funding == :partial
}

test "a limit holds while groups are doubled for lack of any spread" {
  steady = Pilot { size: 1000, values: List.filled(10, 5.0) }
  survey = piloted([Pilot { ..steady, wave_limit: 7 }, steady], 0.01)
  expect counts(survey, plenty) == [7, 10] and survey.next_wave(plenty).funding == :partial
  expect survey.outlook() == :too_early(20.0)
}
