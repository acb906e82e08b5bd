import strata { Goal, Group, Measure, Survey }
import ./helpers { counts, plenty, report, spread_of }
import ./pilots { Pilot, gas, kwh, piloted_for }

// A size that no wave comes near using up.
const vast = 1_000_000_000_000

fn pair(goal: Goal, size_a: Int = vast, size_b: Int = vast) -> Survey {
  groups = [Group { name: "a", size: size_a }, Group { name: "b", size: size_b }]
  Survey.new(groups, [Measure { name: "score", goal }])
}

fn is_about(found: [Int], expected: [Int]) -> Bool {
  [0, 1].all(i => (found[i] - expected[i]).abs() * 100 <= expected[i])
}

// With equal weights and spreads of 10 and 30, this margin takes 20² / 0.1² = 40,000 answers.
const margin = 0.196

test "a group with three times the spread ends up with three times the answers" {
  var survey = pair(each(Goal.absolute(margin), Goal.relative(margin / 100.0)))
  report(edit survey, "a", spread_of(10.0, 1000), cost: 1000)
  report(edit survey, "b", spread_of(30.0, 1000), cost: 1000)
  expect is_about(counts(survey, plenty), [9000, 29_000])
  expect survey.next_wave(plenty).funding == :complete

  // A smaller budget is spent in full on the way there, starting with the group that's behind.
  expect is_about(counts(survey, 6000), [1000, 5000])
  expect counts(survey, 500) == [0, 500]
  expect survey.next_wave(6000).cost == 6000 and survey.next_wave(6000).funding == :partial
}

test "a group that's three times the size ends up with three times the answers" {
  var survey = pair(:absolute(margin), size_b: 3 * vast)
  for group in ["a", "b"] {
    report(edit survey, group, spread_of(20.0, 1000), cost: 1000)
  }

  expect is_about(counts(survey, plenty), [9000, 29_000])
}

test "a group that costs four times as much ends up with half the answers" {
  var survey = pair(:absolute(margin))
  report(edit survey, "a", spread_of(20.0, 1000), cost: 1000)
  report(edit survey, "b", spread_of(20.0, 1000), cost: 4000)
  expect is_about(counts(survey, plenty), [29_000, 14_000])
}

test "a quarter's response makes an answer cost four times as much, and take four requests" {
  var survey = pair(:absolute(margin))
  report(edit survey, "a", spread_of(20.0, 1000), cost: 1000)
  report(edit survey, "b", spread_of(20.0, 1000), nonresponses: 3000, cost: 4000)
  expect is_about(counts(survey, plenty), [29_000, 56_000])
}

test "a small, wild group is asked in full, and no further" {
  var survey = pair(:absolute(1.0), size_a: 100, size_b: 10_000)
  report(edit survey, "a", spread_of(100_000.0, 20), cost: 20)
  report(edit survey, "b", spread_of(10.0, 20), cost: 20)
  expect counts(survey, plenty)[0] == 80
  expect 300 < counts(survey, plenty)[1] < 400
}

test "each measure draws requests to the group where it varies" {
  pilots = [(30.0, 3.0), (3.0, 30.0), (3.0, 3.0)].map(((first, second)) => {
    Pilot { size: vast, values: spread_of(first, 1000), gas: spread_of(second, 1000) }
  })

  survey = piloted_for(pilots, [kwh(0.2), gas(0.2)])
  wave = counts(survey, plenty)
  expect is_about(wave, [wave[1], wave[0]])
  expect 0 < wave[2] < wave[0] / 10
}

test "a group whose answers all agree still gets extra, but less as more of them do" {
  var survey = pair(:absolute(margin))
  report(edit survey, "a", [5.0; 10], cost: 10)
  report(edit survey, "b", spread_of(20.0, 10), cost: 10)
  expect counts(survey, 60) == [30, 30]
  expect counts(survey, 1000) == [30, 970]

  // It now borrows a tenth of b's variance, so it ends up with about √0.1 of b's answers.
  report(edit survey, "a", [5.0; 90], cost: 90)
  expect 165 < counts(survey, 1000)[0] < 180
}

test "with nothing to steer by, each wave about doubles the sample" {
  var flat = pair(:absolute(margin), size_b: 25), centered = pair(:relative(0.1))
  report(edit flat, "a", [0.0; 10])
  report(edit flat, "b", [0.0; 20])
  expect counts(flat, plenty) == [10, 5]

  for group in ["a", "b"] {
    for _ in 0..6 { report(edit centered, group, [-1.0, 1.0]) }
  }

  // The t multiplier shrinks too, so halving the squared margin takes a little less than doubling.
  expect counts(centered, plenty) == [11, 11]
}

test "once the goals are met, only minimums are asked for" {
  var survey = pair(:absolute(50.0))
  report(edit survey, "a", spread_of(20.0, 10))
  report(edit survey, "b", spread_of(20.0, 6))
  expect counts(survey, plenty) == [0, 4]
  report(edit survey, "b", spread_of(20.0, 4))
  expect survey.next_wave(plenty).is_empty()
}

test "doubling waits for every minimum, counts nonresponses, and favors the larger group" {
  var survey = pair(:absolute(margin), size_b: 3 * vast)
  report(edit survey, "a", [0.0; 10], nonresponses: 30)
  report(edit survey, "b", [0.0; 8])
  expect counts(survey, plenty) == [0, 2]

  report(edit survey, "b", [0.0; 2])
  expect counts(survey, plenty) == [40, 10]
  expect counts(survey, 10) == [0, 10]
}

test "a relative goal steers the same for a mean below zero" {
  var survey = pair(:relative(margin / 100.0))
  report(edit survey, "a", spread_of(10.0, 1000).map(value => -value), cost: 1000)
  report(edit survey, "b", spread_of(30.0, 1000).map(value => -value), cost: 1000)
  expect is_about(counts(survey, plenty), [9000, 29_000])
}

test "the answers that a large minimum will bring count toward the goal" {
  generous = Group { name: "a", size: vast, minimum: 40_000 }
  var groups = [generous, Group { name: "b", size: vast }]
  if each(false, true) { groups.reverse() }
  var survey = Survey.new(groups, [Measure { name: "score", goal: :absolute(margin) }])
  for group in ["a", "b"] {
    report(edit survey, group, spread_of(20.0, 1000), cost: 1000)
  }

  // The variance may be 0.01. With 100 / 40,000 from a, that leaves 100 / 13,333 for b.
  wave = survey.next_wave(plenty).requests.sorted_by(request => request.group[..])
  expect is_about(wave.map(request => request.count), [39_000, 12_333])
}

test "a group whose few answers look steady is steered as if one more were typical" {
  var survey = pair(:absolute(margin))
  report(edit survey, "a", spread_of(0.001, 10), cost: 10)
  report(edit survey, "b", spread_of(20.0, 10), cost: 10)

  // The average spread is 10, so a's variance counts as 100 / 10. It gets √(10 / 400) of b's
  // answers.
  expect is_about(counts(survey, 1000), [129, 871])
}

test "a group that has cost nothing is steered by its cost guess" {
  var survey = pair(:absolute(margin))
  report(edit survey, "a", spread_of(20.0, 400), cost: 0)
  report(edit survey, "b", spread_of(20.0, 400), cost: 400)

  // Its guess of 1 is what b's requests cost, so each ends up with 20,000.
  expect is_about(counts(survey, plenty), [19_600, 19_600])
}

test "a small, wild group doesn't send the wave to a large, steady one" {
  var survey = pair(:absolute(0.1), size_a: 999 * vast)
  report(edit survey, "a", spread_of(1.0, 10), cost: 10)
  report(edit survey, "b", spread_of(10_000.0, 10), cost: 10)

  // Weight times spread is 1 for a and 10 for b, so the best mix gives b ten answers in eleven.
  expect counts(survey, 1000)[1] > 700
}

test "a measure that needs a few more from a small group doesn't inflate another's sample" {
  homes = Pilot { size: 1_000_000, values: spread_of(50.0, 200), gas: spread_of(1.5, 200) }
  mills = Pilot { size: 500, values: spread_of(10.0, 10), gas: spread_of(800.0, 10) }
  survey = piloted_for([homes, mills], [kwh(3.0), gas(0.27)])

  // By itself kwh takes (1.96 × 50 / 3)² = 1,067 homes, and with those gas takes a few more mills.
  wave = counts(survey, plenty)
  expect 860 < wave[0] < 880 and 0 < wave[1] < 20
}

test "while a relative goal's bar spans zero, waves still go where the spread is" {
  var survey = pair(:relative(0.1))
  report(edit survey, "a", spread_of(0.1, 10_000).map(value => value - 99.0), cost: 10_000)
  report(edit survey, "b", spread_of(300.0, 100).map(value => value - 99.0), cost: 100)
  expect survey.outlook() is :too_early(_)
  wave = counts(survey, plenty)
  expect wave[0] == 0 and 90 < wave[1] <= 100
}

test "a step toward a relative goal goes no further than the goal" {
  var survey = pair(:relative(1.5))
  for group in ["a", "b"] {
    report(edit survey, group, spread_of(40.0, 1000).map(value => value - 99.0), cost: 1000)
  }

  // The margin is 1.75 around a mean of 1. To bring it to 1.5 takes (1.96 × 40 / 1.5)² = 2,732.
  expect is_about(counts(survey, plenty), [366, 366])
}
