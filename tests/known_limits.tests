// What the package does where it's known to fall short. README.md lists these limits, so a change
// that mends one should change it there too.
import strata { Request, Survey }
import ./helpers { counts, halves, plenty, report, states, with_goal }
import ./pilots { Pilot, piloted }

fn bar(survey: Survey, places: Size) -> Text {
  estimate = survey.estimate("kwh")
  "{estimate.mean.to_fixed(places)} ± {estimate.margin.to_fixed(3)}"
}

test "a complete wave for a segment's goal can widen the overall bar past its own" {
  dear = Pilot { size: 1000, values: [90.0, 110.0], bill: 1000, minimum: 2 }
  var survey = piloted([dear, Pilot { size: 1000, values: halves(40.0, 160.0, 5) }], 30.0)
  survey.add_segment(with_goal("B", ["g1"], :absolute(10.0)))
  expect bar(survey, 0) == "100 ± 25.195"
  expect counts(survey, plenty) == [0, 126] and survey.next_wave(plenty).funding == :complete
  expect survey.outlook() == :on_track(126.0)

  report(edit survey, "g1", halves(40.0, 160.0, 63), cost: 126)
  expect bar(survey, 0) == "100 ± 32.901" and states(survey) == [:on_track, :met]
  expect counts(survey, plenty) == [1, 86] and survey.outlook() == :on_track(586.0)
}

test "a group with one answer borrows its spread, however unlike the others it is" {
  plants = Pilot { size: 5, values: [5000.0], nonresponses: 4 }
  survey = piloted([Pilot { size: 995, values: halves(20.0, 40.0, 30) }, plants], 3.0)
  expect bar(survey, 2) == "54.85 ± 2.514" and survey.outlook() == :done
}

test "with one answer a group and a guess that's right, the remaining cost is far too low" {
  var survey = piloted(List.filled(20, Pilot { values: [30.0] }), 0.1, spread_guess: 10.0)
  expect survey.outlook() == :on_track(2752.0)
  for i in 0..20 { report(edit survey, "g{i}", halves(20.0, 40.0, 5), cost: 10) }
  expect survey.outlook() == :on_track(37_474.0)
}

fn with_plants(values: [F64]) -> Survey {
  homes = Pilot { size: 90_000, values: List.filled(10, 0.0) }
  shops = Pilot { size: 9950, values: halves(250.0, 550.0, 5) }
  piloted([homes, shops, Pilot { size: 50, values: copy values, bill: 5000, minimum: 50 }], 1.0)
}

test "a group that has answered in full still lends its spread" {
  wild = with_plants(halves(100_000.0, 300_000.0, 25))
  expect bar(wild, 1) == "139.8 ± 4599.594"
  expect counts(wild, plenty) == [30, 1952, 0] and wild.outlook() == :on_track(40_498.0)

  steady = with_plants(halves(199_900.0, 200_100.0, 25))
  expect bar(steady, 1) == "139.8 ± 101.890"
  expect counts(steady, plenty) == [30, 1310, 0] and steady.outlook() == :on_track(2729.0)
}

test "a group that never answers is asked for about eleven times as many each wave" {
  var survey = piloted([Pilot { values: halves(20.0, 40.0, 5) }, Pilot {}], 1.0)
  for asked in [10, 110, 1210, 13_310, 85_360] {
    expect counts(survey, plenty) == [0, asked]
    report(edit survey, "g1", [], nonresponses: asked, cost: asked)
  }
}

test "a setup fee counts in a group's price, and can stop every wave" {
  fee = Pilot { size: 1000, bill: 1000 }
  var survey = piloted([Pilot { size: 1000, values: halves(20.0, 40.0, 5) }, fee], 1.0)
  report(edit survey, "g1", [30.0], cost: 5)
  wave = survey.next_wave(500)
  expect wave.requests.map(request => request.price) == [1, 1005]
  expect wave.is_empty() and wave.funding == :short_of_minimums
  expect survey.outlook() == :on_track(34_155.0)
}

test "a late bill lowers a group's price" {
  var survey = piloted([Pilot { values: [20.0, 40.0], bill: 100, cost_guess: 50 }], 0.5)
  report(edit survey, "g0", halves(20.0, 40.0, 49), cost: 0)
  expect survey.next_wave(1000).requests == [Request { group: "g0", count: 1000, price: 1 }]
}
