// What's planned and asked for while a group's bar goes by a borrowed or guessed variance.
import strata { Measure, Survey }
import ./helpers { counts, halves, plenty, report, spread_of }
import ./pilots { Pilot, measure_names, piloted, piloted_for, report_each }

const guess = 50.0
const zeros = Pilot { values: List.filled(10, 0.0) }

test "the remaining cost expects a guess to fade" {
  expect piloted([Pilot { ..zeros, minimum: each(10, 100) }], 1.0, guess).outlook()
    == :on_track(301.0)
  later = piloted([Pilot { values: List.filled(311, 0.0) }], 1.0, guess)
  expect later.estimate("kwh").margin.to_fixed(4) == "0.9988"
}

test "ten zeros bring thirty requests, however large the budget" {
  survey = piloted([zeros], 1.0, guess)
  expect counts(survey, plenty) == [30] and survey.next_wave(plenty).funding == :partial
}

test "a group that's held back still gets its minimum" {
  survey = piloted([Pilot { ..zeros, minimum: 100 }], 1.0, guess)
  expect counts(survey, plenty) == [90] and survey.next_wave(plenty).funding == :partial
}

test "a group that goes by its own spread is asked for all that it needs" {
  survey = piloted([Pilot { values: halves(0.0, 100.0, 5) }], 1.0, guess)
  expect counts(survey, plenty) == [9635] and survey.next_wave(plenty).funding == :complete
}

test "a stand-in isn't expected to fade below the group's own variance" {
  // A spread of 20 takes (1.96 × 20)² = 1,537 answers, or 1,516 from a group of this size.
  survey = piloted([Pilot { values: spread_of(20.0, 10) }], 1.0, guess)
  expect survey.outlook() == :on_track(1506.0) and counts(survey, plenty) == [30]
}

test "what's held back raises no other group's need" {
  steady = Pilot { size: 1_000_000_000, values: List.filled(10, 5.0) }
  survey = piloted([steady, Pilot { ..steady, values: spread_of(20.0, 10) }], 0.196)

  // By itself g1 takes (1.96 × 10 / 0.196)² = 10,000. No number would make up for g0 having
  // just 40.
  expect counts(survey, plenty) is [30, more] and 10_000 < more < 11_000
}

test "those who didn't respond count toward the limit, however many they are" {
  var survey = piloted([Pilot { ..zeros, size: Int.max_value(), nonresponses: 90 }], 1.0, guess)
  expect counts(survey, plenty) == [300]
  report(edit survey, "g0", [], nonresponses: Int.max_value() / 2)
  expect counts(survey, plenty) == [plenty]
}

type Few = Int where 0 <= it <= 3

// A group after a pilot with two measures. A spread of 0 means that its answers all agree.
data Sketch { size: Few, pairs: Few, nonresponses: Few, minimum: Few, spreads: [Few; 2] }

type Sketches = List<Sketch> where 1 <= it.size <= 3

fn Sketch.answers(self) -> Size { 4 << @pairs }

fn Sketch.asked(self) -> Int { @answers() + 10 * @nonresponses }

// This many answers, which must be even, with the group's spreads.
fn Sketch.reply(self, count: Size) -> Pilot {
  Pilot { values: spread_of(F64(@spreads[0]), count), gas: spread_of(F64(@spreads[1]), count) }
}

fn Sketch.pilot(self) -> Pilot {
  Pilot {
    ..@reply(@answers()),
    size: 100 * (10).pow(@size),
    nonresponses: 10 * @nonresponses,
    minimum: (6).pow(@minimum),
  }
}

// No guess is close enough to a spread for rounding to decide between them.
fn measures_of(widths: [Few; 2], guesses: [Few; 2]) -> List<Measure> {
  [0, 1].map(m => Measure {
    name: measure_names[m],
    goal: :absolute(0.04 * (5.0).powi(widths[m])),
    spread_guess: 1.3 * F64(guesses[m]),
  })
}

test "a wave holds back just the groups with a stand-in for a goal that isn't met" (
  sketches: Sketches,
  widths: [Few; 2],
  guesses: [Few; 2],
) {
  measures = measures_of(widths, guesses)
  survey = piloted_for(sketches.map(sketch => sketch.pilot()), measures)
  wave = survey.next_wave(Int.max_value())
  var is_any_at_limit = false
  for i, sketch in sketches {
    has_stand_in = [0, 1].any(m => {
      estimate = survey.estimate(measures[m].name)
      floor = measures[m].spread_guess.powi(2) * min(1.0, 10.0 / F64(sketch.answers()))
      own = F64(sketch.spreads[m]).powi(2)
      estimate.goal_margin < estimate.margin < F64.infinity() and (own == 0.0 or own < floor)
    })

    summary = survey.groups()[i]
    lacking = max((6).pow(sketch.minimum) - summary.answers, 0)
    padded = min((F64(lacking) / summary.response_rate).ceil(), F64(summary.left))
    limit = max(3.0 * F64(sketch.asked()), padded)
    count = F64(wave.requests[i].count)
    expect count >= padded
    if has_stand_in {
      expect count <= limit
      if count == limit { is_any_at_limit = true }
    }
  }

  // Every request costs 1, so what's held back is the rest of the remaining cost.
  held_back = remaining_cost(survey) - F64(wave.cost)
  expect held_back >= 0.0 and wave.funding == if held_back == 0.0 { :complete } else { :partial }
  expect held_back == 0.0 or is_any_at_limit
}

fn remaining_cost(survey: Survey) -> F64 {
  match survey.outlook() {
    :done => 0.0
    :on_track(cost) | :too_early(cost) | :out_of_reach(cost) => cost
    :no_estimate(_) => panic("every group has answered")
  }
}

test "if the answers go on as they began, the remaining cost is about what's then paid" (
  drawn: Sketches,
  widths: [Few; 2],
  guesses: [Few; 2],
) {
  set_time_limit(120s)
  sketches = drawn.map(sketch => Sketch { ..sketch, nonresponses: 0 })
  measures = measures_of(widths, guesses)
  var survey = piloted_for(sketches.map(sketch => sketch.pilot()), measures)
  :on_track(expected) = survey.outlook() else return

  // Small waves stop soon after the goals are met, whatever was expected.
  var paid = 0
  while survey.outlook() is not :done {
    asked = counts(survey, 10 + paid / 4).map(count => count.round_up(2))
    report_each(edit survey, List.filled_by(asked.size, i => sketches[i].reply(asked[i])), measures)
    paid += asked.sum()
  }

  // Rounding up to pairs of answers can cost a few more.
  expect F64(paid) / 1.5 - 10.0 <= expected <= 1.5 * F64(paid) + 10.0
}
