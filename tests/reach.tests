// Goals whose bar is narrowest well before everyone has been asked.
import ./helpers { counts, halves, plenty, spread_of, with_goal }
import ./pilots { Pilot, gas, kwh, margin_after, piloted, piloted_for }

// The more homes answer, the more of the error rests on the plants' one degree of freedom.
const town: List<Pilot> = [
  Pilot { size: 995, values: halves(20.0, 40.0) },
  Pilot { size: 5, values: [400.0, 600.0], nonresponses: 3 },
]

test "a goal that some more answers would meet is on track, though asking everyone would miss it" {
  (goal, needed) = each((3.0, 29), (4.5, 3), (2.0, 94))
  survey = piloted(town, goal)
  estimate = survey.estimate("kwh")
  expect estimate.mean.to_fixed(2) == "32.35" and estimate.margin.to_fixed(3) == "4.785"
  expect counts(survey, plenty) == [needed, 0] and survey.next_wave(plenty).funding == :complete
  expect survey.outlook() == :on_track(F64(needed))
}

test "a segment's goal that some more answers would meet is on track, though asking everyone wouldn't" {
  var survey = piloted(town, 100.0)
  survey.add_segment(with_goal("Both", ["g0", "g1"], :absolute(3.0)))
  expect counts(survey, plenty) == [29, 0] and survey.goals()[1].state == :on_track
}

test "a goal that's really out of reach is chased to within a tenth of the best margin" {
  expect margin_after(town, [309, 0]).to_fixed(3) == "1.485"
  expect margin_after(town, [975, 0]).to_fixed(3) == "4.921"
  survey = piloted(town, 1.0)
  expect counts(survey, plenty) == [174, 0] and survey.outlook() == :out_of_reach(174.0)
}

test "the best margin allows for the minimums, which will be asked for anyway" {
  survey = piloted([Pilot { ..town[0], minimum: 900 }, town[1]], 3.0)
  expect counts(survey, plenty) == [880, 0] and survey.outlook() == :out_of_reach(880.0)
}

test "a segment's goal takes what it needs and no more, even if that widens the overall bar" {
  (goal, needed) = each((5.0, 29), (1.0, 270), (0.2, 887))
  var survey = piloted(town, 3.0), alone = piloted(town, 100.0)
  homes = with_goal("Homes", ["g0"], :absolute(goal))
  survey.add_segment(homes)
  alone.add_segment(homes)
  expect counts(survey, plenty) == [max(counts(alone, plenty)[0], 29), 0]
  expect counts(survey, plenty) == [needed, 0]
}

test "a second measure takes what it needs, beside a goal that asking everyone would miss" {
  pilots = [Pilot { ..town[0], gas: town[0].values }, Pilot { ..town[1], gas: [7.0, 8.0] }]
  survey = piloted_for(pilots, [kwh(3.0), gas(2.0)])
  expect counts(survey, plenty) is [70..=80, 0] and survey.outlook() is :on_track(_)
}

test "a goal is met though the cheapest mix would pass it by" {
  pilots = [
    Pilot { size: 42, values: spread_of(1.0, 2), minimum: 2 },
    Pilot { size: 42, values: spread_of(81.0, 2), minimum: 2 },
    Pilot { size: 5, values: spread_of(81.0, 4), nonresponses: 1, minimum: 2 },
  ]

  expect margin_after(pilots, counts(piloted(pilots, 3.1), plenty)) <= 3.1
}

type Few = Int where 0 <= it <= 4
type Percent = Int where 1 <= it <= 60

// A group after a few answers. Its spread and its price go by powers.
data Sketch { pairs: Few, nonresponses: Few, left: Few, spread: Few, price: Few }

type Sketches = List<Sketch> where 2 <= it.size <= 3

fn Sketch.pilot(self) -> Pilot {
  answers = 2 + 2 * (@pairs * @pairs / 3)
  asked = answers + @nonresponses
  Pilot {
    size: asked + [0, 0, 3, 14, 40][@left],
    values: spread_of((3.0).powi(@spread), answers),
    nonresponses: @nonresponses,
    bill: asked * (4).pow(@price),
    minimum: 2,
  }
}

// The narrowest margin of any wave that begins with these requests, found by trying them all.
fn best_margin(pilots: [Pilot], requests: [Int] = []) -> F64 {
  if requests.size == pilots.size { return margin_after(pilots, requests) }
  left = pilots[requests.size].left()
  margins = List.filled_by(left + 1, count => best_margin(pilots, requests + [Int(count)]))
  margins.min() else panic("asking nobody is one choice")
}

test "the best margin is found where one request jumps past it, and another group has to stop short" {
  sketches =
    each([(4, 0, 4, 3), (0, 3, 3, 0), (0, 1, 0, 2)], [(3, 0, 2, 3), (0, 0, 4, 4), (0, 3, 2, 3)])

  pilots = sketches.map(((pairs, nonresponses, left, spread)) => {
    Sketch {
      pairs: Few(pairs),
      nonresponses: Few(nonresponses),
      left: Few(left),
      spread: Few(spread),
      price: 0,
    }.pilot()
  })

  goal = 1.001 * best_margin(pilots)
  expect margin_after(pilots, counts(piloted(pilots, goal), plenty)) <= goal
}

test "a goal is out of reach only if no wave would meet it, and then waves come near the best" (
  drawn: Sketches,
  percent: Percent,
) {
  set_time_limit(120s)

  // A third group is kept small, or there would be too many waves to try.
  pilots = List.filled_by(drawn.size, i => {
    Sketch { ..drawn[i], left: if i == 2 { drawn[i].left % 3 } else { drawn[i].left } }.pilot()
  })

  best = best_margin(pilots)
  if best == 0.0 { return }

  // The search tries few mixes of whole requests, so it may miss the best by this much.
  found = 1.005 * best
  goal = found * (1.0 + F64(percent * percent - 1) / 1000.0)
  within = piloted(pilots, goal)
  expect within.outlook() is :done | :on_track(_)
  expect margin_after(pilots, counts(within, Int.max_value())) <= (1.0 + 1e-9) * goal

  beyond = piloted(pilots, best * (1.0 - F64(percent) / 100.0))
  wave = beyond.next_wave(Int.max_value())
  expect beyond.outlook() == :out_of_reach(F64(wave.cost))
  expect beyond.goals()[0].state == :out_of_reach
  expect margin_after(pilots, wave.requests.map(request => request.count)) <= 1.1 * found
}
