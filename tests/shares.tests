// How a short budget is shared among goals.
import strata { Survey }
import ./helpers { counts, halves, plenty, spread_of, with_goal }
import ./pilots { Pilot, margin_after, piloted }

fn homes(size: Int) -> Pilot { Pilot { size, values: halves(20.0, 40.0, 5) } }

const mills = Pilot { size: 200, values: halves(2000.0, 8000.0, 5) }

// The first two groups have one goal, and the third has another.
fn two_goals(first: Pilot, second: Pilot) -> Survey {
  var survey = piloted([first, second, homes(10_000)], 100.0)
  survey.add_segment(with_goal("East", ["g0", "g1"], :absolute(1.0)))
  survey.add_segment(with_goal("West", ["g2"], :absolute(1.0)))
  survey
}

test "a goal with a small group to ask in full doesn't starve another" {
  survey = two_goals(homes(9800), mills)
  expect counts(survey, plenty) == [386, 190, 402]
  expect counts(survey, 200) is [a, b, c] and a + b + c == 200 and 70 <= c <= 95 and b > 2 * a
}

test "a goal with a group that's used up after two answers doesn't starve another" {
  survey = two_goals(homes(9995), Pilot { size: 5, values: [400.0, 600.0], nonresponses: 3 })
  expect counts(survey, plenty) == [404, 0, 402]
  expect counts(survey, 400) is [180..=220, 0, 180..=220]
}

test "what a wave limit or a high price keeps from one group goes to the rest of its goal" {
  limited = two_goals(homes(9800), Pilot { ..mills, wave_limit: 20 })
  expect counts(limited, 200) is [94..=98, 20, 82..=86]

  pilots = [homes(9800), Pilot { ..mills, bill: 2010 }, homes(10_000)]
  dear = two_goals(pilots[0], pilots[1])
  (wave, full) = (counts(dear, 200), counts(dear, plenty))
  expect wave[1] == 0 and wave.sum() == 200
  expect (share(pilots, [0, 1], wave, full) - share(pilots, [2], wave, full)).abs() < 0.01
}

test "a limit that cuts nothing off changes no share" {
  budget = each(50, 199, 200, 201, 300)
  wave = counts(two_goals(homes(9800), mills), budget)
  expect counts(two_goals(homes(9800), Pilot { ..mills, wave_limit: wave[1] }), budget) == wave
}

test "answers in a group that needs no more don't make its goal wait" {
  ample = Pilot { size: each(2000, 2010), values: halves(29.0, 31.0, 1000) }
  expect counts(two_goals(homes(100_000), ample), 400) is [190..=210, 0, 190..=210]
}

test "a goal that's behind catches up first" {
  ahead = Pilot { size: 10_000, values: halves(20.0, 40.0, 100) }
  survey = two_goals(ahead, Pilot { size: 2, values: [1.0, 2.0] })
  expect counts(survey, 150) == [0, 0, 150]
}

test "goals that overlap go forward together, whichever was added first" {
  var segments = [
    with_goal("East", ["g0", "g1"], :absolute(2.0)),
    with_goal("West", ["g1", "g2"], :absolute(0.1)),
  ]

  if each(false, true) { segments.reverse() }
  wild = Pilot { size: 200, values: halves(0.0, 60_000.0, 5) }
  steady = Pilot { size: 10_000, values: halves(29.5, 30.5, 5) }
  pilots = [wild, Pilot { ..mills, values: halves(0.0, 6000.0, 5) }, steady]
  var survey = piloted(pilots, 1000.0)
  for segment in segments { survey.add_segment(segment) }
  full = counts(survey, plenty)
  wave = counts(survey, 150)
  expect (share(pilots, [0, 1], wave, full) - share(pilots, [1, 2], wave, full)).abs() < 0.03
}

// The answers that these groups would have after a wave, out of those after the full one.
fn share(pilots: [Pilot], groups: [Int], wave: [Int], full: [Int]) -> F64 {
  asked = groups.filter(i => full[i] > 0)
  asked.sum(i => pilots[i].answers_after(wave[i]))
    / asked.sum(i => pilots[i].answers_after(full[i]))
}

type Power = Int where 0 <= it <= 3
type Percent = Int where 1 <= it <= 99

// A group after ten answers. Its size, spread and price go by powers.
data Sketch { size: Power, spread: Power, price: Power, is_shy: Bool }

type Sketches = List<Sketch> where 1 <= it.size <= 3

// A goal with groups of its own, which is a part of today's margin.
data Wish { sketches: Sketches, narrowing: Power }

type Wishes = List<Wish> where 2 <= it.size <= 3

fn Sketch.pilot(self) -> Pilot {
  nonresponses = if @is_shy { 10 } else { 0 }
  values = spread_of((10.0).powi(@spread), 10)
  Pilot { size: 200 * (10).pow(@size), values, nonresponses, bill: (10 + nonresponses) << @price }
}

test "each goal gets the same share of its answers, and spends its money as it would alone" (
  wishes: Wishes,
  percent: Percent,
) {
  set_time_limit(120s)
  pilots = wishes.flat_map(wish => wish.sketches.map(sketch => sketch.pilot()))
  bare = piloted(pilots, 1e9)
  var survey = copy bare, alone = List<Survey>(), covers = List<List<Int>>(), start = 0
  for at, wish in wishes {
    groups = List.filled_by(wish.sketches.size, i => start + i)
    today = margin_after(groups.map(i => pilots[i]), groups.map(_ => 0))
    goal = today / F64(3 + wish.narrowing)
    segment = with_goal("s{at}", groups.map(i => "g{i}"), :absolute(goal))
    survey.add_segment(segment)
    alone.push(bare)
    alone[at].add_segment(segment)
    covers.push(groups)
    start += groups.size
  }

  full = counts(survey, plenty)
  wave = survey.next_wave(survey.next_wave(plenty).cost * percent / 100)
  requests = wave.requests.map(request => request.count)
  for at, groups in covers {
    own = counts(alone[at], groups.sum(i => requests[i] * wave.requests[i].price))

    // Money that's too little for the dearest request, of 8, may go to any of the cheaper ones.
    expect groups.all(i => (requests[i] - own[i]).abs() <= 8)
    fewer = requests.map(count => max(count - 8, 0))
    if groups.all(i => fewer[i] == 0) { continue }
    more = requests.map(count => count + 1)
    for others in covers {
      expect share(pilots, groups, fewer, full) <= 0.01 + share(pilots, others, more, full)
    }
  }
}
