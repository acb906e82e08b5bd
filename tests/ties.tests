// Groups that tie for a wave's last requests.
import ./helpers { counts, halves, plenty, spread_of, with_goal }
import ./pilots { Pilot, gas, kwh, margin_after, piloted, piloted_for }

// One request for each of the first groups, and none for the rest.
fn first(count: Size, groups: Size = 1000) -> List<Int> {
  List.filled(count, 1) + List.filled(groups - count, 0)
}

test "of a thousand like groups, only as many are asked as the goal needs" {
  pilot = Pilot { size: 1_000_000, values: halves(20.0, 40.0, 5) }
  survey = piloted(List.filled(1000, pilot), 0.205)
  expect counts(survey, plenty) == first(173) and survey.next_wave(plenty).funding == :complete
  expect survey.outlook() == :on_track(173.0)
}

test "of a thousand like groups with two answers each, only as many are asked as the goal needs" {
  pilot = Pilot { size: 1_000_000, values: [20.0, 40.0], minimum: 2 }
  expect counts(piloted(List.filled(1000, pilot), 0.61), plenty) == first(102)
}

test "of a thousand like groups that go by a guess, only as many are asked as the goal needs" {
  pilot = Pilot { size: 1_000_000, values: List.filled(2, 1.0) + List.filled(8, 0.0) }
  expect counts(piloted(List.filled(1000, pilot), 0.0096, spread_guess: 0.5), plenty) == first(234)
}

test "groups tie though their answers came in different orders, on a short budget too" {
  pilots = List.filled_by(1000, i => {
    Pilot { size: 1_000_000, values: List.filled_by(10, n => 0.7 * F64((n + i) % 10)) }
  })

  survey = piloted(pilots, margin_after(pilots, first(300)) * (1.0 + 1e-9))
  expect counts(survey, plenty) == first(300) and counts(survey, 100) == first(100)
}

test "groups with one answer each are asked only until the real bar meets the goal" {
  pilots = List.filled(200, Pilot { size: 1_000_000, values: [30.0], minimum: 1 })
  wave = counts(piloted(pilots, 1.5, spread_guess: 10.0), plenty)
  asked = wave.sum()
  expect 0 < asked < 200 and wave == first(asked, 200)
  for count in [asked - 1, asked] {
    var after = copy pilots
    for i in 0..count { after[i].values.push(30.0) }
    expect piloted(after, 1.5, spread_guess: 10.0).estimate("kwh").meets_goal() == (count == asked)
  }
}

test "two measures that vary in different groups each take only what they need" {
  (wide, narrow) = (spread_of(10.0, 10), spread_of(0.1, 10))
  pilots = List.filled(100, Pilot { size: 1_000_000, values: wide, gas: narrow })
    + List.filled(100, Pilot { size: 1_000_000, values: narrow, gas: wide })
  (both, alone) = (piloted_for(pilots, [kwh(0.305), gas(0.305)]), piloted(pilots, 0.305))
  asked = counts(alone, plenty).sum()
  expect 0 < asked < 100 and counts(both, plenty) == first(asked, 100) + first(asked, 100)
}

test "a goal's like groups give up what a goal inside it makes spare" {
  pilots = List.filled(20, Pilot { size: 1_000_000, values: spread_of(1.0, 10) })
  names = List.filled_by(20, i => "g{i}")
  var survey = piloted(pilots, 0.13124)
  survey.add_segment(with_goal("Last", names[10..], :absolute(0.179)))
  wave = counts(survey, plenty)
  expect margin_after(pilots, wave) <= 0.13124 and margin_after(pilots[10..], wave[10..]) <= 0.179
  var fewer = copy wave
  fewer[wave[..10].sum() - 1] -= 1
  expect margin_after(pilots, fewer) > 0.13124
}

type Few = Int where 1 <= it <= 3
type Percent = Int where 1 <= it <= 30
type Copies = Int where 2 <= it <= 12

// Some like groups, and which of the overall goal and two segments' goals cover them.
data Kind { copies: Copies, spread: Few, price: Few, is_shy: Bool, is_in: [Bool; 2] }

type Kinds = List<Kind> where 1 <= it.size <= 3

fn Kind.pilot(self) -> Pilot {
  nonresponses = if @is_shy { 5 } else { 0 }
  values = spread_of(F64(@spread), 10)
  Pilot { size: 1_000_000, values, nonresponses, bill: @price * (10 + nonresponses) }
}

// A goal's groups, and its margin.
data Wish { groups: List<Int>, margin: F64 }

fn Wish.margin_after(self, pilots: [Pilot], requests: [Int]) -> F64 {
  margin_after(@groups.map(i => pilots[i]), @groups.map(i => requests[i]))
}

test "like groups get their last requests in order, and no more of them than the goals need" (
  drawn: Kinds,
  are_all_alike: Bool,
  narrowings: [Percent?; 3],
) {
  set_time_limit(120s)
  kinds = drawn.map(kind => {
    if are_all_alike { Kind { ..drawn[0], copies: kind.copies, is_in: kind.is_in } } else { kind }
  })

  kind_of = kinds.flat_map(kind => List.filled(kind.copies, kind))
  pilots = kind_of.map(kind => kind.pilot())
  var survey = piloted(pilots, 1000.0), wishes = List<Wish>()
  for at, narrowing in narrowings {
    percent = narrowing else continue
    groups = List.filled_by(pilots.size, i => i).filter(i => at == 2 or kind_of[i].is_in[at])
    if groups.is_empty() { continue }
    today = Wish { groups, margin: 0.0 }.margin_after(pilots, pilots.map(_ => 0))
    wish = Wish { groups, margin: today * (1.0 - F64(percent) / 101.0) }
    survey.add_segment(with_goal("s{at}", groups.map(i => "g{i}"), :absolute(wish.margin)))
    wishes.push(wish)
  }

  wave = counts(survey, plenty)
  expect wishes.all(wish => wish.margin_after(pilots, wave) <= wish.margin)
  var start = 0, lasts = List<Int>()
  for kind in kinds {
    own = wave[start..start + kind.copies]
    expect own.reversed().is_sorted()
    if own[0] > 0 { lasts.push(start + own.count(count => count == own[0]) - 1) }
    start += kind.copies
  }

  // One request from a dear or wild kind may be worth several from another, which are then spare.
  trials = if are_all_alike {
    lasts.map(last => List.filled(1, last))
  } else {
    List.filled(1, lasts)
  }

  for dropped in trials.filter(groups => not groups.is_empty()) {
    fewer = List.filled_by(wave.size, i => if dropped.has(i) { wave[i] - 1 } else { wave[i] })
    expect wishes.any(wish => wish.margin_after(pilots, fewer) > wish.margin)
  }
}
