// The narrowest bar that a goal can get, which needn't come from asking everyone. If a group that's
// used up has few answers, then more from the others leave the bar fewer degrees of freedom, and
// past some point that widens it.
part of strata

// Some requests for each group, and the bar that they're expected to give.
type Forecast { requests: List<Count>, bar: ErrorBar }

fn Frame.forecast(self, samples: [Sample], take requests: List<Count>) -> Forecast {
  bar = @bar_after(samples, i => requests[i])
  Forecast { requests, bar }
}

// A multiplier within this ratio of the normal one grows more slowly than the standard error
// shrinks, so that no answers on the way there can have widened the bar.
const steady_ratio = 1.2

// The forecast with the narrowest bar. It includes the minimums, which are asked for in any case.
fn Frame.best(self, samples: [Sample]) -> Forecast {
  var bounds = Bounds {
    fewest: @strata.map(each => each.padded_shortfall()),
    most: @strata.map(each => each.left()),
  }

  everyone = @forecast(samples, bounds.most)
  if everyone.bar.multiplier < steady_ratio * student.normal_multiplier(@confidence) {
    return everyone
  }

  var best = @best_by_urgency(samples, bounds)
  for _ in 0..most_lumpy_groups {
    choices = @narrowed(samples, bounds, best)
    forecasts = choices.map(each => @best_by_urgency(samples, each))
    at = forecasts.find_min_by(each => each.bar.margin()) else break
    if forecasts[at].bar.margin() >= best.bar.margin() { break }
    best = forecasts[at]
    bounds = choices[at]
  }

  best
}

// The requests that each group may have.
type Bounds { fewest: List<Count>, most: List<Count> }

// The search looks at standard errors that are this far apart, and then closer around the best.
const coarse_step = 1.05
const fine_step = 1.0001

// The forecast for making every request whose urgency is above a cutoff.
type Trial { cutoff: F64, forecast: Forecast }

// Of all the ways to a standard error, the most urgent requests leave the most degrees of freedom.
// So only the cutoff has to be found, by halving each gap that could hide a narrower bar.
fn Frame.best_by_urgency(self, samples: [Sample], bounds: Bounds) -> Forecast {
  least_multiplier = student.normal_multiplier(@confidence)
  var trials: List<Trial> = [
    Trial { cutoff: 0.0, forecast: @forecast(samples, bounds.most) },
    Trial { cutoff: F64.infinity(), forecast: @forecast(samples, bounds.fewest) },
  ]

  loop {
    best = trials.find_min_by(trial => trial.forecast.bar.margin()) else panic("there are two")
    var found = List<Trial>()
    for at in 1..trials.size {
      more = trials[at - 1].forecast
      fewer = trials[at].forecast
      step = if best == at - 1 or best == at { fine_step } else { coarse_step }
      if fewer.bar.standard_error > step * more.bar.standard_error
          and least_multiplier * more.bar.standard_error < trials[best].forecast.bar.margin()
          and more.requests.sum() - fewer.requests.sum() > 1
          and search.halfway(trials[at - 1].cutoff, trials[at].cutoff) is some(cutoff) {
        found.push(@trial(samples, cutoff, fewer.requests, more.requests))
      }
    }

    if found.is_empty() { return trials[best].forecast }
    trials.append(found)
    trials.sort_by(trial => trial.cutoff)
  }
}

// The trial for a cutoff that's between those of two others, which made these requests.
fn Frame.trial(self, samples: [Sample], cutoff: F64, fewer: [Count], more: [Count]) -> Trial {
  requests = List.filled_by(@strata.size, i => {
    member = @strata[i]

    // Groups that tie are parted, so that a cutoff can fall among them.
    own_cutoff = cutoff * (1.0 + 1e-12 * F64(i))
    search.last_count_where(fewer[i], more[i], count => {
      halfway = member.answers_after(count) - member.response_rate() / 2.0
      samples[i].grown_to(halfway).urgency() > own_cutoff
    })
  })

  Trial { cutoff, forecast: @forecast(samples, requests) }
}

// Urgency knows nothing of whole requests. That matters in a group where a single one moves the
// variance by this share. So for the few in which it moves most, the search is run again with that
// group held at what it had, at one fewer, and at one more.
const lumpy_share = 1e-3
const most_lumpy_groups = 4

fn Frame.narrowed(self, samples: [Sample], bounds: Bounds, from: Forecast) -> List<Bounds> {
  spans = List.filled_by(@strata.size, i => {
    count = from.requests[i]
    (max(count - 1, bounds.fewest[i]), min(count, bounds.most[i] - 1) + 1)
  })

  moves = List.filled_by(@strata.size, i => {
    (low, high) = spans[i]
    @expected(samples, i, low).contribution() - @expected(samples, i, high).contribution()
  })

  least = lumpy_share * from.bar.standard_error.powi(2)
  lumpy = List.filled_by(moves.size, i => i).filter(i => moves[i] > least).sorted_by(i => -moves[i])
  var choices = List<Bounds>()
  for at in lumpy.first_items(most_lumpy_groups) {
    for count in spans[at].0..=spans[at].1 {
      var held = copy bounds
      held.fewest[at] = count
      held.most[at] = count
      choices.push(held)
    }
  }

  choices
}

// The cheapest mix can pass an aim's turn without ever meeting it. Then that aim is met first, on
// the way to its turn, and the rest are planned on top. If they still widen its bar, they prevail.
fn Survey.raised_within_turns(
  self,
  aims: Map<List<Size>, List<Aim>>,
  floors: [Demand],
) -> (List<Demand>, List<Course>) {
  require floors.size == @strata.size

  claim @raises_only_for(aims, floors, result.0)

  (cheapest, courses) = @raised_for(aims, floors)
  missed = @missed(aims, cheapest)
  if missed.is_empty() { return (cheapest, courses) }

  var headed = copy floors
  for cover in missed {
    invariant @raises_only_for(aims, floors, headed)

    for aim in cover.aims {
      raised = cover.frame.raised_toward_turn(aim, cover.groups.map(at => headed[at]))
      for i, at in cover.groups { headed[at] = raised[i] }
    }
  }

  (surer, _) = @raised_for(aims, headed)
  if @missed(aims, surer).sum(cover => cover.aims.size) >= missed.sum(cover => cover.aims.size) {
    return (cheapest, courses)
  }

  (List.filled_by(@strata.size, i => Demand { ..cheapest[i], most: surer[i].most }), courses)
}

// The aims that have a turn, and that these demands aren't expected to meet.
fn Survey.missed(self, aims: Map<List<Size>, List<Aim>>, demands: [Demand]) -> List<Cover> {
  claim every cover in result {
    aims.has(cover.groups)
      and cover.frame.strata.size == cover.groups.size
      and every i, at in cover.groups {
        at < @strata.size and identical(cover.frame.strata[i], @strata[at])
      }
  }

  var missed = List<Cover>()
  for groups, own_aims in aims {
    turning = own_aims.filter(aim => aim.turn is not none)
    if turning.is_empty() { continue }
    frame = @frame(groups)
    unmet = frame.unmet(turning, groups.map(at => demands[at]))
    if not unmet.is_empty() { missed.push(Cover { groups, frame, aims: unmet }) }
  }

  missed
}

// Raises the floors by Neyman's allocation, but no group beyond what it has at the aim's turn.
fn Frame.raised_toward_turn(self, aim: Aim, floors: [Demand]) -> List<Demand> {
  require floors.size == @strata.size

  claim result.size == @strata.size
  claim every i, each in @strata { result[i].most <= max(each.left(), floors[i].most) }

  turn = aim.turn else panic("only an aim with a turn is missed")
  var open = @plain_demands(aim)
  for i, edit each in open { each.most = min(each.most, turn.requests[i]) }
  @raised_along(open, [aim], floors)
}
