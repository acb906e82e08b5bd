// The narrowest bar that a goal can get, which needn't come from asking everyone. If a group that's
// used up has few answers, then more from the others leave the bar fewer degrees of freedom, and
// past some point that widens it.
import ../allocation/search
import ../stats/stratified { ErrorBar, Sample }
import ../stats/student
import ../stratum { Count }
import ./frame { Frame }

// Some requests for each group, and the bar that they're expected to give.
pub data Forecast { requests: List<Count>, bar: ErrorBar }

pub fn forecast(frame: Frame, samples: [Sample], take requests: List<Count>) -> Forecast {
  bar = frame.bar_after(samples, i => requests[i])
  Forecast { requests, bar }
}

// If asking everyone leaves a multiplier within this ratio of the normal one, no fewer answers give
// a narrower bar. At worst, more answers cost degrees of freedom as fast as they cut the variance
// squared, so the margin goes as multiplier × degrees^(1/4). At any confidence, that only widens
// once the multiplier is past about 1.25 times the normal one, and this leaves a little to spare.
const steady_ratio = 1.2

// The forecast with the narrowest bar. It includes the minimums, which are asked for in any case.
pub fn find(frame: Frame, samples: [Sample]) -> Forecast {
  var bounds = Bounds {
    fewest: frame.strata.map(each => each.padded_shortfall()),
    most: frame.strata.map(each => each.left()),
  }

  everyone = forecast(frame, samples, bounds.most)
  if everyone.bar.multiplier < steady_ratio * student.normal_multiplier(frame.confidence) {
    return everyone
  }

  var best = best_by_urgency(frame, samples, bounds)
  for _ in 0..most_lumpy_groups {
    choices = with_lumpy_groups_held(frame, samples, bounds, best)
    forecasts = choices.map(each => best_by_urgency(frame, samples, each))
    at = forecasts.find_min_by(each => each.bar.margin()) else break
    if forecasts[at].bar.margin() >= best.bar.margin() { break }
    best = forecasts[at]
    bounds = choices[at]
  }

  best
}

// The requests that each group may have.
type Bounds { fewest: List<Count>, most: List<Count> }

// The search looks at standard errors that are this far apart, and then closer around the best.
const coarse_step = 1.05
const fine_step = 1.0001

// The forecast for making every request whose urgency is above a cutoff.
type Trial { cutoff: F64, forecast: Forecast }

// Of all the ways to a standard error, the most urgent requests leave the most degrees of freedom.
// So only the cutoff has to be found, by halving each gap that could hide a narrower bar.
fn best_by_urgency(frame: Frame, samples: [Sample], bounds: Bounds) -> Forecast {
  least_multiplier = student.normal_multiplier(frame.confidence)
  var trials: List<Trial> = [
    Trial { cutoff: 0.0, forecast: forecast(frame, samples, bounds.most) },
    Trial { cutoff: F64.infinity(), forecast: forecast(frame, samples, bounds.fewest) },
  ]

  loop {
    best = trials.find_min_by(trial => trial.forecast.bar.margin()) else panic("there are two")
    var found = List<Trial>()
    for at in 1..trials.size {
      more = trials[at - 1].forecast
      fewer = trials[at].forecast
      step = if best == at - 1 or best == at { fine_step } else { coarse_step }
      if fewer.bar.standard_error > step * more.bar.standard_error
          and least_multiplier * more.bar.standard_error < trials[best].forecast.bar.margin()
          and more.requests.sum() - fewer.requests.sum() > 1
          and search.halfway(trials[at - 1].cutoff, trials[at].cutoff) is some(cutoff) {
        found.push(trial_at(frame, samples, cutoff, fewer.requests, more.requests))
      }
    }

    if found.is_empty() { return trials[best].forecast }
    trials.append(found)
    trials.sort_by(trial => trial.cutoff)
  }
}

// Like groups have the same urgency, so no cutoff could fall among them. Each group's cutoff is
// raised by this share over the one before, which is well above a rounding error, so that the
// earlier groups go first.
//
// `cart.tie_width` does the opposite, and takes levels that are within 1e-10 as tied. Neither
// depends on the other, since this only chooses among forecasts, and a plan's own ties are settled
// in ties.stet.
const parting_step = 1e-12

// The trial for a cutoff that's between those of two others, which made these requests.
fn trial_at(frame: Frame, samples: [Sample], cutoff: F64, fewer: [Count], more: [Count]) -> Trial {
  requests = List.filled_by(frame.strata.size, i => {
    member = frame.strata[i]
    own_cutoff = cutoff * (1.0 + parting_step * F64(i))
    search.last_count_where(fewer[i], more[i], count => {
      halfway = member.answers_after(count) - member.response_rate() / 2.0
      samples[i].grown_to(halfway).urgency() > own_cutoff
    })
  })

  Trial { cutoff, forecast: forecast(frame, samples, requests) }
}

// Urgency knows nothing of whole requests. That matters in a group where a single one moves the
// variance by this share. So for the few in which it moves most, the search is run again with that
// group held at what it had, at one fewer, and at one more.
const lumpy_share = 1e-3
const most_lumpy_groups = 4

fn with_lumpy_groups_held(
  frame: Frame,
  samples: [Sample],
  bounds: Bounds,
  from: Forecast,
) -> List<Bounds> {
  spans = List.filled_by(frame.strata.size, i => {
    count = from.requests[i]
    (max(count - 1, bounds.fewest[i]), min(count, bounds.most[i] - 1) + 1)
  })

  moves = List.filled_by(frame.strata.size, i => {
    (low, high) = spans[i]
    frame.expected(samples, i, low).contribution() - frame.expected(samples, i, high).contribution()
  })

  least = lumpy_share * from.bar.standard_error.powi(2)
  lumpy = List.filled_by(moves.size, i => i).filter(i => moves[i] > least).sorted_by(i => -moves[i])
  var choices = List<Bounds>()
  for at in lumpy.first_items(most_lumpy_groups) {
    for count in spans[at].0..=spans[at].1 {
      var held = copy bounds
      held.fewest[at] = count
      held.most[at] = count
      choices.push(held)
    }
  }

  choices
}
