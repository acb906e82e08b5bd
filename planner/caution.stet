// A few answers can make a group look steadier than it is, and then it wouldn't get the answers
// that would show otherwise. So for steering, a low variance is mixed with one answer's worth of
// the average spread.
import ../allocation/balance { Room }
import ../stats/stratified { Sample }

// Each group's load, which is what it would add to the variance with one answer. A group with no
// room for more answers has nothing to be steered.
pub fn loads(samples: [Sample], rooms: [Room], would_run_out: [Bool]) -> List<F64> {
  average = average_spread(samples, rooms, would_run_out)
  List.filled_by(samples.size, i => {
    if rooms[i].fewest >= rooms[i].most { return 0.0 }
    sample = samples[i]
    cautious = sample.variance + max(average * average - sample.variance, 0.0) / sample.answers
    sample.weight * sample.weight * cautious
  })
}

// Averaged this way, caution about n answers adds at most 1 / √n to what the goal costs. An average
// of variances has no such limit, since one small, wild group can make up nearly all of it. Nor has
// one that counts a group that would run out, whose cost stops short of what its spread calls for.
fn average_spread(samples: [Sample], rooms: [Room], would_run_out: [Bool]) -> F64 {
  var total = 0.0, weights = 0.0
  for i, sample in samples {
    if would_run_out[i] { continue }
    weight = sample.weight * rooms[i].cost.sqrt()
    total += weight * sample.variance.sqrt()
    weights += weight
  }

  if weights > 0.0 { total / weights } else { 0.0 }
}
