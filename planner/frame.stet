// Some of a survey's groups, taken as if they were the whole population, and the error bars that
// more requests to them are expected to give.
import ../allocation/cart { Demand }
import ../stats/stratified { ErrorBar, Sample }
import ../stratum { Count, Stratum }

// A frame's methods take lists and positions in its own order, and not in the survey's. `pick` and
// `put` go from one order to the other.
pub type Frame {
  // The groups' positions in the survey.
  pub readonly groups: List<Size>,
  pub readonly strata: List<Stratum>,
  pub readonly confidence: F64,
}
  claim @strata.size == @groups.size

// The frame of these positions among a survey's groups.
pub fn Frame.new(all: [Stratum], groups: [Size], confidence: F64) -> Frame {
  claim result.groups == groups and result.is_part_of(all)

  Frame { groups: copy groups, strata: groups.map(at => all[at]), confidence }
}

// The frame's groups are copies of these, which are the whole survey's.
pub spec fn Frame.is_part_of(self, strata: [Stratum]) -> Bool {
  every i, at in @groups { at < strata.size and identical(@strata[i], strata[at]) }
}

// There's a demand for each group, for no more members than it has left.
pub spec fn Frame.can_give(self, demands: [Demand]) -> Bool {
  demands.size == @strata.size and every i, each in @strata { demands[i].most <= each.left() }
}

// There's a demand for each group, and none is raised beyond the members that it has left.
pub spec fn Frame.can_raise(self, floors: [Demand], raised: [Demand]) -> Bool {
  raised.size == @strata.size <= floors.size
    and every i, each in @strata { raised[i].most <= max(each.left(), floors[i].most) }
}

// The items for the frame's groups, out of a list for the whole survey.
pub fn Frame.pick<T: Copy + Owned>(self, all: [T]) -> List<T> { @groups.map(at => all[at]) }

// Puts the items for the frame's groups in their places, in a list for the whole survey.
pub fn Frame.put<T: Copy + Owned>(self, edit all: [T], own: [T]) {
  for i, at in @groups { all[at] = own[i] }
}

// The same groups, in a survey that has no others. The two orders are then the same.
pub fn Frame.by_itself(self) -> Frame {
  Frame { ..self, groups: List.filled_by(@groups.size, i => i) }
}

// Whether each group would have nobody left after this plan, as one that's used up already would.
pub fn Frame.would_run_out(self, plan: [Demand]) -> List<Bool> {
  List.filled_by(@strata.size, i => plan[i].most >= @strata[i].left())
}

// The error bar that's expected after each group has had this many more requests, by when any
// stand-in will have faded.
pub fn Frame.bar_after(self, samples: [Sample], requests: fn(Size) -> Count) -> ErrorBar {
  @bar_with(samples, i => @strata[i].answers_after(requests(i)))
}

// The error bar that's expected once each group has this many answers in all.
pub fn Frame.bar_with(self, samples: [Sample], answers: fn(Size) -> F64) -> ErrorBar {
  expected = List.filled_by(samples.size, i => samples[i].grown_to(answers(i)))
  stratified.error_bar(expected, @confidence)
}

// What one group's sample is expected to be after this many more requests.
pub fn Frame.expected(self, samples: [Sample], position: Size, requests: Count) -> Sample {
  samples[position].grown_to(@strata[position].answers_after(requests))
}

// The samples with the variances that they should end with, given what today's would call for. A
// group's answers go as the root of its variance, and a stand-in as one over the answers. So where
// today's calls for k times as many answers, the two agree at k^(2/3) times.
pub fn Frame.faded(self, samples: [Sample], today: [Demand]) -> List<Sample> {
  List.filled_by(samples.size, i => {
    sample = samples[i]
    growth = @strata[i].answers_after(today[i].most) / sample.answers
    Sample { ..sample, variance: sample.grown_to(sample.answers * growth.pow(2.0 / 3.0)).variance }
  })
}
