// One group of the population, and what has been learned about it.
import ./stats/moments { Moments }

pub type Count = Int where it >= 0
pub type Positive = Int where it >= 1

// A group as the user describes it. Costs are whole numbers of any small unit, such as cents or
// microseconds.
pub data Group {
  name: Text,
  // How many members it has, which alone decides its weight.
  size: Int,
  // How many answers it has to have, over all waves, before any group gets extra.
  minimum: Int = 10,
  // What one request costs, answered or not. It's used until the group has spent something.
  cost_guess: Int = 1,
  // The most that one request can cost, if that's known. Waves set this much aside for each.
  max_cost: Int? = none,
  // The share of requests that get an answer. It counts for as much as one real request.
  response_guess: F64 = 1.0,
  // The most requests that it can take in one wave. A report may be larger.
  wave_limit: Int? = none,
}

pub type Stratum {
  pub readonly group: Group,
  pub readonly answers: Count,
  pub readonly nonresponses: Count,
  pub readonly spent: Count,
  // The members who were reported before anything was spent, and so say nothing about cost.
  pub readonly free_start: Count,
  // One for each measure.
  pub readonly moments: List<Moments>,
}
  claim (@group.wave_limit else @group.size) >= 1
  claim @free_start <= @answers + @nonresponses <= @group.size
  claim if @spent == 0 { @free_start == @answers + @nonresponses }

pub fn Stratum.new(take group: Group, measures: Size) -> Stratum {
  require group.size >= 1 and (group.wave_limit else 1) >= 1

  moments = List.filled(measures, Moments.new())
  Stratum { group, answers: 0, nonresponses: 0, spent: 0, free_start: 0, moments }
}

pub fn Stratum.asked(self) -> Count { @answers + @nonresponses }

// A member who didn't respond is used up too, and isn't asked again.
pub fn Stratum.left(self) -> Count { @group.size - @asked() }

pub fn Stratum.record(edit self, answers: [List<F64>], nonresponses: Count, cost: Count) {
  require answers.size + nonresponses <= @left()

  claim has_taken_in(old self, self, answers)

  if @spent == 0 {
    members = answers.size + nonresponses
    if cost == 0 {
      @free_start += members
    } else if members == 0 {
      // This is the bill for those who came before it, so they weren't free.
      @free_start = 0
    }
  }

  @answers += answers.size
  @nonresponses += nonresponses
  @spent += cost
  for measure, edit moments in @moments { moments.add_answers(answers, measure) }
}

// Each measure's mean and spread have taken in its value from every answer, and nothing else.
pub spec fn has_taken_in(before: Stratum, after: Stratum, answers: [List<F64>]) -> Bool {
  after.moments.size == before.moments.size and every measure, moments in before.moments {
    identical(after.moments[measure], moments.with_answers(answers, measure))
  }
}

// Counting the guess as one request keeps this above zero after a run of nonresponses.
pub fn Stratum.response_rate(self) -> F64 {
  claim if 0.0 < @group.response_guess <= 1.0 { result > 0.0 }

  max((F64(@answers) + @group.response_guess) / (F64(@asked()) + 1.0), F64.smallest_normal())
}

// The answers that the group is expected to have after this many more requests.
pub fn Stratum.answers_after(self, requests: Count) -> F64 {
  F64(@answers) + F64(requests) * @response_rate()
}

// The members that the spending is shared among.
fn Stratum.paid_for(self) -> Count { @asked() - @free_start }

pub fn Stratum.cost_per_request(self) -> F64 {
  if @paid_for() == 0 { F64(@group.cost_guess) } else { F64(@spent) / F64(@paid_for()) }
}

pub fn Stratum.cost_per_answer(self) -> F64 { @cost_per_request() / @response_rate() }

// What a wave sets aside for one request. The average is rounded up, to err on the budget's side.
pub fn Stratum.price(self) -> Positive {
  expected = if @paid_for() == 0 { @group.cost_guess } else { @spent.ceil_div(@paid_for()) }
  max(max(expected, 1), @group.max_cost else 1)
}

// The most that one wave may ask of the group. With no limit, that's all of it.
pub fn Stratum.wave_limit(self) -> Positive { @group.wave_limit else @group.size }

// The requests that would bring the group to its minimum if they were all answered.
pub fn Stratum.shortfall(self) -> Count {
  if @answers >= @group.minimum { 0 } else { min(@group.minimum - @answers, @left()) }
}

// The requests that are expected to bring it there, allowing for nonresponse.
pub fn Stratum.padded_shortfall(self) -> Count {
  claim @shortfall() <= result <= @left()
  claim if @answers >= @group.minimum { result == 0 }

  if @shortfall() == 0 { return 0 }
  (F64(@shortfall()) / @response_rate()).ceil().to_int_clamped(@shortfall(), @left())
}
