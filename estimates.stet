// Weighted estimates, and their error bars.
part of strata

pub data Estimate {
  mean: F64,
  // The error bar runs from mean - margin to mean + margin. It's infinite while nothing is known of
  // the measure's spread.
  margin: F64,
  standard_error: F64,
  // The widest margin that meets the measure's goal.
  goal_margin: F64,
}

pub fn Estimate.meets_goal(self) -> Bool { @margin <= @goal_margin }

pub type EstimateError = unknown_measure(Text) | no_answers(group: Text)

EstimateError is Shown {
  fn text(self) -> Text {
    match self {
      :unknown_measure(name) => "there's no measure named {name}"
      :no_answers(group) => "there's no estimate until {group} has an answer"
    }
  }
}

// Estimates a measure's average over the whole population. Every group has to have an answer, since
// leaving one out would give its weight to the others.
pub fn Survey.estimate(self, measure: Str) -> Estimate fails EstimateError {
  spec position = @measures.find_where(each => each.name == measure)

  claim fails == (position is none or @strata.any(each => each.answers == 0))
  claim if succeeds and position is some(at) {
    identical(result, @estimate_at(at))
      and identical(result.mean, mean_by_size(@strata, F64(@population), at))
      and identical(result.goal_margin, widest_margin(@measures[at].goal, result.mean))
  }

  // Only a census is certain. Past 2^53 answers, a float can't tell that a few members are missing.
  claim if succeeds and @strata.all(each => each.answers < 1 << 53) {
    (result.standard_error == 0.0) == is_census(@strata)
  }

  claim if succeeds and position is some(at) and @is_in_the_dark(at) {
    result.margin == F64.infinity() and not result.meets_goal()
  }

  index = @measures.find_where(each => each.name == measure) else fail :unknown_measure(measure)
  if @strata.first_where(each => each.answers == 0) is some(silent) {
    fail :no_answers(silent.group.name)
  }

  @estimate_at(index)
}

// Each group's mean counts by its share of the population, however many answers it came from.
spec fn mean_by_size(strata: [Stratum], population: F64, measure: Int) -> F64 {
  last = strata.last() else return 0.0
  mean = last.moments.get(measure)?.mean else 0.0
  mean_by_size(strata[..strata.size - 1], population, measure)
    + F64(last.group.size) / population * mean
}

// No survey has more members than an Int holds.
spec fn members_of(strata: [Stratum]) -> F64 {
  total = strata.sum(each => each.group.size)
  if 0 <= total <= Int.max_value() { F64(total) } else { F64.nan() }
}

spec fn widest_margin(goal: Goal, mean: F64) -> F64 {
  match goal {
    :absolute(amount) => amount
    :relative(fraction) => min(fraction * mean.abs(), F64.max_value())
  }
}

spec fn is_census(strata: [Stratum]) -> Bool {
  every each in strata { each.answers == each.group.size }
}

// Someone hasn't answered, and neither a guess nor any group's answers say how far off they may be.
spec fn Survey.is_in_the_dark(self, measure: Int) -> Bool {
  0 <= measure < @measures.size
    and not is_census(@strata)
    and @measures[measure].spread_guess == 0.0
    and every each in @strata {
      each.moments.get(measure) is some(moments) and moments.do_agree()
    }
}

// This is for a survey in which every group has an answer.
fn Survey.estimate_at(self, measure: Size) -> Estimate {
  claim if @strata.all(each => each.answers < 1 << 53) {
    (result.standard_error == 0.0) == is_census(@strata)
  }

  // It's the estimate that waves and the outlook go by, for the scope of the whole population.
  claim @whole().goals[measure] is some(goal)
    and identical(
      result,
      @figure(@strata_at(@whole().groups), measure, @typical_variance(measure)).against(goal),
    )

  @figure(@strata, measure, @typical_variance(measure)).against(@measures[measure].goal)
}

// An estimate, apart from any goal.
data Figure { mean: F64, margin: F64, standard_error: F64 }

fn Figure.against(self, goal: Goal) -> Estimate {
  goal_margin = match goal {
    :absolute(amount) => amount
    :relative(fraction) => min(fraction * @mean.abs(), F64.max_value())
  }

  Estimate { mean: @mean, margin: @margin, standard_error: @standard_error, goal_margin }
}

// Estimates a measure as if these groups, which all have an answer, were the whole population. The
// typical variance is the whole survey's, so that a group has the same variance in every bar.
fn Survey.figure(self, strata: [Stratum], measure: Size, typical: F64?) -> Figure {
  claim identical(result.mean, mean_by_size(strata, members_of(strata), measure))
  claim if strata.all(each => each.answers < 1 << 53) {
    (result.standard_error == 0.0) == is_census(strata)
  }

  prove every each in strata {
    if each.answers < 1 << 53 {
      (F64(each.answers) >= F64(each.group.size)) == (each.answers == each.group.size)
    }
  }

  mean = weighted_mean(strata, measure)
  if typical is some(variance) {
    bar = stratified.error_bar(@samples(strata, measure, variance), @confidence)
    return Figure { mean, margin: bar.margin(), standard_error: bar.standard_error }
  }

  have_all_answered = strata.all(each => each.answers == each.group.size)
  margin = if have_all_answered { 0.0 } else { F64.infinity() }
  Figure { mean, margin, standard_error: margin }
}

fn population_of(strata: [Stratum]) -> Int { strata.sum(each => each.group.size) }

fn weighted_mean(strata: [Stratum], measure: Size) -> F64 {
  claim identical(result, mean_by_size(strata, members_of(strata), measure))

  population = F64(population_of(strata))
  var mean = 0.0
  for each in strata {
    mean += F64(each.group.size) / population * each.moments[measure].mean
  }

  mean
}

// The variance that's usual within the groups whose answers don't all agree, or the user's
// guess if that's larger. It's none if there's neither. A group whose answers all agree is left
// out, or its 0 would water down the very variance that it has to borrow.
fn Survey.typical_variance(self, measure: Size) -> F64? {
  require measure < @measures.size

  claim never panics
  claim if @is_in_the_dark(measure) { result is none }

  var total = 0.0, weights = 0.0
  for each in @strata {
    invariant if @is_in_the_dark(measure) { total == 0.0 or total.is_nan() }

    variance = each.moments[measure].real_variance()
    if variance == 0.0 { continue }
    total += @weight(each) * variance
    weights += @weight(each)
  }

  seen = if weights > 0.0 { total / weights } else { 0.0 }
  guess = @measures[measure].spread_guess
  typical = max(seen, guess * guess)
  if typical > 0.0 { typical } else { none }
}

fn Survey.typical_variances(self) -> List<F64?> {
  claim result.size == @measures.size
  claim every measure, typical in result { identical(typical, @typical_variance(measure)) }

  List.filled_by(@measures.size, measure => @typical_variance(measure))
}

// A group whose few answers happen to agree mustn't look certain, or it would never be asked again.
// So it borrows the typical variance, and less of it as more answers agree. The guess fades in the
// same way, and counts even if the answers differ, since they may differ by next to nothing.
fn Survey.samples(self, strata: [Stratum], measure: Size, typical: F64) -> List<Sample> {
  claim result.size == strata.size and every i, each in strata {
    identical(result[i].weight, F64(each.group.size) / members_of(strata))
      and result[i].size == F64(each.group.size)
      and result[i].answers == F64(each.answers)
  }

  // No answers, however close together, take a variance below what the guess allows for that many.
  claim every sample in result {
    guess = @measures[measure].spread_guess
    not sample.variance < guess * guess * min(10.0 / sample.answers, 1.0)
  }

  // Answers that agree are never taken for a spread, so their group has to borrow one.
  claim every i, each in strata {
    if each.moments[measure].do_agree() {
      result[i].own_variance == 0.0
        and not result[i].variance < typical * min(10.0 / result[i].answers, 1.0)
    }
  }

  guess = @measures[measure].spread_guess
  population = F64(population_of(strata))
  strata.map(each => {
    answers = F64(each.answers)
    fade = stratified.fade(answers)
    own = each.moments[measure].real_variance()
    variance = max(if own > 0.0 { own } else { typical * fade }, guess * guess * fade)

    Sample {
      weight: F64(each.group.size) / population,
      size: F64(each.group.size),
      answers,
      variance,
      own_variance: own,
    }
  })
}
