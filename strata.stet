// Steers each wave of a survey or simulation toward the groups where more samples shrink the error
// most, learning their spread, cost and response rate as it goes.

pub module

part aims, estimates, goals, outlook, plan, scopes, segments, stand_ins, waves

import ./allocation/cart { Cart, Demand }
import ./allocation/shares { Course }
import ./planner/apart
import ./planner/cover { Aim, Cover, are_parts_of, raises_only_for, unmet_covers }
import ./planner/demands { demand, ending_at }
import ./planner/frame { Frame }
import ./planner/narrowest
import ./planner/rescue
import ./planner/together
import ./stats/stratified { Sample }
import ./stratum { Count, Positive, Stratum }

pub type Group = stratum.Group

// How wide an error bar may be on each side of its estimate: an amount in the measure's own unit,
// or a fraction of the estimate, such as 0.05.
pub type Goal = absolute(F64) | relative(F64)

fn Goal.is_usable(self) -> Bool {
  match self {
    :absolute(amount) | :relative(amount) => amount > 0.0 and amount.is_finite()
  }
}

// Something that's measured on every member who answers.
pub data Measure {
  name: Text,
  goal: Goal,
  // A rough standard deviation, such as 0.5 for a yes or no, or 0 for no guess. A group's
  // variance counts as at least its square for ten answers, and 10 / n of that for n.
  spread_guess: F64 = 0.0,
}

// Why a survey can't be set up. A case's text is the name of the group or measure at fault.
pub type SetupError =
  | no_groups
  | no_measures
  | repeated_name(Text)
  | bad_size(Text)
  | bad_minimum(Text)
  | bad_cost(Text)
  | bad_response_guess(Text)
  | bad_wave_limit(Text)
  | bad_goal(Text)
  | bad_spread_guess(Text)
  | bad_confidence
  | population_too_large

SetupError is Shown {
  fn text(self) -> Text {
    match self {
      :no_groups => "a survey needs at least one group"
      :no_measures => "a survey needs at least one measure"
      :repeated_name(name) => "the name {name} is used twice"
      :bad_size(name) => "the size of {name} must be at least 1"
      :bad_minimum(name) => "the minimum of {name} must be at least 1"
      :bad_cost(name) => "the cost_guess and max_cost of {name} must be at least 1"
      :bad_response_guess(name) => "the response_guess of {name} must be above 0 and at most 1"
      :bad_wave_limit(name) => "the wave_limit of {name} must be at least 1"
      :bad_goal(name) => "the goal of {name} must be finite and above 0"
      :bad_spread_guess(name) => "the spread_guess of {name} must be between 0 and 1e100"
      :bad_confidence => "the confidence must be above 0 and below 1"
      :population_too_large => "the groups' sizes add up to more than an Int holds"
    }
  }
}

pub type Survey {
  strata: List<Stratum>,
  // Where each group's name is in strata.
  positions: Map<Text, Size>,
  population: Positive,
  measures: List<Measure>,
  confidence: F64,
  // By name, in the order that they were added. They're kept apart so that planning never reads
  // those without goals, which therefore can't change a wave.
  segments_with_goals: Map<Text, Scope>,
  segments_without_goals: Map<Text, Scope>,
}
  claim @population == @strata.sum(each => each.group.size)
  claim every name, at in @positions { at < @strata.size and @strata[at].group.name == name }
  claim every at, each in @strata { @positions.get(each.group.name) == at }
  claim are_valid_measures(@measures)
  claim every each in @strata { each.moments.size == @measures.size }
  claim every _, scope in @segments_with_goals {
    scope.segment is not none
      and scope.goals.size == @measures.size
      and every at in scope.groups { at < @strata.size }
  }
  claim every _, scope in @segments_without_goals { scope.goals.all(goal => goal is none) }

// Starts a survey. Its goals and error bars are all at the given confidence.
pub fn Survey.new(groups: [Group], measures: [Measure], confidence: F64 = 0.95) -> Survey
    fails SetupError {
  claim succeeds
    == (are_valid_groups(groups) and are_valid_measures(measures) and 0.0 < confidence < 1.0)
  claim if succeeds {
    identical(result.measures[..], measures) and identical(result.confidence, confidence)
  }

  claim if succeeds {
    result.strata.size == groups.size and every i, each in result.strata {
      identical(each.group, groups[i])
        and each.answers == each.nonresponses == each.spent == 0
        and every moments in each.moments { moments.is_empty() }
    }
  }

  if groups.is_empty() { fail :no_groups }
  check_measures(measures)
  if not (0.0 < confidence < 1.0) { fail :bad_confidence }

  var strata = List<Stratum>(), positions = Map<Text, Size>(), population = 0
  for position, group in groups {
    check_group(group)
    if positions.has(group.name) { fail :repeated_name(group.name) }
    positions[group.name] = position
    population = population.checked_add(group.size) else fail :population_too_large
    strata.push(Stratum.new(group, measures.size))
  }

  Survey {
    strata,
    positions,
    population,
    measures: copy measures,
    confidence,
    segments_with_goals: Map(),
    segments_without_goals: Map(),
  }
}

spec fn are_valid_groups(groups: [Group]) -> Bool {
  groups.size > 0
    and groups.sum(group => group.size) <= Int.max_value()
    and every i, group in groups {
      group.size >= 1
        and group.minimum >= 1
        and group.cost_guess >= 1
        and (group.max_cost else 1) >= 1
        and 0.0 < group.response_guess <= 1.0
        and (group.wave_limit else 1) >= 1
        and every earlier in 0..i { groups[earlier].name != group.name }
    }
}

spec fn are_valid_measures(measures: [Measure]) -> Bool {
  measures.size > 0 and every i, measure in measures {
    width = match measure.goal {
      :absolute(amount) | :relative(amount) => amount
    }

    0.0 < width < F64.infinity()
      and 0.0 <= measure.spread_guess <= 1e100
      and every earlier in 0..i { measures[earlier].name != measure.name }
  }
}

fn check_group(group: Group) fails SetupError {
  if group.size < 1 { fail :bad_size(group.name) }

  // Without an answer from every group, there could be no overall estimate.
  if group.minimum < 1 { fail :bad_minimum(group.name) }
  if group.cost_guess < 1 { fail :bad_cost(group.name) }
  if group.max_cost is some(cost) and cost < 1 { fail :bad_cost(group.name) }
  if not (0.0 < group.response_guess <= 1.0) { fail :bad_response_guess(group.name) }
  if group.wave_limit is some(limit) and limit < 1 { fail :bad_wave_limit(group.name) }
}

fn check_measures(measures: [Measure]) fails SetupError {
  claim succeeds == are_valid_measures(measures)

  if measures.is_empty() { fail :no_measures }
  var names = Set<Text>()
  for done, measure in measures {
    invariant every name in names {
      any earlier in measures[..done] { earlier.name == name }
    }

    if names.has(measure.name) { fail :repeated_name(measure.name) }
    names.add(measure.name)
    if not measure.goal.is_usable() { fail :bad_goal(measure.name) }
    if not (0.0 <= measure.spread_guess <= largest_value) { fail :bad_spread_guess(measure.name) }
  }
}

// Values beyond this are refused, since sums of their squares could overflow and spoil every later
// error bar.
pub const largest_value = 1e100

// Why a report is refused. An `answer` is a position in the report's list of answers.
pub type ReportError =
  | unknown_group(Text)
  | negative_nonresponses
  | negative_cost
  | too_many_members(left: Int)
  | total_cost_too_large
  | wrong_value_count(answer: Int)
  | bad_value(answer: Int)

ReportError is Shown {
  fn text(self) -> Text {
    match self {
      :unknown_group(name) => "there's no group named {name}"
      :negative_nonresponses => "the number of nonresponses can't be negative"
      :negative_cost => "the cost can't be negative"
      :too_many_members(left) => "the report has more members than the {left} left in the group"
      :total_cost_too_large => "the group's costs add up to more than an Int holds"
      :wrong_value_count(answer) => "answer {answer} must have one value for each measure"
      :bad_value(answer) => "answer {answer} has a value that isn't between -1e100 and 1e100"
    }
  }
}

// Records what came of asking some members of a group. Each answer has one value for each measure,
// in the measures' order, and the cost covers the nonresponses too. A report needn't match a wave,
// so it can bring in a pilot study, or a part of a wave. Members who are reported at no cost,
// before the group has spent anything, count for everything but cost.
pub fn Survey.report(edit self, group: Str, answers: [List<F64>], nonresponses: Int = 0, cost: Int)
    fails ReportError {
  claim succeeds == any each in old @strata {
    each.group.name == group and can_take(each, answers, nonresponses, cost)
  }

  claim if fails { identical(self, old self) }
  claim identical(self, Survey { ..old self, strata: @strata }) and @strata.size == old @strata.size
  claim if succeeds {
    every i, before in old @strata {
      if before.group.name == group {
        identical(@strata[i].group, before.group)
          and @strata[i].answers == before.answers + answers.size
          and @strata[i].nonresponses == before.nonresponses + nonresponses
          and @strata[i].spent == before.spent + cost
          and @strata[i].free_start == free_start_after(before, answers.size + nonresponses, cost)
          and stratum.has_taken_in(before, @strata[i], answers)
      } else {
        identical(@strata[i], before)
      }
    }
  }

  position = @positions.get(group) else fail :unknown_group(group)
  if nonresponses < 0 { fail :negative_nonresponses }
  if cost < 0 { fail :negative_cost }
  left = @strata[position].left()
  if nonresponses > left - answers.size { fail :too_many_members(left) }
  if @strata[position].spent.checked_add(cost) is none { fail :total_cost_too_large }
  for index, answer in answers {
    if answer.size != @measures.size { fail :wrong_value_count(index) }
    if not answer.all(value => value.abs() <= largest_value) { fail :bad_value(index) }
  }

  @strata[position].record(answers, nonresponses, cost)
}

// The group has the members for this report, and each answer has a usable value for each measure.
spec fn can_take(member: Stratum, answers: [List<F64>], nonresponses: Int, cost: Int) -> Bool {
  nonresponses >= 0
    and member.answers + answers.size + member.nonresponses + nonresponses <= member.group.size
    and 0 <= cost <= Int.max_value() - member.spent
    and every answer in answers {
      answer.size == member.moments.size and every value in answer { value.abs() <= 1e100 }
    }
}

// A free start is everyone before the first report that costs something, unless that has no
// members.
spec fn free_start_after(before: Stratum, members: Int, cost: Int) -> Int {
  if before.spent > 0 { return before.free_start }
  asked = before.answers + before.nonresponses
  if cost == 0 { asked + members } else if members > 0 { asked } else { 0 }
}

// What's known about one group.
pub data GroupSummary {
  name: Text,
  // Its share of the population, and so of every overall estimate.
  weight: F64,
  answers: Int,
  nonresponses: Int,
  // The members who haven't been asked.
  left: Int,
  spent: Int,
  response_rate: F64,
  // This includes what's spent on those who don't respond.
  cost_per_answer: F64,
  // For each measure, the mean, which takes one answer, and the standard deviation, which takes
  // two.
  means: List<F64?>,
  spreads: List<F64?>,
}

// Describes the groups, in the order that they were given.
pub fn Survey.groups(self) -> List<GroupSummary> {
  claim result.size == @strata.size and every i, each in @strata {
    result[i].name == each.group.name
      and identical(result[i].weight, F64(each.group.size) / F64(@population))
      and result[i].answers == each.answers
      and result[i].nonresponses == each.nonresponses
      and result[i].left == each.group.size - each.answers - each.nonresponses
      and result[i].spent == each.spent
  }

  @strata.map(each => GroupSummary {
    name: each.group.name,
    weight: @weight(each),
    answers: each.answers,
    nonresponses: each.nonresponses,
    left: each.left(),
    spent: each.spent,
    response_rate: each.response_rate(),
    cost_per_answer: each.cost_per_answer(),
    means: each.moments.map(moments => if each.answers > 0 { some(moments.mean) } else { none }),
    spreads: each.moments.map(moments => moments.variance().map(variance => variance.sqrt())),
  })
}

fn Survey.weight(self, member: Stratum) -> F64 { F64(member.group.size) / F64(@population) }
