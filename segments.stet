// Segments: named sets of groups, with estimates and goals of their own.
part of strata

// A segment as the user describes it. Segments may overlap, and may share a name with a group.
pub data Segment { name: Text, groups: List<Text>, goals: List<SegmentGoal> = [] }

// A relative goal is a fraction of the segment's own mean.
pub data SegmentGoal { measure: Text, goal: Goal }

// Why a segment can't be added. A case's text names the segment, group or measure at fault.
pub type SegmentError =
  | repeated_name(Text)
  | no_groups
  | unknown_group(Text)
  | repeated_group(Text)
  | unknown_measure(Text)
  | repeated_measure(Text)
  | bad_goal(Text)

SegmentError is Shown {
  fn text(self) -> Text {
    match self {
      :repeated_name(name) => "there's already a segment named {name}"
      :no_groups => "a segment needs at least one group"
      :unknown_group(name) => "there's no group named {name}"
      :repeated_group(name) => "the segment names the group {name} twice"
      :unknown_measure(name) => "there's no measure named {name}"
      :repeated_measure(name) => "the segment has two goals for {name}"
      :bad_goal(name) => "the segment's goal for {name} must be finite and above 0"
    }
  }
}

// Adds a segment, at any time. It uses every report so far, so a survey that was done may stop
// being done.
pub fn Survey.add_segment(edit self, segment: Segment) fails SegmentError {
  claim succeeds
    == ((old self).segment(segment.name) is none
      and (old self).can_cover(segment.groups)
      and are_valid_goals(segment.goals, @measures))
  claim if fails { identical(self, old self) }
  claim if succeeds {
    @segment(segment.name) is some(scope)
      and @are_positions_of(scope.groups, segment.groups)
      and are_goals_of(scope.goals, segment.goals, @measures)
  }

  claim every other: Text {
    other == segment.name or identical(@segment(other), (old self).segment(other))
  }

  claim differ_only_in_segments(old self, self)
  claim if segment.goals.is_empty() { identical(@segments_with_goals, old @segments_with_goals) }

  if @segment(segment.name) is not none { fail :repeated_name(segment.name) }
  scope = Scope {
    segment: segment.name,
    groups: @positions_of(segment.groups),
    goals: @goals_by_measure(segment.goals),
  }

  if segment.goals.is_empty() {
    @segments_without_goals[segment.name] = scope
  } else {
    @segments_with_goals[segment.name] = scope
  }
}

fn Survey.segment(self, name: Str) -> read Scope? {
  @segments_with_goals.get(name) else @segments_without_goals.get(name)
}

spec fn differ_only_in_segments(before: Survey, after: Survey) -> Bool {
  identical(after.strata, before.strata)
    and identical(after.positions, before.positions)
    and after.population == before.population
    and identical(after.measures, before.measures)
    and identical(after.confidence, before.confidence)
}

fn Survey.positions_of(self, groups: [Text]) -> List<Size> fails SegmentError {
  claim succeeds == @can_cover(groups)
  claim if succeeds { @are_positions_of(result, groups) }

  if groups.is_empty() { fail :no_groups }
  var positions = Set<Size>()
  for done, name in groups {
    invariant every at in positions {
      at < @strata.size and groups[..done].has(@strata[at].group.name)
    }

    position = @positions.get(name) else fail :unknown_group(name)
    if positions.has(position) { fail :repeated_group(name) }
    positions.add(position)
  }

  positions.keys().sorted()
}

spec fn Survey.can_cover(self, groups: [Text]) -> Bool {
  groups.size > 0 and every i, name in groups {
    @positions.has(name) and every earlier in 0..i { groups[earlier] != name }
  }
}

// Each group that's named is there, which leaves no room for another, or for one to be there twice.
spec fn Survey.are_positions_of(self, positions: [Size], groups: [Text]) -> Bool {
  positions.size == groups.size
    and every name in groups { @positions.get(name) is some(at) and positions.has(at) }
}

fn Survey.goals_by_measure(self, goals: [SegmentGoal]) -> List<Goal?> fails SegmentError {
  claim succeeds == are_valid_goals(goals, @measures)
  claim if succeeds { are_goals_of(result, goals, @measures) }

  var found = List<Goal?>.filled(@measures.size, none)
  for each in goals {
    name = each.measure
    at = @measures.find_where(measure => measure.name == name) else fail :unknown_measure(name)
    if found[at] is not none { fail :repeated_measure(name) }
    if not each.goal.is_usable() { fail :bad_goal(name) }
    found[at] = each.goal
  }

  found
}

spec fn are_valid_goals(goals: [SegmentGoal], measures: [Measure]) -> Bool {
  every i, each in goals {
    width = match each.goal {
      :absolute(amount) | :relative(amount) => amount
    }

    0.0 < width < F64.infinity()
      and (any measure in measures { measure.name == each.measure })
      and every earlier in 0..i { goals[earlier].measure != each.measure }
  }
}

// Each measure has the goal that was given for it, or none if none was.
spec fn are_goals_of(kept: [Goal?], goals: [SegmentGoal], measures: [Measure]) -> Bool {
  kept.size == measures.size and every at, measure in measures {
    (kept[at] is none) == (every each in goals { each.measure != measure.name })
      and every each in goals {
        if each.measure == measure.name { identical(kept[at], some(each.goal)) }
      }
  }
}

pub data SegmentEstimate {
  mean: F64,
  // As in an Estimate, this is infinite while nothing is known of the measure's spread.
  margin: F64,
  standard_error: F64,
  // The widest margin that meets the segment's goal for the measure, if it has one.
  goal_margin: F64?,
}

pub data UnknownSegment { name: Text }

UnknownSegment is Shown {
  fn text(self) -> Text { "there's no segment named {@name}" }
}

// Estimates a measure's average over a segment. Only the segment's own groups need an answer.
pub fn Survey.segment_estimate(self, segment: Str, measure: Str) -> SegmentEstimate
    fails UnknownSegment | EstimateError {
  spec position = @measures.find_where(each => each.name == measure)

  claim succeeds
    == (position is not none
      and @segment(segment) is some(scope)
      and every at in scope.groups { (@strata.get(at)?.answers else 0) > 0 })

  // It's the bar that the outlook goes by, and its weights are shares of the segment's members.
  claim if succeeds and position is some(at) and @segment(segment) is some(scope) {
    strata = @strata_at(scope.groups)
    identical(result.margin, @figure(strata, at, @typical_variance(at)).margin)
      and identical(result.mean, mean_by_size(strata, members_of(strata), at))
      and match scope.goals.get(at) else none {
        some(goal) => identical(result.goal_margin, some(widest_margin(goal, result.mean)))
        none => result.goal_margin is none
      }
  }

  scope = @segment(segment) else fail UnknownSegment { name: segment }
  index = @measures.find_where(each => each.name == measure)
    else fail EstimateError.unknown_measure(measure)

  if scope.groups.first_where(at => @strata[at].answers == 0) is some(silent) {
    fail EstimateError.no_answers(@strata[silent].group.name)
  }

  figure = @figure(@strata_at(scope.groups), index, @typical_variance(index))
  SegmentEstimate {
    mean: figure.mean,
    margin: figure.margin,
    standard_error: figure.standard_error,
    goal_margin: scope.goals[index].map(goal => figure.against(goal).goal_margin),
  }
}

// With what `add_segment` claims, this shows that adding a segment changes no other estimate.
pub proof fn segments_change_no_estimate(
  before: Survey,
  after: Survey,
  segment: Str,
  measure: Str,
) {
  require differ_only_in_segments(before, after)

  claim if before.estimate(measure) returns first {
    after.estimate(measure) returns second and identical(first, second)
  }

  claim if identical(after.segment(segment), before.segment(segment))
      and before.segment_estimate(segment, measure) returns first {
    if after.segment_estimate(segment, measure) returns second { identical(first, second) }
  }
}
