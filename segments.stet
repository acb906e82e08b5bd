// Segments: named sets of groups, with estimates and goals of their own.
part of strata

// A segment as the user describes it. Segments may overlap, and may share a name with a group.
pub data Segment { name: Text, groups: List<Text>, goals: List<SegmentGoal> = [] }

// A relative goal is a fraction of the segment's own mean.
pub data SegmentGoal { measure: Text, goal: Goal }

// Why a segment can't be added. A case's text names the segment, group or measure at fault.
pub type SegmentError =
  | repeated_name(Text)
  | no_groups
  | unknown_group(Text)
  | repeated_group(Text)
  | unknown_measure(Text)
  | repeated_measure(Text)
  | bad_goal(Text)

SegmentError is Shown {
  fn text(self) -> Text {
    match self {
      :repeated_name(name) => "there's already a segment named {name}"
      :no_groups => "a segment needs at least one group"
      :unknown_group(name) => "there's no group named {name}"
      :repeated_group(name) => "the segment names the group {name} twice"
      :unknown_measure(name) => "there's no measure named {name}"
      :repeated_measure(name) => "the segment has two goals for {name}"
      :bad_goal(name) => "the segment's goal for {name} must be finite and above 0"
    }
  }
}

// Some of a survey's groups, and the goals that cover just those.
type Scope {
  // This is none for the whole population.
  segment: Text?,
  // Their positions in the survey, in rising order.
  groups: List<Size>,
  // One for each measure.
  goals: List<Goal?>,
}

// Adds a segment, at any time. It uses every report so far, so a survey that was done may stop
// being done.
pub fn Survey.add_segment(edit self, segment: Segment) fails SegmentError {
  claim if fails { identical(self, old self) }
  claim identical(self, Survey { ..old self, segments: @segments })

  if @segments.has(segment.name) { fail :repeated_name(segment.name) }
  scope = Scope {
    segment: segment.name,
    groups: @positions_of(segment.groups),
    goals: @goals_by_measure(segment.goals),
  }

  @segments[segment.name] = scope
}

fn Survey.positions_of(self, groups: [Text]) -> List<Size> fails SegmentError {
  if groups.is_empty() { fail :no_groups }
  var positions = Set<Size>()
  for name in groups {
    position = @positions.get(name) else fail :unknown_group(name)
    if positions.has(position) { fail :repeated_group(name) }
    positions.add(position)
  }

  positions.keys().sorted()
}

fn Survey.goals_by_measure(self, goals: [SegmentGoal]) -> List<Goal?> fails SegmentError {
  var found = List<Goal?>.filled(@measures.size, none)
  for each in goals {
    name = each.measure
    at = @measures.find_where(measure => measure.name == name) else fail :unknown_measure(name)
    if found[at] is not none { fail :repeated_measure(name) }
    if not each.goal.is_usable() { fail :bad_goal(name) }
    found[at] = each.goal
  }

  found
}

// Copies of the groups at these positions.
fn Survey.strata_at(self, groups: [Size]) -> List<Stratum> { groups.map(at => @strata[at]) }

pub data SegmentEstimate {
  mean: F64,
  // As in an Estimate, this is infinite while nothing is known of the measure's spread.
  margin: F64,
  standard_error: F64,
  // The widest margin that meets the segment's goal for the measure, if it has one.
  goal_margin: F64?,
}

pub data UnknownSegment { name: Text }

UnknownSegment is Shown {
  fn text(self) -> Text { "there's no segment named {@name}" }
}

// Estimates a measure's average over a segment. Only the segment's own groups need an answer.
pub fn Survey.segment_estimate(self, segment: Str, measure: Str) -> SegmentEstimate
    fails UnknownSegment | EstimateError {
  scope = @segments.get(segment) else fail UnknownSegment { name: segment }
  index = @measures.find_where(each => each.name == measure)
    else fail EstimateError.unknown_measure(measure)

  strata = @strata_at(scope.groups)
  if strata.first_where(each => each.answers == 0) is some(silent) {
    fail EstimateError.no_answers(silent.group.name)
  }

  figure = @figure(strata, index, @typical_variance(index))
  SegmentEstimate {
    mean: figure.mean,
    margin: figure.margin,
    standard_error: figure.standard_error,
    goal_margin: scope.goals[index].map(goal => figure.against(goal).goal_margin),
  }
}
