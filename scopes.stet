// Scopes, which let the overall goals and a segment's be treated alike.
part of strata

// Some of a survey's groups, and the goals that the user has set for just those.
type Scope {
  // This is none for the whole population.
  segment: Text?,
  // Their positions in the survey, in rising order.
  groups: List<Size>,
  // One for each measure.
  goals: List<Goal?>,
}

// The whole population, and then each segment that has a goal, in the order that they were added.
fn Survey.scopes(self) -> List<Scope> {
  claim result.size > 0 and identical(result[0], @whole())
  claim every _, scope in @segments_with_goals {
    any each in result { identical(each, scope) }
  }

  claim every each in result {
    identical(each, @whole()) or any _, scope in @segments_with_goals { identical(each, scope) }
  }

  claim every scope in result { @fits(scope) }

  [@whole()] + @segments_with_goals.values()
}

fn Survey.whole(self) -> Scope {
  claim is_everyone(result.groups, @strata.size)
  claim result.goals.size == @measures.size
  claim every at, measure in @measures { identical(result.goals[at], some(measure.goal)) }

  Scope {
    segment: none,
    groups: List.filled_by(@strata.size, at => at),
    goals: @measures.map(measure => some(measure.goal)),
  }
}

// The scope fits the survey's measures and groups, and if it isn't a segment, it has every group.
spec fn Survey.fits(self, scope: Scope) -> Bool {
  scope.goals.size == @measures.size
    and (every at in scope.groups { at < @strata.size })
    and (scope.segment is not none or is_everyone(scope.groups, @strata.size))
}

spec fn is_everyone(groups: [Size], count: Int) -> Bool {
  groups.size == count and every i, at in groups { at == i }
}

// Copies of the groups at these positions.
fn Survey.strata_at(self, groups: [Size]) -> List<Stratum> {
  proved require every at in groups { at < @strata.size }

  claim never panics
  claim result.size == groups.size
    and every i, at in groups { at < @strata.size and identical(result[i], @strata[at]) }

  claim if is_everyone(groups, @strata.size) { identical(result, @strata) }

  groups.map(at => @strata[at])
}
