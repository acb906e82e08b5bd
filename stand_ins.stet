// Holds a wave back from staking much on a spread that nobody has seen.
part of strata

// What a wave may ask for now, of all that's needed. A group's padded minimum is in the cart by
// now, and stays there.
fn Survey.held_back(self, needed: [Demand]) -> List<Demand> {
  require needed.size == @strata.size

  claim result.size == needed.size and every i, each in result { each.most <= needed[i].most }
  claim every scope in @scopes() { @is_held_back(result, scope) }

  var allowed = copy needed
  typicals = @typical_variances()
  for scope in @scopes() { @hold_back(edit allowed, scope, typicals) }
  allowed
}

fn Survey.hold_back(self, edit allowed: [Demand], scope: Scope, typicals: [F64?]) {
  proved require @fits(scope) and allowed.size == @strata.size
  proved require typicals.size == @measures.size
    and every measure, typical in typicals { identical(typical, @typical_variance(measure)) }

  claim every i, each in allowed { each.most <= (old allowed)[i].most }
  claim @is_held_back(allowed, scope)

  // As in `meets_goals`, the whole population isn't copied.
  strata = if scope.segment is none { @strata } else { @strata_at(scope.groups) }
  if strata.any(each => each.answers == 0) { return }
  for measure, wanted in scope.goals {
    invariant every earlier in 0..measure {
      every i, at in scope.groups {
        if @rests_on_stand_in(scope, earlier, i) { allowed[at].most <= 3 * @strata[at].asked() }
      }
    }

    goal = wanted else continue
    typical = typicals[measure] else continue
    if @figure(strata, measure, typicals[measure]).against(goal).meets_goal() { continue }
    limit_stand_ins(edit allowed, scope.groups, strata, @samples(strata, measure, typical))
  }
}

// The strata and the samples are those of the groups at these positions.
fn limit_stand_ins(edit allowed: [Demand], groups: [Size], strata: [Stratum], samples: [Sample]) {
  require groups.size == strata.size == samples.size

  claim every i, each in allowed { each.most <= (old allowed)[i].most }
  claim every i, at in groups {
    if samples[i].has_stand_in() { (allowed.get(at)?.most else 0) <= 3 * strata[i].asked() }
  }

  for i, at in groups {
    if not samples[i].has_stand_in() { continue }

    // A limit that's too large for an Int is more than any group has left.
    limit = strata[i].asked().checked_mul(3) else continue
    allowed[at].most = min(allowed[at].most, limit)
  }
}

// Each group that one of the scope's goals rests on gets at most three times as many as so far.
spec fn Survey.is_held_back(self, allowed: [Demand], scope: Scope) -> Bool {
  allowed.size == @strata.size and every measure in 0..@measures.size {
    every i, at in scope.groups {
      if @rests_on_stand_in(scope, measure, i) { allowed[at].most <= 3 * @strata[at].asked() }
    }
  }
}

// The scope's goal for this measure has an estimate and isn't met, and the group at this position
// in the scope has a stand-in for it.
spec fn Survey.rests_on_stand_in(self, scope: Scope, measure: Int, position: Int) -> Bool {
  if not (@fits(scope) and 0 <= measure < @measures.size) { return false }
  strata = @strata_at(scope.groups)
  goal = scope.goals[measure] else return false
  member = strata.get(position) else return false
  strata.all(each => each.answers > 0)
    and @has_stand_in(member, measure)
    and not @figure(strata, measure, @typical_variance(measure)).against(goal).meets_goal()
}

// The group's bar goes by a borrowed or guessed variance, and not by its own.
spec fn Survey.has_stand_in(self, member: Stratum, measure: Size) -> Bool {
  moments = member.moments.get(measure) else return false
  guess = @measures.get(measure)?.spread_guess else return false
  own = moments.variance() else 0.0
  @typical_variance(measure) is not none
    and (moments.do_agree() or own < guess * guess * min(10.0 / F64(member.answers), 1.0))
}
