// Two needs that share the middle one of three groups. Each is met when its Σ 1 / n is within 0.03.
fn chain(unit: F64) -> List<LocalNeed> {
  [LocalNeed([0, 1], [unit, unit]), LocalNeed([1, 2], [unit, unit])]
}

fn is_within_limit(answers: [F64]) -> Bool { answers.sum(count => 1.0 / count) <= 0.03 }

fn rounded(mix: Mix) -> List<F64> {
  List.filled_by(mix.costs.size, at => mix.answers(at).round())
}

test "a group that counts for two goals gets more, in any unit, and one that counts for none none" {
  needs = chain(each(1.0, 1e-200, 1e200))
  mix = Mix.balanced([1.0, 0.5, 1.0, 1.0], needs, (_, answers) => is_within_limit(answers))
  expect rounded(mix) == [50.0, 100.0, 50.0, 0.0]
}

test "topping up raises only the groups of a goal that falls short" {
  needs = chain(1.0)
  var mix = Mix.balanced([1.0, 0.5, 1.0], needs, (_, answers) => is_within_limit(answers))
  mix.top_up(needs, (need, answers) => need == 0 or answers[1] >= 60.0)
  expect rounded(mix) == [50.0, 110.0, 60.0]
}
