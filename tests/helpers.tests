import strata { Survey }

// Reports answers to a survey that has one measure.
pub fn report(
  edit survey: Survey,
  group: Str,
  values: [F64],
  nonresponses: Int = 0,
  cost: Int = 0,
) {
  survey.report(group, values.map(value => List.filled(1, value)), nonresponses, cost)
}

pub fn counts(survey: Survey, budget: Int) -> List<Int> {
  survey.next_wave(budget).requests.map(request => request.count)
}
