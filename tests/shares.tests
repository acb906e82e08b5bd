// How a short budget is shared among goals.
import strata { Survey }
import ./helpers { counts }
import ./pilots { Pilot, piloted }
import ./utility { halves, with_goal }

const plenty = 1_000_000

fn homes(size: Int) -> Pilot { Pilot { size, values: halves(20.0, 40.0, 5) } }

const mills = Pilot { size: 200, values: halves(2000.0, 8000.0, 5) }

// The first two groups have one goal, and the third has another.
fn two_goals(first: Pilot, second: Pilot) -> Survey {
  var survey = piloted([first, second, homes(10_000)], 100.0)
  survey.add_segment(with_goal("East", ["g0", "g1"], :absolute(1.0)))
  survey.add_segment(with_goal("West", ["g2"], :absolute(1.0)))
  survey
}

test "a goal with a small group to ask in full doesn't starve another" {
  survey = two_goals(homes(9800), mills)
  expect counts(survey, plenty) == [386, 190, 402]
  expect counts(survey, 200) is [a, b, c] and a + b + c == 200 and 70 <= c <= 95 and b > 2 * a
}

test "nor does one with a group that's used up after two answers" {
  survey = two_goals(homes(9995), Pilot { size: 5, values: [400.0, 600.0], nonresponses: 3 })
  expect counts(survey, plenty) == [404, 0, 402]
  expect counts(survey, 400) is [180..=220, 0, 180..=220]
}
