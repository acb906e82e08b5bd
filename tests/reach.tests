// Goals whose bar is narrowest well before everyone has been asked.
import ./helpers { counts }
import ./pilots { Pilot, margin_after, piloted }
import ./utility { halves, with_goal }

const plenty = 1_000_000

// The more homes answer, the more of the error rests on the plants' one degree of freedom.
const town: List<Pilot> = [
  Pilot { size: 995, values: halves(20.0, 40.0) },
  Pilot { size: 5, values: [400.0, 600.0], nonresponses: 3 },
]

test "a goal that some more answers would meet is on track, though asking everyone would miss it" {
  (goal, needed) = each((3.0, 29), (4.5, 3), (2.0, 94))
  survey = piloted(town, goal)
  estimate = survey.estimate("kwh")
  expect estimate.mean.to_fixed(2) == "32.35" and estimate.margin.to_fixed(3) == "4.785"
  expect counts(survey, plenty) == [needed, 0] and survey.next_wave(plenty).funding == :complete
  expect survey.outlook() == :on_track(F64(needed))
}

test "so is a segment's" {
  var survey = piloted(town, 100.0)
  survey.add_segment(with_goal("Both", ["g0", "g1"], :absolute(3.0)))
  expect counts(survey, plenty) == [29, 0] and survey.goals()[1].state == :on_track
}

test "a goal that's really out of reach is chased to within a tenth of the best margin" {
  expect margin_after(town, [309, 0]).to_fixed(3) == "1.485"
  expect margin_after(town, [975, 0]).to_fixed(3) == "4.921"
  survey = piloted(town, 1.0)
  expect counts(survey, plenty) == [174, 0] and survey.outlook() == :out_of_reach(174.0)
}
