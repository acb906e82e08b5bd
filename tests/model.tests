// Estimates, compared with a slow and plain version that keeps every answer.
import strata { Goal, Group, Measure, Segment, SegmentGoal, Survey }
import ../stats/student

// With so few choices, groups often answer in full, and their answers often agree.
type Few = Int where 0 <= it <= 3
type Values = List<[Few; 2]> where 1 <= it.size <= 14

data Sketch { values: Values, unasked: Few, nonresponses: Few }
data MeasureSketch { width: Few, is_relative: Bool, guess: Few, variation: Variation }

// How far apart a measure's values are.
table Variation | step: F64 {
  flat          | 0.0
  rounding      | 1e-15
  real          | 1.0
}

type Sketches = List<Sketch> where 1 <= it.size <= 4

// One group's answers for one measure.
data Column { size: F64, values: List<F64> }

fn mean_of(values: [F64]) -> F64 { values.sum() / F64(values.size) }

fn do_agree(values: [F64]) -> Bool {
  values.size == 1 or variance_of(values).sqrt() <= 1e-14 * mean_of(values).abs()
}

fn variance_of(values: [F64]) -> F64 {
  values.sum(value => (value - mean_of(values)).powi(2)) / F64(values.size - 1)
}

fn plain_mean(columns: [Column]) -> F64 {
  columns.sum(column => column.size * mean_of(column.values)) / columns.sum(column => column.size)
}

// Returns the standard error and the margin, by Cochran's formulas and the rules in NOTES.md. The
// bar is for some of the survey's columns, which borrow from all of them.
fn plain_error_bar(columns: [Column], survey: [Column], guess: F64, confidence: F64) -> (F64, F64) {
  if columns.all(column => F64(column.values.size) == column.size) { return (0.0, 0.0) }

  varied = survey.filter(column => not do_agree(column.values))
  pooled = varied.sum(column => column.size * variance_of(column.values))
  seen = if varied.is_empty() { 0.0 } else { pooled / varied.sum(column => column.size) }
  typical = max(seen, guess * guess)
  if typical == 0.0 { return (F64.infinity(), F64.infinity()) }

  var parts = List<Part>()
  for column in columns {
    n = F64(column.values.size)
    borrowed = typical * 10.0 / max(n, 10.0)
    shown = if do_agree(column.values) { borrowed } else { variance_of(column.values) }
    variance = max(shown, guess * guess * min(1.0, 10.0 / n))
    term = column.size * (column.size - n) * variance / n
    parts.push(Part { term, degrees: n - 1.0, loan: column.size * variance })
  }

  error = parts.sum(part => part.term).sqrt() / columns.sum(column => column.size)
  (error, error * student.multiplier(confidence, plain_degrees(parts)))
}

// What a group adds to the variance of the total, and its part in the variance that's borrowed.
data Part { term: F64, degrees: F64, loan: F64 }

fn satterthwaite(parts: [Part]) -> F64 {
  parts.sum(part => part.term).powi(2) / parts.sum(part => part.term.powi(2) / part.degrees)
}

// A group with one answer counts as having one degree, or as part of its lenders if that's fewer.
fn plain_degrees(parts: [Part]) -> F64 {
  lenders = parts.filter(part => part.degrees > 0.0)
  if lenders.is_empty() { return 1.0 }
  borrowed = parts.filter(part => part.degrees == 0.0).sum(part => part.term)
  lent = lenders.sum(part => part.loan)
  min(
    satterthwaite(parts.map(part => Part { ..part, degrees: max(part.degrees, 1.0) })),
    satterthwaite(lenders.map(part => Part {
      ..part,
      term: part.term + borrowed * part.loan / lent,
    })),
  )
}

fn is_close(found: F64, expected: F64) -> Bool {
  found == expected or (expected.is_finite() and (found - expected).abs() <= 1e-9 * expected.abs())
}

test "each measure's estimate agrees with a plain version, overall and in a segment" (
  sketches: Sketches,
  measure_sketches: [MeasureSketch; 2],
  percent: u8,
  are_in_segment: [Bool; 4],
) {
  confidence = (F64(percent) + 1.0) / 257.0
  groups = List.filled_by(sketches.size, i => {
    sketch = sketches[i]
    Group { name: "g{i}", size: sketch.values.size + sketch.nonresponses + 100 * sketch.unasked }
  })

  measures = List.filled_by(2, m => {
    sketch = measure_sketches[m]
    width = (F64(sketch.width) + 1.0) / 8.0
    goal = if sketch.is_relative { Goal.relative(width) } else { Goal.absolute(width) }
    Measure { name: "m{m}", goal, spread_guess: F64(sketch.guess) / 2.0 }
  })

  var survey = Survey.new(groups, measures, confidence), columns = List.filled(2, List<Column>())
  for i, sketch in sketches {
    answers = sketch.values.map(values => List.filled_by(2, m => {
      F64(1 + i) + F64(values[m]) * measure_sketches[m].variation.step
    }))

    survey.report(groups[i].name, answers, sketch.nonresponses, cost: 1)
    for m, edit column in columns {
      column.push(Column { size: F64(groups[i].size), values: answers.map(answer => answer[m]) })
    }
  }

  for m, measure in measures {
    estimate = survey.estimate(measure.name)
    mean = plain_mean(columns[m])
    (error, margin) = plain_error_bar(columns[m], columns[m], measure.spread_guess, confidence)
    expect is_close(estimate.mean, mean)
    expect is_close(estimate.standard_error, error)
    expect is_close(estimate.margin, margin)
    expect is_close(estimate.goal_margin, match measure.goal {
      :absolute(amount) => amount
      :relative(fraction) => fraction * mean
    })
  }

  chosen = List.filled_by(groups.size, i => i).filter(i => are_in_segment[i])
  if chosen.is_empty() { return }
  goals: List<SegmentGoal> = [SegmentGoal { measure: "m1", goal: :relative(0.25) }]
  survey.add_segment(Segment { name: "part", groups: chosen.map(i => "g{i}").reversed(), goals })
  for m, measure in measures {
    estimate = survey.segment_estimate("part", measure.name)
    own = chosen.map(i => columns[m][i])
    (error, margin) = plain_error_bar(own, columns[m], measure.spread_guess, confidence)
    expect is_close(estimate.mean, plain_mean(own))
    expect is_close(estimate.standard_error, error)
    expect is_close(estimate.margin, margin)
    expect match estimate.goal_margin {
      some(width) => m == 1 and is_close(width, 0.25 * plain_mean(own))
      none => m == 0
    }
  }
}
