// Series with a reading that's far from the rest, such as a logger's code for "no data".

import random
import trends { Options, Series, Shape, best_match, fall, rise, wildcard }
import ./cases { Case, expect_scores, random_case }
import ./helpers { match_of }
import ./model

test "a peak scores the same after a very low reading, with or without a constant added" {
  shape = Shape.of([wildcard().at_most(1), rise(), fall()])
  options = Options { value_scale: 1.0 }
  peak: List<F64> = [0.0, 0.13, 0.21, 0.3, 0.22, 0.1, 0.0]
  expected = match_of(shape, Series.evenly_spaced("a", [0.0] + peak), options).score

  (low, shift) = (each(-1e15, -3.4e38), each(0.0, 0.06))
  series = Series.evenly_spaced("a", ([low] + peak).map(value => value + shift))
  expect match_of(shape, series, options).score.is_near(expected, 1e-9)
}

test "a line of small values keeps its slope on a very tall chart" {
  (first, value_scale) = each<(F64, F64?)>((F64.max_value(), none), (0.0, F64.max_value()))
  series = Series.evenly_spaced("a", [first, 1e-16, 2e-16, 3e-16])
  found = match_of(Shape.of([wildcard().at_most(1), rise()]), series, Options { value_scale })
  expect found.segments[1].slope.is_near(1e-16, 1e-28)
}

test "the scores are the model's, however far off one reading is" (seed: Int) {
  Case { groups, series, options } = random_case(seed, 14)
  if series.size() == 0 { return }

  // Midway along a segment, a huge reading cancels out of the slope and leaves only rounding error.
  // The segment scores 0 either way, but a comparison with it would have no one right answer.
  var rng = random.new(seed), values = series.values.map(value => value / 3.0)
  at = if Shape.new(groups).parts.all(part => part.comparisons.is_empty()) {
    rng.below(values.size)
  } else {
    rng.below(2) * (values.size - 1)
  }

  values[at] = each(-1.0, 1.0) * 10.0.powi(rng.between(3, 90))
  example = Case {
    groups,
    series: Series.new("a", series.times, values),
    options: Options { ..options, value_scale: 2.0 },
  }

  found = best_match(Shape.new(groups), example.series, example.options)
  expect_scores(found, example, model.best_score_by_parts(groups, example.series, example.options))
}

test "a line is exact for the size of its own values, whatever else is on the chart" (seed: Int) {
  Case { groups, series, options } = random_case(seed, 14)
  if series.size() == 0 { return }

  var rng = random.new(seed)
  unit = 10.0.powi(rng.between(-200, 200))
  var values = series.values.map(value => unit * value)
  values[rng.below(values.size)] = each(-1e300, 0.0, 1e300)
  uneven = Series.new("a", series.times, values)

  scaled = Options { ..options, value_scale: each(none, 1e300) }
  best = best_match(Shape.new(groups), uneven, scaled) else return
  for segment in best.segments {
    line = model.line_through(uneven, segment.first, segment.last)
    tolerance = 1e-12 * values[segment.first..segment.last + 1].sum(value => value.abs())
    expect segment.slope.is_near(line.slope, tolerance)
    expect segment.start_value.is_near(line.start_value, tolerance)
    expect segment.end_value.is_near(line.end_value, tolerance)
  }
}
