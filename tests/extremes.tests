// Extreme values and settings, and series with a reading that's far from the rest, such as a
// logger's code for "no data".

import random
import trends { Options, Series, Shape, best_match, fall, flat, occurrences_in, rise, wildcard }
import ./cases { Case, expect_scores, random_case }
import ./helpers { match_of, summaries }
import ./model
import ./samples { tank }

test "one bad reading hides every event, unless the value scale is set" {
  var logged = copy tank(15, _ => 1.0).values
  logged[1000] = -9999.0
  series = Series.evenly_spaced("a", logged)
  shape = Shape.of([rise().at_most(100), flat().at_most(100), fall().at_most(100)])
  expect occurrences_in(shape, series, 0.85, Options { time_scale: 200 }).is_empty()

  found = occurrences_in(shape, series, 0.85, Options { time_scale: 200, value_scale: 1.0 })
  expect summaries(found)
    == List.filled_by(15, at => "1.00 at {[20, 70, 130, 180].map(time => 200 * at + time)}")
}

test "a peak scores the same after a very low reading, with or without a constant added" {
  shape = Shape.of([wildcard().at_most(1), rise(), fall()])
  options = Options { value_scale: 1.0 }
  peak: List<F64> = [0.0, 0.13, 0.21, 0.3, 0.22, 0.1, 0.0]
  expected = match_of(shape, Series.evenly_spaced("a", [0.0] + peak), options).score

  (low, shift) = (each(-1e15, -3.4e38), each(0.0, 0.06))
  series = Series.evenly_spaced("a", ([low] + peak).map(value => value + shift))
  expect match_of(shape, series, options).score.is_near(expected, 1e-9)
}

test "a line of small values keeps its slope on a very tall chart" {
  (first, value_scale) = each<(F64, F64?)>((F64.max_value(), none), (0.0, F64.max_value()))
  series = Series.evenly_spaced("a", [first, 1e-16, 2e-16, 3e-16])
  found = match_of(Shape.of([wildcard().at_most(1), rise()]), series, Options { value_scale })
  expect found.segments[1].slope.is_near(1e-16, 1e-28)
}

test "the scores are the model's, however far off one reading is" (seed: Int) {
  Case { groups, series, options } = random_case(seed, 14)
  if series.size() == 0 { return }

  // Midway along a segment, a huge reading cancels out of the slope and leaves only rounding error.
  // The segment scores 0 either way, but a comparison with it would have no one right answer.
  var rng = random.new(seed), values = series.values.map(value => value / 3.0)
  at = if Shape.new(groups).parts.all(part => part.comparisons.is_empty()) {
    rng.below(values.size)
  } else {
    rng.below(2) * (values.size - 1)
  }

  values[at] = each(-1.0, 1.0) * 10.0.powi(rng.between(3, 90))
  example = Case {
    groups,
    series: Series.new("a", series.times, values),
    options: Options { ..options, value_scale: 2.0 },
  }

  found = best_match(Shape.new(groups), example.series, example.options)
  expect_scores(found, example, model.best_score_by_parts(groups, example.series, example.options))
}

test "a line is exact for the size of its own values, whatever else is on the chart" (seed: Int) {
  Case { groups, series, options } = random_case(seed, 14)
  if series.size() == 0 { return }

  var rng = random.new(seed)
  unit = 10.0.powi(rng.between(-200, 200))
  var values = series.values.map(value => unit * value)
  values[rng.below(values.size)] = each(-1e300, 0.0, 1e300)
  uneven = Series.new("a", series.times, values)

  scaled = Options { ..options, value_scale: each(none, 1e300) }
  best = best_match(Shape.new(groups), uneven, scaled) else return
  for segment in best.segments {
    line = model.line_through(uneven, segment.first, segment.last)
    tolerance = 1e-12 * values[segment.first..segment.last + 1].sum(value => value.abs())
    expect segment.slope.is_near(line.slope, tolerance)
    expect segment.start_value.is_near(line.start_value, tolerance)
    expect segment.end_value.is_near(line.end_value, tolerance)
  }
}

test "any finite readings can be searched" (seed: Int, readings: List<(Int, F64)>) {
  // The times are halved so that their span fits in an Int.
  finite = readings.filter(reading => reading.1.is_finite())
  var kept = finite.map(((time, value)) => (time >> 1, value)).sorted_by(reading => reading.0)
  kept.dedup_by(reading => reading.0)
  kept.truncate(12)
  series = Series.new("a", kept.map(reading => reading.0), kept.map(reading => reading.1))
  Case { groups, options, .. } = random_case(seed, 0)
  found = best_match(Shape.new(groups), series, Options { ..options, value_scale: none })
  if found is some(best) {
    expect best.segments.all(segment => 0.0 <= segment.score <= 1.0)
  }
}

// A score that came out as a NaN would lose every comparison, and so hide a division that fits.
test "whether a series fits doesn't depend on its values, scales, noise, factors or amounts" (
  seed: Int,
) {
  Case { groups, series, options } = random_case(seed, 12)
  fits = best_match(Shape.new(groups), series, options) is not none

  var rng = random.new(seed)
  sizes = [F64.from_bits(1), 1e-300, 1e-99, 1e-9, 1.0, 1e9, 1e99, 1e300, F64.max_value()]
  values = series.values.map(_ => F64(rng.below(3) - 1) * sizes[rng.below(sizes.size)])
  var extreme = copy groups
  for edit group in extreme {
    for edit part in group.parts {
      for edit wish in part.comparisons {
        size = sizes[rng.below(sizes.size)]
        wish.times = if wish.relation is :as_steep { max(size, 1.0) } else { size }
      }
    }
  }

  if each(false, true) {
    for edit group in extreme {
      for edit part in group.parts {
        if part.trend is :rise(_) | :fall(_) { part.min_change = sizes[rng.below(sizes.size)] }
      }
    }
  }

  // The smallest scale is just enough for the search to accept.
  largest = max(values.map(value => value.abs()).max() else 0.0, 1e-200)
  scaled = Options {
    ..options,
    time_scale: each(none, 1, Int.max_value()),
    value_scale: each(none, largest / 4e99, F64.max_value()),
    noise: each(none, sizes[rng.below(sizes.size)]),
  }

  found = best_match(Shape.new(extreme), Series.new("a", series.times, values), scaled)
  expect (found is not none) == fits
  if found is some(best) {
    expect best.segments.all(segment => 0.0 <= segment.score <= 1.0)
  }
}
