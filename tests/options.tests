// The options for gaps, extent and scales.

import trends { Options, Series, Shape, best_match, fall, flat, rise, wildcard }
import ./helpers { match_of }
import ./samples { through, with_noise }

// A big peak with a gap of 10 in its rise, and then a small one.
fn interrupted() -> Series {
  Series.new("a", [0, 10, 20, 21, 22, 23, 24], [0.0, 10.0, 0.0, 1.0, 2.0, 1.0, 0.0])
}

test "a gap may be as long as the limit, and no longer" {
  shape = Shape.of([rise(), each(fall(), wildcard())])
  expect best_match(shape, interrupted(), Options { max_gap: 10 }) is not none
  expect best_match(shape, interrupted(), Options { max_gap: 9 }) is none
}

test "a match anywhere keeps to one side of a long gap" {
  options = Options { max_gap: 9, extent: :anywhere }
  expect match_of(Shape.of([rise(), fall()]), interrupted(), options).breakpoints() == [20, 22, 24]
  expect best_match(Shape.of([rise().at_least(5)]), interrupted(), options) is none
}

test "a match anywhere covers all of the stretch that fits" {
  series = through([(0, 5.0), (20, 0.0), (30, 9.0), (45, 9.0), (60, 2.0)])
  found = match_of(Shape.of([rise(), flat()]), series, Options { extent: :anywhere })
  expect found.breakpoints() == [20, 30, 45]
}

test "a spike in pure noise isn't as good as a real peak" {
  shape = Shape.of([rise(), fall()])
  options = Options { extent: :anywhere }
  seed = each(0..5)
  noise = with_noise(through([(0, 0.0), (80, 0.0)]), 1.0, seed)
  peak = with_noise(through([(0, 0.0), (30, 0.0), (40, 10.0), (50, 0.0), (80, 0.0)]), 1.0, seed)
  expect match_of(shape, noise, options).score < 0.8 < match_of(shape, peak, options).score
}

test "the scales set what's steep, and what's too small to count" {
  line = through([(0, 0.0), (10, 1.0)])
  sharp = Shape.of([rise(:sharp)])
  expect match_of(sharp, line).score < 0.05
  expect match_of(sharp, line, Options { time_scale: 50 }).score > 0.999
  expect match_of(sharp, line, Options { value_scale: 0.2 }).score > 0.999

  expect match_of(Shape.of([rise()]), line, Options { value_scale: 1000.0 }).score < 0.02
  expect match_of(Shape.of([flat()]), line, Options { value_scale: 1000.0 }).score > 0.999
}

test "options that make no sense are refused" {
  shape = Shape.of([rise()])
  expect best_match(shape, interrupted(), Options { max_gap: 0 }) fails :bad_max_gap
  expect best_match(shape, interrupted(), Options { time_scale: 0 }) fails :bad_time_scale
  expect best_match(shape, interrupted(), Options { value_scale: 1e-300 }) fails :scale_too_small(_)

  value_scale = each(0.0, -1.0, F64.nan(), F64.infinity())
  expect best_match(shape, interrupted(), Options { value_scale }) fails :bad_value_scale
}

test "a line is in the series' own units whatever the scales, even a wildcard's" {
  series = Series.new("a", [0, 100, 102, 104, 106], [-50.0, 1.0, 3.0, 2.0, 6.0])
  options = Options { time_scale: each(none, 1, 5000), value_scale: each(none, 0.01, 56.0, 900.0) }
  second = each(rise(), fall(), flat(), wildcard())
  segment = match_of(Shape.of([rise().at_most(100), second]), series, options).segments[1]
  expect segment.slope.is_near(0.7, 1e-12)
  expect segment.start_value.is_near(0.9, 1e-12) and segment.end_value.is_near(5.1, 1e-12)
}
