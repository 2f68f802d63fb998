// Series with a reading that's far from the rest, such as a logger's code for "no data".

import trends { Options, Series, Shape, fall, rise, wildcard }
import ./helpers { match_of }

test "a peak scores the same after a very low reading, with or without a constant added" {
  shape = Shape.of([wildcard().at_most(1), rise(), fall()])
  options = Options { value_scale: 1.0 }
  peak: List<F64> = [0.0, 0.13, 0.21, 0.3, 0.22, 0.1, 0.0]
  expected = match_of(shape, Series.evenly_spaced("a", [0.0] + peak), options).score

  (low, shift) = (each(-1e15, -3.4e38), each(0.0, 0.06))
  series = Series.evenly_spaced("a", ([low] + peak).map(value => value + shift))
  expect match_of(shape, series, options).score.is_near(expected, 1e-9)
}

test "a line of small values keeps its slope on a very tall chart" {
  (first, value_scale) = each<(F64, F64?)>((F64.max_value(), none), (0.0, F64.max_value()))
  series = Series.evenly_spaced("a", [first, 1e-16, 2e-16, 3e-16])
  found = match_of(Shape.of([wildcard().at_most(1), rise()]), series, Options { value_scale })
  expect found.segments[1].slope.is_near(1e-16, 1e-28)
}
