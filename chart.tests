import random

fn lines_of(series: Series, first: Size) -> List<Line> {
  var lines = List<Line>()
  Chart.new(series).fit_from(first, series.size() - 1, edit lines)
  lines
}

test "a straight series is the chart's diagonal" {
  lines = lines_of(Series.new("a", [10, 20, 50], [7.0, 9.0, 15.0]), 0)
  expect lines.map(line => line.duration) == [0.25, 1.0]
  expect lines.all(line => line.slope.is_near(1.0, 1e-12) and line.scatter < 1e-12)
}

test "a peak is level, with a lot of scatter" {
  line = lines_of(Series.evenly_spaced("a", [0.0, 3.0, 0.0]), 0)[1]
  expect line.slope == 0.0 and line.scatter.is_near(12.0 * 2.0 / 9.0, 1e-12)
}

test "a constant series is level" {
  lines = lines_of(Series.evenly_spaced("a", [4.0, 4.0, 4.0]), 0)
  expect lines.all(line => line.slope == 0.0 and line.scatter == 0.0)
}

test "a fitted line is in the series' own units" {
  series = Series.new("a", [0, 100, 102, 104, 106], [-50.0, 1.0, 3.0, 2.0, 6.0])
  fitted = Chart.new(series).fitted(1, 4)
  expect fitted.slope.is_near(0.7, 1e-12)
  expect fitted.start_value.is_near(0.9, 1e-12) and fitted.end_value.is_near(5.1, 1e-12)
}

test "a short segment far from the origin keeps its digits" {
  late = 1_000_000_000_000_000_000
  series = Series.new("a", [0, late, late + 1, late + 2], [1e12, 1e12, 1e12 + 1.0, 1e12 + 2.0])
  expect (lines_of(series, 1)[1].slope / 5e17).is_near(1.0, 1e-12)
}

test "the largest and smallest values can be charted" {
  top = each(F64.max_value(), F64.from_bits(1))
  line = lines_of(Series.evenly_spaced("a", [-top, 0.0, top]), 0)[1]
  expect 1.0 <= line.slope <= 2.0 and line.scatter < 1e-12
}

test "noise is told apart from corners" {
  expect Chart.new(Series.evenly_spaced("a", [0.0, 1.0, 0.0, 1.0, 0.0, 1.0, 0.0])).noise == 0.0

  clean = List.filled_by(2000, at => F64(min(at, 1000)))
  expect Chart.new(Series.evenly_spaced("a", clean)).noise < 1e-12

  var rng = random.new(1)
  series = Series.evenly_spaced("a", clean.map(value => value + 20.0 * rng.normal()))
  chart = Chart.new(series)
  expect 18.0 < chart.noise * chart.value_unit < 22.0
}

test "a fitted line keeps its digits when another reading is far below it" {
  series = Series.evenly_spaced("a", [each(-1e12, -1e20, -3.4e38), 1.1, 2.2, 3.3])
  fitted = Chart.new(series).fitted(1, 3)
  expect fitted.slope.is_near(1.1, 1e-12)
  expect fitted.start_value.is_near(1.1, 1e-12) and fitted.end_value.is_near(3.3, 1e-12)
}

test "a line can be fitted from the lowest value to the highest" {
  top = F64.max_value()
  fitted = Chart.new(Series.new("a", [0, 4], [-top, top])).fitted(0, 1)
  expect fitted == Fitted { slope: top / 2.0, start_value: -top, end_value: top }
}
