test "evenly spaced readings are numbered from 0" {
  series = Series.evenly_spaced("a", [5.0, 3.0, 4.0])
  expect series.times == [0, 1, 2] and series.values == [5.0, 3.0, 4.0]
}

test "a series may be too short to match anything" {
  expect Series.evenly_spaced("a", []).size() == 0
  expect Series.new("a", [Int.min_value()], [1.0]).size() == 1
}

test "a value that isn't finite is refused" {
  bad = each(F64.nan(), F64.infinity(), -F64.infinity())
  expect Series.evenly_spaced("a", [1.0, bad]) fails SeriesError { problem: :not_finite(1), .. }
}

test "times have to increase" {
  time = each(4, 5)
  expect Series.new("a", [0, 5, time], [1.0, 1.0, 1.0]) fails SeriesError {
    problem: :out_of_order(2),
    ..,
  }
}

test "each value needs a time" {
  expect Series.new("a", [0], [1.0, 2.0]) fails SeriesError { problem: :sizes_differ, .. }
}

test "the span has to fit in an Int" {
  expect Series.new("a", [0, Int.max_value()], [1.0, 2.0]).size() == 2
  expect Series.new("a", [-1, Int.max_value()], [1.0, 2.0]) fails SeriesError {
    problem: :span_overflows,
    ..,
  }
}

test "an error names the series and the reading" {
  error = SeriesError { name: "sales", problem: :out_of_order(2) }
  expect "{error}" == "series sales: time 2 isn't later than the one before it"
}
