fn straight(change: F64, duration: F64) -> Line {
  Line { duration, slope: change / duration, scatter: 0.0 }
}

fn is_about(score: F64, expected: F64) -> Bool { score.is_near(expected, 1e-3) }

test "a straight line satisfies its own trend, and no other" {
  trends: List<Trend> = [:rise(:any_pace), :flat, :fall(:any_pace)]
  for i, change in [0.5, 0.0, -0.5] {
    for j, trend in trends {
      expect is_about(score(trend, straight(change, 0.4)), if i == j { 1.0 } else { 0.0 })
    }
  }
}

test "slow and sharp tell gentle lines from steep ones" {
  expect is_about(score(:rise(:slow), straight(1.0, 0.5)), 1.0)
  expect is_about(score(:rise(:slow), straight(1.0, 0.1)), 0.09)
  expect is_about(score(:fall(:sharp), straight(-1.0, 0.5)), 0.16)
  expect is_about(score(:fall(:sharp), straight(-1.0, 0.1)), 1.0)
}

test "a move or a flat that's barely visible barely counts" {
  expect is_about(score(:rise(:any_pace), straight(0.01, 0.5)), 0.1)
  expect is_about(score(:flat, straight(0.0, 0.01)), 0.1)
}

test "all of a straight stretch beats a piece of it" {
  expect score(:rise(:any_pace), straight(0.8, 0.4)) > score(:rise(:any_pace), straight(0.6, 0.3))
  expect score(:flat, straight(0.0, 0.4)) > score(:flat, straight(0.0, 0.3))
}

test "scatter lowers a score" {
  expect is_about(score(:rise(:any_pace), Line { duration: 1.0, slope: 1.0, scatter: 1.0 }), 0.5)
  expect score(:flat, Line { duration: 1.0, slope: 0.0, scatter: 1.0 }) < 0.2
}

test "a score is from 0 to 1" (trend: Trend) {
  line = Line {
    duration: each(1e-19, 0.3, 1e19),
    slope: each(-1e120, -2.0, 0.0, 1e-300, 7.0, 1e120),
    scatter: each(0.0, 0.1, 1e200),
  }

  expect 0.0 <= score(trend, line) <= 1.0
}
