import ./shape { Relation }

fn straight(change: F64, duration: F64) -> Line {
  Line { duration, slope: change / duration, scatter: 0.0, value_range: change.abs() }
}

fn is_about(score: F64, expected: F64) -> Bool { score.is_near(expected, 1e-3) }

test "a straight line satisfies its own trend, and no other" {
  trends: List<Trend> = [:rise(:any_pace), :flat, :fall(:any_pace)]
  for i, change in [0.5, 0.0, -0.5] {
    for j, trend in trends {
      expect is_about(score(trend, straight(change, 0.4)), if i == j { 1.0 } else { 0.0 })
    }
  }
}

test "slow and sharp tell gentle lines from steep ones" {
  expect is_about(score(:rise(:slow), straight(1.0, 0.5)), 1.0)
  expect is_about(score(:rise(:slow), straight(1.0, 0.1)), 0.09)
  expect is_about(score(:fall(:sharp), straight(-1.0, 0.5)), 0.16)
  expect is_about(score(:fall(:sharp), straight(-1.0, 0.1)), 1.0)
}

test "a move or a flat that's barely visible barely counts" {
  expect is_about(score(:rise(:any_pace), straight(0.01, 0.5)), 0.1)
  expect is_about(score(:flat, straight(0.0, 0.01)), 0.1)
}

test "all of a straight stretch beats a piece of it" {
  expect score(:rise(:any_pace), straight(0.8, 0.4)) > score(:rise(:any_pace), straight(0.6, 0.3))
  expect score(:flat, straight(0.0, 0.4)) > score(:flat, straight(0.0, 0.3))
}

test "scatter lowers a score" {
  expect is_about(score(:rise(:any_pace), Line { ..straight(1.0, 1.0), scatter: 1.0 }), 0.5)
  expect score(:flat, Line { ..straight(0.0, 1.0), scatter: 1.0 }) < 0.2
}

test "a score is from 0 to 1" (trend: Trend) {
  line = Line {
    duration: each(1e-19, 0.3, 1e19),
    slope: each(-1e120, -2.0, 0.0, 1e-300, 7.0, 1e120),
    scatter: each(0.0, 0.1, 1e200),
    value_range: 1.0,
  }

  expect 0.0 <= score(trend, line) <= 1.0
}

test "a comparison gives full credit once it's met, and little if it's far off" {
  steeper = Link { part: 1, other: 0, relation: :steeper, times: 2.0 }
  expect [8.0, 4.0, 2.0].map(own => credit(steeper, own, 2.0)) == [1.0, 1.0, 0.0625]

  gentler = Link { ..steeper, relation: :gentler }
  expect [0.0, 1.0, 2.0].map(own => credit(gentler, own, 2.0)) == [1.0, 1.0, 0.0625]
  expect credit(each(steeper, gentler), 0.0, 0.0) == 0.0
}

test "a line needs a steepness of 0.01 to be steeper than a level one" {
  steeper = Link { part: 1, other: 0, relation: :steeper, times: 2.0 }
  expect [0.01, 0.005].map(own => credit(steeper, own, 0.0)) == [1.0, 0.0625]
}

test "no more credit is lost than the search allows for" (own: u8, other: u8, instead: u8) {
  relation = each(Relation.all)
  link = Link {
    part: 1,
    other: 0,
    relation,
    times: each(if relation is :as_steep { 1.0 } else { 0.8 }, 3.0),
  }

  unit = each(0.001, 0.1)
  (a, b, c) = (F64(own) * unit, F64(other) * unit, F64(instead) * unit)
  expect credit(link, a, c) - credit(link, a, b) <= most_credit_lost(link, b, c) + 1e-12
}

test "no steepness in a band gives more credit than the outlook allows for" (own: u8, other: u8) {
  link = Link { part: 1, other: 0, relation: each(Relation.all), times: each(1.0, 3.0) }
  unit = each(0.001, 0.1)
  (a, b) = (F64(own) * unit, F64(other) * unit)
  (low, high) = (b * each(0.0, 0.7, 1.0), each(b, 1.3 * b, F64.infinity()))
  expect credit(link, a, b) <= most_credit(link, a, low, high)
}
