// A match's segments follow the shape, and obey its limits on duration.

import trends { Series, Shape, best_match, fall, flat, rise, wildcard }
import ./helpers { match_of }
import ./samples { through, with_noise }

fn mesa() -> Series { through([(0, 10.0), (50, 60.0), (90, 60.0), (100, 10.0)]) }

test "a clean series is divided at its corners" {
  found = match_of(Shape.of([rise(:slow), flat().named("top"), fall(:sharp)]), mesa())
  expect found.breakpoints() == [0, 50, 90, 100]
  expect found.score > 0.999 and found.segments.all(segment => segment.score > 0.999)
  expect found.segments.map(segment => segment.name) == [none, some("top"), none]

  drop = found.segments[2]
  expect drop.slope.is_near(-5.0, 1e-9)
  expect drop.start_value.is_near(60.0, 1e-9) and drop.end_value.is_near(10.0, 1e-9)
}

test "a noisy series is divided near its corners, and usually very near" {
  shape = Shape.of([rise(:slow), flat(), fall(:sharp)])
  var misses = List<Int>()
  for seed in 0..20 {
    found = match_of(shape, with_noise(mesa(), 2.0, seed))
    expect found.score > 0.9
    misses.push(max((found.breakpoints()[1] - 50).abs(), (found.breakpoints()[2] - 90).abs()))
  }

  expect misses.all(miss => miss < 10) and misses.count(miss => miss <= 3) >= 15
}

test "the part that's missing has the low score" {
  no_fall = through([(0, 0.0), (50, 1.0), (100, 1.0)])
  found = match_of(Shape.of([rise(), flat(), fall()]), no_fall)
  expect found.segments.map(segment => segment.score.round_to(2)) == [1.0, 1.0, 0.0]
  expect found.score.round_to(2) == 0.67
}

test "a wildcard takes up the rest, and has no say in the score" {
  found = match_of(Shape.of([wildcard(), fall(:sharp)]), through([(0, 0.0), (6, 1.0), (10, 0.0)]))
  expect found.breakpoints() == [0, 6, 10]
  expect found.score.round_to(2) == 0.25
  expect found.segments[0].score == 1.0 and found.score == found.segments[1].score
}

test "limits on duration are inclusive, and win over the corners" {
  expect match_of(Shape.of([rise(), flat().lasting(40, 40), fall()]), mesa()).breakpoints()
    == [0, 50, 90, 100]
  expect match_of(Shape.of([rise().at_most(45), flat(), fall().at_least(12)]), mesa()).breakpoints()
    == [0, 45, 88, 100]
}

test "a duration is in time, and not in readings" {
  series = Series.new("a", [0, 1, 2, 30], [0.0, 1.0, 2.0, 0.0])
  expect match_of(Shape.of([rise(), fall().at_least(28)]), series).breakpoints() == [0, 2, 30]
  expect best_match(Shape.of([rise(), fall().at_most(27)]), series) is none
}

test "a series that can't fit has no match" {
  expect best_match(Shape.of([rise().at_least(60), fall().at_least(41)]), mesa()) is none
  expect best_match(Shape.of([rise().at_most(60), fall().at_most(39)]), mesa()) is none

  too_few = Series.evenly_spaced("a", List.filled(each(0..3), 1.0))
  expect best_match(Shape.of([rise(), fall()]), too_few) is none
}

test "a constant series is flat, and doesn't rise" {
  constant = through([(0, 3.0), (9, 3.0)])
  expect match_of(Shape.of([flat()]), constant).score > 0.999
  expect match_of(Shape.of([rise()]), constant).score == 0.0
}

test "a part obeys both of its limits, whichever was written first" {
  up = each(rise().at_least(4).at_most(6), rise().at_most(6).at_least(4), rise().lasting(4, 6))
  for span in 1..10 {
    found = best_match(Shape.of([up]), through([(0, 0.0), (span, 1.0)]))
    expect (found is not none) == (4 <= span <= 6)
  }
}

test "a part with no limits may last any time" {
  series = Series.new("a", [0, each(1, Int.max_value())], [0.0, 1.0])
  expect best_match(Shape.of([each(rise(), fall(), flat())]), series) is not none
}
