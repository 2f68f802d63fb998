// Adding a constant to a series doesn't change its score beyond rounding.

import trends { Options, Shape, best_match, fall, flat, repeat, rise }
import ./cases {
  Case, marked_case, random_case, with_amounts, with_or_without_amounts, with_stated_noise,
}
import ./helpers { match_of }
import ./samples { changed, late_crash, working_days }

test "adding a constant without rounding changes no score, breakpoint or slope" (
  seed: Int,
  shift: i32,
) {
  Case { groups, series, options } = with_or_without_amounts(random_case(seed, 24), seed)
  before = best_match(Shape.new(groups), series, options)
  after = best_match(Shape.new(groups), changed(series, value => value + F64(shift)), options)
  expect before?.score == after?.score
  expect before?.breakpoints() == after?.breakpoints()
  expect before.map(best => best.segments.map(segment => segment.slope))
    == after.map(best => best.segments.map(segment => segment.slope))
}

test "adding a constant without rounding changes no occurrence" (seed: Int, shift: i32) {
  example = with_or_without_amounts(marked_case(seed, 24), seed)
  shifted = Case { ..example, series: changed(example.series, value => value + F64(shift)) }
  expect shifted.find(0.3).map(it => (it.score, it.breakpoints(), it.core_start, it.core_end))
    == example.find(0.3).map(it => (it.score, it.breakpoints(), it.core_start, it.core_end))
}

test "adding any constant changes a score by no more than rounding" (seed: Int, tenths: i16) {
  Case { groups, series, options } = random_case(seed, 24)
  uneven = changed(series, value => value / 3.0)
  shifted = changed(uneven, value => value + F64(tenths) / 10.0)
  before = best_match(Shape.new(groups), uneven, options)
  after = best_match(Shape.new(groups), shifted, options)
  expect (before is none) == (after is none)
  if before is some(a) and after is some(b) { expect a.score.is_near(b.score, 1e-9) }
}

// In thirds, a move that just reaches its amount is left a little to either side of it.
test "adding a constant changes a score only by rounding, with amounts that are just reached" (
  seed: Int,
  tenths: i16,
) {
  var example = with_amounts(random_case(seed, 24), seed)
  for edit group in example.groups {
    for edit part in group.parts { part.min_change /= 3.0 }
  }

  Case { groups, series, options } = example
  uneven = changed(series, value => value / 3.0)
  shifted = changed(uneven, value => value + F64(tenths) / 10.0)
  before = best_match(Shape.new(groups), uneven, options)
  after = best_match(Shape.new(groups), shifted, options)
  expect (before?.score else -1.0).is_near(after?.score else -1.0, 1e-9)
}

test "with a stated noise, a constant changes a score only by rounding, even on equal readings" (
  seed: Int,
  tenths: i16,
) {
  Case { groups, series, options } = with_stated_noise(random_case(seed, 24), seed)
  factor = each(1.0 / 3.0, 0.0)
  uneven = changed(series, value => factor * value)
  shifted = changed(uneven, value => value + F64(tenths) / 10.0)
  before = best_match(Shape.new(groups), uneven, options)
  after = best_match(Shape.new(groups), shifted, options)
  expect (before?.score else -1.0).is_near(after?.score else -1.0, 1e-9)
}

test "adding a constant changes a year's score by no more than rounding" {
  shape = each(
    Shape.of([rise(:slow), flat(), fall(:sharp)]),
    Shape.new([repeat([rise().named("up").steeper_than("up"), fall()], 1, 3)]),
  )

  series = each(late_crash(), working_days())
  options = Options { value_scale: each(none, 25.0) }
  before = match_of(shape, series, options).score
  for shift in [-273.15, 0.1, 1e6] {
    shifted = changed(series, value => value + shift)
    expect match_of(shape, shifted, options).score.is_near(before, 1e-9)
  }
}
