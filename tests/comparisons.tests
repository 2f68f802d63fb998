// A part may be compared in steepness with an earlier one.

import random
import trends { Options, Part, Series, Shape, fall, flat, once, repeat, rise, search }
import ./helpers { match_of }
import ./samples { through }

// A peak that takes `up` to rise and `down` to fall.
fn peak(up: Int, down: Int) -> Series {
  through([(0, 0.0), (up, 1.0), (up + down, 0.0)], "{up}/{down}")
}

// Steps of the same height with flats between, whose rises take these times.
fn stairs(name: Str, durations: [Int]) -> Series {
  var corners: List<(Int, F64)> = [(0, 0.0)], time = 0
  for at, duration in durations {
    time += duration + 10
    corners.extend([(time - 10, F64(at + 1)), (time, F64(at + 1))])
  }

  through(corners, name)
}

test "a comparison decides among series of the same outline" {
  all_series = [peak(30, 10), peak(20, 20), peak(10, 30)]
  (second, expected) = each(
    (fall().steeper_than("up"), 0),
    (fall().as_steep_as("up"), 1),
    (fall().gentler_than("up"), 2),
  )

  found = search(Shape.of([rise().named("up"), second]), all_series)
  expect found.size == 3 and found[0].index == expected
  expect found[0].score > 0.999 and found[1].score < 0.99
}

test "a comparison that's missed lowers the score of the part that asks for it" {
  up = rise().named("up").lasting(20, 20)
  expect match_of(Shape.of([up, fall().steeper_than("up", 2.0)]), peak(20, 10)).score > 0.999

  found = match_of(Shape.of([up, fall().steeper_than("up", 4.0)]), peak(20, 10))
  expect found.segments.map(segment => segment.score.round_to(2)) == [1.0, 0.06]
}

test "each round can be compared with the one before" {
  shape = Shape.new([repeat([rise().named("step").steeper_than("step"), flat()], 3, 3)])
  found = search(shape, [stairs("slowing", [4, 8, 16]), stairs("quickening", [16, 8, 4])])
  expect found[0].name == "quickening" and found[0].score > 0.999
  expect found[0].breakpoints() == [0, 16, 26, 34, 44, 48, 58]
  expect found[1].score < 0.95
}

test "a comparison with an optional part that's absent is skipped" {
  shape = Shape.new([repeat([fall().named("dip")], 0, 1), once([rise().gentler_than("dip", 9.0)])])
  expect match_of(shape, through([(0, 0.0), (9, 1.0)])).score > 0.999
}

// The share of its score that a fall keeps when it's `ratio` times as steep as the rise before it.
fn credit_of(down: Part, ratio: F64) -> F64 {
  series = Series.evenly_spaced("a", [0.0, 1.0, 1.0 - ratio])
  compared = match_of(Shape.of([rise().named("up"), down]), series)
  alone = match_of(Shape.of([rise(), fall()]), series)
  compared.segments[1].score / alone.segments[1].score
}

test "a comparison is met up to the factor that was written, or else 1.25, and no further" {
  (down, limit, outward) = each(
    (fall().steeper_than("up"), 1.25, 0.99),
    (fall().steeper_than("up", 3.0), 3.0, 0.99),
    (fall().gentler_than("up"), 0.8, 1.01),
    (fall().gentler_than("up", 4.0), 0.25, 1.01),
    (fall().as_steep_as("up"), 0.8, 0.99),
    (fall().as_steep_as("up"), 1.25, 1.01),
    (fall().as_steep_as("up", 2.0), 0.5, 0.99),
    (fall().as_steep_as("up", 2.0), 2.0, 1.01),
  )

  expect credit_of(down, limit / outward) == 1.0
  expect credit_of(down, limit).is_near(1.0, 1e-9)
  expect credit_of(down, limit * outward).is_near(0.96, 0.002)
}

test "each of a part's comparisons counts, whatever is written after it" {
  // On a peak with equal sides, a factor of 2 is missed by half, which leaves a sixteenth.
  missed = fall().gentler_than("up", 2.0)
  (down, expected) = each(
    (missed.steeper_than("up", 2.0), 1.0 / 256.0),
    (missed.gentler_than("up", 2.0), 1.0 / 256.0),
    (missed.as_steep_as("up"), 1.0 / 16.0),
    (missed.named("down").at_least(1).at_most(1).lasting(1, 1), 1.0 / 16.0),
  )

  expect credit_of(down, 1.0).is_near(expected, 1e-9)
}

test "two level stretches are as steep as each other" {
  step = through([(0, 0.0), (20, 0.0), (30, 1.0), (50, 1.0)])
  found = match_of(Shape.of([flat().named("before"), rise(), flat().as_steep_as("before")]), step)
  expect found.breakpoints() == [0, 20, 30, 50] and found.score > 0.999
}

// This goes by the words in README.md, and not by the formula that the model shares.
test "a comparison that allows equal slopes costs nothing when it's met, at any slope" (seed: Int) {
  var rng = random.new(seed)
  factor = each(1.0, 1.0 + 4.0 * rng.float())
  later = each(
    flat().as_steep_as("a", factor),
    flat().steeper_than("a", 1.0 / factor),
    flat().gentler_than("a", 1.0 / factor),
  )

  slope = each(0.0, 10.0.powi(rng.between(-9, -1)) * rng.float())
  ratio = factor.pow(2.0 * rng.float() - 1.0)
  series = Series.evenly_spaced("a", [-slope, 0.0, slope * ratio])
  options = Options { time_scale: 1, value_scale: 1.0 }
  compared = match_of(Shape.of([flat().named("a"), later]), series, options)
  expect compared.score.is_near(match_of(Shape.of([flat(), flat()]), series, options).score, 1e-9)
}

test "a comparison is accepted just if some pair of slopes meets it" (seed: Int) {
  var rng = random.new(seed)
  factor = each(1.0, 0.999, 10.0.pow(2.0 * rng.float() - 1.0))
  (down, ratio, can_be_met) = each(
    (fall().steeper_than("up", factor), factor, true),
    (fall().gentler_than("up", factor), 1.0 / factor, true),
    (fall().as_steep_as("up", factor), 1.0, factor >= 1.0),
  )

  if can_be_met {
    expect credit_of(down, ratio).is_near(1.0, 1e-9)
  } else {
    expect Shape.of([rise().named("up"), down]) fails :bad_factor(1)
  }
}
