// Segments that fall short of an amount all tie at 0, but differ in steepness, so a later
// comparison has thousands to choose from. The choice has to be the best one, and be quick,
// even if no part has a limit on its duration.

import math { tau }
import random { Rng }
import trends { Group, Options, Series, Shape, fall, flat, once, repeat, rise, wildcard }
import ./cases { Case, expect_best_by_parts }
import ./helpers { match_of, segment_scores }
import ./samples { with_noise }

// A wave from -1 to 1, which may start anywhere, and speed up or slow down.
fn wave(edit rng: Rng, size: Size) -> Series {
  (phase, skew) = (rng.float(), 2.0.pow(2.0 * rng.float() - 1.0))
  values = List.filled_by(size, at => (tau * (phase + (F64(at) / F64(size)).pow(skew))).cos())
  with_noise(Series.evenly_spaced("a", values), if rng.chance(0.3) { 0.02 } else { 0.0 }, 1)
}

// Shapes that compare with a rise by at least this amount.
fn shapes(amount: F64, within: F64) -> List<List<Group>> {
  (up, down) = (rise().named("up").by_at_least(amount), fall().as_steep_as("up", within))
  [
    [once([up, wildcard(), down])],
    [once([up, wildcard().lasting(2, 5), wildcard().at_most(40), down])],
    [once([up, flat(), down])],
    [once([up, fall().by_at_least(amount), down])],
    [once([up, wildcard(), fall().steeper_than("up", within)])],
    [once([up, flat(), fall().gentler_than("up", within)])],
    [repeat([up, flat(), down], 1, 2)],
    [repeat([up, wildcard(), down], 1, 2), once([flat()])],
  ]
}

// With these, hardly any of the rises can stand in for another.
fn exacting_shapes(amount: F64) -> List<List<Group>> {
  (up, down) = (rise().named("up").by_at_least(amount), fall().as_steep_as("up"))
  [
    [once([up, wildcard(), fall().as_steep_as("up", 1.0)])],
    [once([up, flat(), fall().as_steep_as("up", 1.0)])],
    [once([up, wildcard(), fall().steeper_than("up", 1.5).gentler_than("up", 0.5)])],
    [once([up, wildcard(), down, rise().as_steep_as("up")])],
    [once([up]), repeat([wildcard(), down], 1, 2)],
  ]
}

test "the best of the segments that fall short is found" (seed: Int) {
  var rng = random.new(seed)
  amount = 1.0 + 2.0 * rng.float()
  all_shapes = shapes(amount, each(1.0 + 0.1 * rng.float(), 1.25, 2.0)) + exacting_shapes(amount)
  groups = all_shapes[rng.below(all_shapes.size)]
  series = wave(edit rng, 20)
  options = Options { extent: if rng.chance(0.7) { :anywhere } else { :whole } }
  expect_best_by_parts(Case { groups, series, options })
}

// These have enough rises for the search to be split into bands.
test "the best of the segments that fall short is found where few can stand in for another" {
  groups = each(exacting_shapes(3.0))
  var rng = random.new(1)
  for _ in 0..3 {
    (series, options) = (wave(edit rng, 40), Options { extent: :anywhere })
    expect_best_by_parts(Case { groups, series, options })
  }
}

// A segment that's flanked may still be the only one that a short wildcard can reach from.
test "the best of the segments that fall short is found across a wildcard with any limit" (
  seed: Int,
) {
  var rng = random.new(seed)
  up = rise().named("up").by_at_least(3.0).at_most(1 + rng.below(6))
  down = fall().as_steep_as("up", 1.1 + 0.5 * rng.float()).at_most(6)
  groups: List<Group> = [once([up, wildcard().at_most(each(3, 5, 8)), down])]
  (series, options) = (wave(edit rng, 30), Options { extent: :anywhere })
  expect_best_by_parts(Case { groups, series, options })
}

test "a smooth year is quick, though its rise falls short of the amount" {
  temperatures = List.filled_by(365, day => 10.0 - 9.0 * (tau * F64(day) / 365.0).cos())
  up = rise().named("up").by_at_least(each(30.0, 20.0))
  shape = Shape.of([up, wildcard(), fall().as_steep_as("up", each(1.25, 1.0))])
  found = match_of(shape, Series.evenly_spaced("a", temperatures), Options { extent: :anywhere })
  expect found.score.to_fixed(2) == "0.50"
  expect segment_scores(found) == "0.00 1.00 1.00"
}

// A search that tried them in pairs would run out of steps.
test "a year is quick, whichever comparison reads a segment that falls short" {
  groups = each(shapes(3.0, 1.25) + exacting_shapes(3.0))
  var rng = random.new(1)
  for _ in 0..4 {
    found = match_of(Shape.new(groups), wave(edit rng, 365), Options { extent: :anywhere })
    expect found.segments[0].score == 0.0 and found.score > 0.0
  }
}
