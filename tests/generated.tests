// Random shapes and series, compared with the model and with themselves.

import random
import trends {
  Comparison, Group, Options, Part, Segment, Series, Shape, best_match, fall, flat, occurrences_in,
  once, repeat, rise, wildcard,
}
import ./cases {
  Case, expect_best_by_parts, expect_best_of_all, random_case, random_series, with_amounts,
  with_context, with_or_without_amounts, with_stated_noise,
}
import ./helpers { match_of }
import ./model
import ./samples { changed }

// The most that any two of a segment's readings differ by.
fn range_of(segment: Segment, series: Series) -> F64 {
  readings = series.values[segment.first..segment.last + 1]
  readings.flat_map(a => readings.map(b => a - b)).max() else panic("a segment has readings")
}

test "the match is the best of all divisions, and is missing only if there are none" (seed: Int) {
  expect_best_of_all(random_case(seed, 8))
}

test "the match is the best of all divisions on series that are long enough to have noise" {
  for seed in 0..60 { expect_best_of_all(random_case(seed, 13)) }
}

// These have enough readings for many partial divisions to compete on one frontier.
test "the match is the best where comparisons pull against the best division without them" {
  up = rise().named("up")
  down = fall().named("down")
  groups: List<Group> = each(
    [once([up, wildcard(), fall().steeper_than("up", 3.0)])],
    [once([up, flat(), fall().as_steep_as("up")])],
    [once([up, down, rise().gentler_than("up", 2.0), fall().steeper_than("down", 2.0)])],
    [repeat([up.steeper_than("up", 2.0), down.gentler_than("down")], 1, 2)],
    [repeat([up.gentler_than("down", 2.0), down], 2, 2)],
    [once([up]), repeat([fall().as_steep_as("up")], 1, 4)],
  )

  var rng = random.new(7)
  for _ in 0..25 {
    expect_best_of_all(Case { groups, series: random_series(edit rng, 18) })
  }
}

test "the match is the best for a random shape with comparisons, on up to 14 readings" (seed: Int) {
  expect_best_by_parts(random_case(seed, 14))
}

test "the match is the best with comparisons across wildcards, on up to 30 readings" (seed: Int) {
  Case { series, options, .. } = random_case(seed, 30)
  var rng = random.new(seed)
  [a, b] = List.filled_by(2, _ => {
    least = rng.below(2) * rng.below(6)
    wildcard()
      .lasting(least, if rng.chance(0.7) { least + 1 + rng.below(8) } else { Int.max_value() })
  }) else panic("there are two")

  up = rise().named("up").at_most(5)
  down = each(fall().steeper_than("up", 3.0), fall().as_steep_as("up", 1.0)).at_most(5)
  groups: List<Group> = each(
    [once([a, up, b, down])],
    [once([up, a, b, down]), repeat([a], 0, 1)],
    [once([up]), repeat([a, down], 1, 2), once([b])],
  )

  expect_best_by_parts(Case { groups, series, options })
}

test "the match is the best with amounts counted" (seed: Int) {
  expect_best_of_all(with_amounts(random_case(seed, 8), seed))
  expect_best_by_parts(with_amounts(random_case(seed, 14), seed))
}

test "the match is the best with a stated noise counted" (seed: Int) {
  expect_best_of_all(with_stated_noise(with_or_without_amounts(random_case(seed, 8), seed), seed))
  expect_best_by_parts(with_stated_noise(with_amounts(random_case(seed, 14), seed), seed))
}

// This doesn't go by the model. The other readings come after a gap that no segment may bridge.
test "with the noise and the scales stated, no other reading has a say in a score" (seed: Int) {
  Case { groups, series, options } = with_stated_noise(random_case(seed, 24), seed)
  stated = Options { ..options, max_gap: 5, extent: :anywhere, time_scale: 9, value_scale: 4.0 }

  // They're idle, or a short cycle, or wild.
  swing = each(0.0, 1.0, 1000.0)
  longer = Series.new(
    "a",
    series.times + List.filled_by(100, at => 1000 + 10 * at),
    series.values + List.filled_by(100, at => swing * F64(at % 2)),
  )

  alone = best_match(Shape.new(groups), series, stated)
  among_others = best_match(Shape.new(groups), longer, stated)
  expect (alone?.score else -1.0).is_near(among_others?.score else -1.0, 1e-12)
}

// This goes by the readings and the line that the user is shown, and not by the model.
test "a move that falls short earns nothing, and one that reaches its amount loses nothing" (
  seed: Int,
) {
  Case { groups, series, options } = with_amounts(random_case(seed, 24), seed)
  shape = Shape.new(groups)
  found = best_match(shape, series, options) else return

  // The same division, with every duration fixed and no amount.
  var pinned = List<Part>()
  for at, segment in found.segments {
    part = shape.parts[segment.part]
    duration = segment.end - segment.start
    comparisons = part.comparisons.filter_map(wish => {
      earlier = try found.segments[..at].find_last_where(it => it.name == wish.than)
      Comparison { ..wish, than: "{earlier}" }
    })

    pinned.push(Part { trend: part.trend, comparisons }.named("{at}").lasting(duration, duration))
  }

  (first, last) = (found.segments[0].first, found.segments[found.segments.size - 1].last)
  for (from, to) in [(0, first), (last, series.size() - 1)] {
    duration = series.times[to] - series.times[from]
    if duration == 0 { continue }
    pinned.insert(if from == 0 { 0 } else { pinned.size }, wildcard().lasting(duration, duration))
  }

  plain = match_of(Shape.of(pinned), series, Options { ..options, max_gap: Int.max_value() })
  for at, segment in found.segments {
    Part { trend, min_change, .. } = shape.parts[segment.part]
    direction = if trend is :fall(_) { -1.0 } else { 1.0 }
    change = min(direction * (segment.end_value - segment.start_value), range_of(segment, series))
    if min_change == 0.0 or change >= min_change * (1.0 - 1e-12) {
      expect segment.score == plain.segments[at + Int(first > 0)].score
    } else if change <= min_change * 0.999999 {
      expect segment.score == 0.0
    }
  }
}

// Readings on a few levels have sharp corners, so that many lines overshoot them.
test "no segment earns anything for an amount that's more than the range of its readings" (
  seed: Int,
) {
  Case { groups, series, options } = with_amounts(random_case(seed, 24), seed)
  shape = Shape.new(groups)
  step = each(0.45, 0.9, 1.4)
  stepped = changed(series, value => step * (value / 2.0).floor())
  segments = (best_match(shape, stepped, options)?.segments else [])
    + occurrences_in(shape, stepped, 0.0, options).flat_map(found => found.segments)

  for segment in segments {
    amount = shape.parts[segment.part].min_change
    if amount > 0.0 and range_of(segment, stepped) <= 0.999999 * amount {
      expect segment.score == 0.0
    }
  }
}

test "the model for long series agrees with the one that tries every division" (seed: Int) {
  Case { groups, series, options } = random_case(seed, 9)
  by_parts = model.best_score_by_parts(groups, series, options)
  expected = model.best_score(groups, series, options)
  expect (by_parts else -1.0).is_near(expected else -1.0, 1e-12)
}

test "marking parts as context changes no match" (seed: Int) {
  Case { groups, series, options } = random_case(seed, 24)
  var rng = random.new(seed)
  marked = Shape.new(with_context(groups, edit rng))
  expect best_match(marked, series, options) == best_match(Shape.new(groups), series, options)
}

test "adding a constant without rounding changes no score, breakpoint or slope" (
  seed: Int,
  shift: i32,
) {
  Case { groups, series, options } = with_or_without_amounts(random_case(seed, 24), seed)
  before = best_match(Shape.new(groups), series, options)
  after = best_match(Shape.new(groups), changed(series, value => value + F64(shift)), options)
  expect before?.score == after?.score
  expect before?.breakpoints() == after?.breakpoints()
  expect before.map(best => best.segments.map(segment => segment.slope))
    == after.map(best => best.segments.map(segment => segment.slope))
}

test "adding any constant changes a score by no more than rounding" (seed: Int, tenths: i16) {
  Case { groups, series, options } = random_case(seed, 24)
  uneven = changed(series, value => value / 3.0)
  shifted = changed(uneven, value => value + F64(tenths) / 10.0)
  before = best_match(Shape.new(groups), uneven, options)
  after = best_match(Shape.new(groups), shifted, options)
  expect (before is none) == (after is none)
  if before is some(a) and after is some(b) { expect a.score.is_near(b.score, 1e-9) }
}

// In thirds, a move that just reaches its amount is left a little to either side of it.
test "adding a constant changes a score only by rounding, with amounts that are just reached" (
  seed: Int,
  tenths: i16,
) {
  var example = with_amounts(random_case(seed, 24), seed)
  for edit group in example.groups {
    for edit part in group.parts { part.min_change /= 3.0 }
  }

  Case { groups, series, options } = example
  uneven = changed(series, value => value / 3.0)
  shifted = changed(uneven, value => value + F64(tenths) / 10.0)
  before = best_match(Shape.new(groups), uneven, options)
  after = best_match(Shape.new(groups), shifted, options)
  expect (before?.score else -1.0).is_near(after?.score else -1.0, 1e-9)
}

test "with a stated noise, a constant changes a score only by rounding, even on equal readings" (
  seed: Int,
  tenths: i16,
) {
  Case { groups, series, options } = with_stated_noise(random_case(seed, 24), seed)
  factor = each(1.0 / 3.0, 0.0)
  uneven = changed(series, value => factor * value)
  shifted = changed(uneven, value => value + F64(tenths) / 10.0)
  before = best_match(Shape.new(groups), uneven, options)
  after = best_match(Shape.new(groups), shifted, options)
  expect (before?.score else -1.0).is_near(after?.score else -1.0, 1e-9)
}

test "any finite readings can be searched" (seed: Int, readings: List<(Int, F64)>) {
  // The times are halved so that their span fits in an Int.
  finite = readings.filter(reading => reading.1.is_finite())
  var kept = finite.map(((time, value)) => (time >> 1, value)).sorted_by(reading => reading.0)
  kept.dedup_by(reading => reading.0)
  kept.truncate(12)
  series = Series.new("a", kept.map(reading => reading.0), kept.map(reading => reading.1))
  Case { groups, options, .. } = random_case(seed, 0)
  found = best_match(Shape.new(groups), series, Options { ..options, value_scale: none })
  if found is some(best) {
    expect best.segments.all(segment => 0.0 <= segment.score <= 1.0)
  }
}

// A score that came out as a NaN would lose every comparison, and so hide a division that fits.
test "whether a series fits doesn't depend on its values, scales, noise, factors or amounts" (
  seed: Int,
) {
  Case { groups, series, options } = random_case(seed, 12)
  fits = best_match(Shape.new(groups), series, options) is not none

  var rng = random.new(seed)
  sizes = [F64.from_bits(1), 1e-300, 1e-99, 1e-9, 1.0, 1e9, 1e99, 1e300, F64.max_value()]
  values = series.values.map(_ => F64(rng.below(3) - 1) * sizes[rng.below(sizes.size)])
  var extreme = copy groups
  for edit group in extreme {
    for edit part in group.parts {
      for edit wish in part.comparisons {
        size = sizes[rng.below(sizes.size)]
        wish.times = if wish.relation is :as_steep { max(size, 1.0) } else { size }
      }
    }
  }

  if each(false, true) {
    for edit group in extreme {
      for edit part in group.parts {
        if part.trend is :rise(_) | :fall(_) { part.min_change = sizes[rng.below(sizes.size)] }
      }
    }
  }

  // The smallest scale is just enough for the search to accept.
  largest = max(values.map(value => value.abs()).max() else 0.0, 1e-200)
  scaled = Options {
    ..options,
    time_scale: each(none, 1, Int.max_value()),
    value_scale: each(none, largest / 4e99, F64.max_value()),
    noise: each(none, sizes[rng.below(sizes.size)]),
  }

  found = best_match(Shape.new(extreme), Series.new("a", series.times, values), scaled)
  expect (found is not none) == fits
  if found is some(best) {
    expect best.segments.all(segment => 0.0 <= segment.score <= 1.0)
  }
}
