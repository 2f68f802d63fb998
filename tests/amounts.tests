// A rise or a fall may have to move by at least some amount.

import trends {
  Comparison, Options, Part, Segment, Series, Shape, best_match, fall, flat, occurrences_in, repeat,
  rise, search, wildcard,
}
import ./cases { Case, random_case, with_amounts }
import ./helpers { match_of, segment_scores, summaries, summary }
import ./samples { changed, series_of, through }

fn rise_by(amount: F64) -> Shape { Shape.of([rise().by_at_least(amount)]) }

test "an amount is in the series' own units, and leaves no series out" {
  (a, b) = (series_of([0, 1, 2, 3], "A"), series_of([0, 10, 20, 30], "B"))
  expect search(rise_by(15.0), [a, b]).map(it => "{it.name}: {summary(it)}")
    == ["B: 1.00 at [0, 3]", "A: 0.00 at [0, 3]"]

  tall = Options { value_scale: 1000.0 }
  expect summary(match_of(rise_by(15.0), b, tall)) == "0.30 at [0, 3]"
  expect match_of(rise_by(15.0), b, tall) == match_of(Shape.of([rise()]), b, tall)
  expect match_of(rise_by(15.0), a, Options { value_scale: 0.1 }).score == 0.0
}

test "a change is no more than the fitted line's" {
  late = series_of([0, 0, 0, 0, 10])
  expect match_of(rise_by(9.0), late).score == 0.0
  expect summary(match_of(Shape.of([rise()]), late)) == "0.40 at [0, 4]"
}

test "a change is no more than the highest reading less the lowest, and the line stays as it is" {
  step = series_of([0, 0, 10, 10])
  short = match_of(rise_by(11.0), step)
  expect short.score == 0.0
  expect (short.segments[0].end_value - short.segments[0].start_value).is_near(12.0, 1e-12)
  expect summary(match_of(rise_by(10.0), step)) == "0.71 at [0, 3]"
  expect summary(match_of(rise_by(10.0), series_of([1, 0, 10, 9]))) == "0.59 at [0, 3]"
}

test "an oven that dips by 16 degrees doesn't fall by 20" {
  oven = through([(0, 80.0), (70, 80.0), (90, 64.0), (130, 64.0), (160, 80.0), (199, 80.0)])
  (amount, expected) = each<(F64, List<Text>)>((20.0, []), (16.0, ["1.00 at [70, 90, 130, 160]"]))
  (down, up) = (fall().at_most(60).by_at_least(amount), rise().at_most(60).by_at_least(amount))
  dip = Shape.of([down, flat().at_most(80), up])
  expect summaries(occurrences_in(dip, oven, 0.85, Options { time_scale: 100 })) == expected
}

test "a move in the other direction doesn't count, however far it goes" {
  expect match_of(rise_by(5.0), series_of([20, 10, 0])).score == 0.0
  expect match_of(Shape.of([fall().by_at_least(5.0)]), series_of([0, 10, 20])).score == 0.0
}

test "the best stretch is the best with the amount counted" {
  (part, expected) = each(
    (fall().by_at_least(8.0), "0.94 at [2, 5]"),
    (fall().by_at_least(0.0), "1.00 at [0, 1]"),
    (fall().by_at_least(50.0).by_at_least(8.0), "0.94 at [2, 5]"),
    (fall().by_at_least(8.0).by_at_least(0.0), "1.00 at [0, 1]"),
  )

  found = match_of(Shape.of([part]), series_of([7, 0, 12, 10, 5, 3]), Options { extent: :anywhere })
  expect summary(found) == expected
}

test "an occurrence whose move falls short keeps its other parts' scores" {
  shape = Shape.of([rise(), fall().by_at_least(8.0)])
  series = series_of([0, 6, 0, 10, 20, 10, 0, 1, 0])
  expect summaries(occurrences_in(shape, series, 0.6)) == ["1.00 at [2, 4, 6]"]

  found = occurrences_in(shape, series, 0.4)
  expect summaries(found) == ["1.00 at [2, 4, 6]", "0.50 at [0, 1, 2]"]
  expect found[1].segments[1].score == 0.0
}

test "a small step between flats is no occurrence" {
  times = [0, 10, 20, 25, 40, 50, 60, 70, 80]
  stairs = Series.new("a", times, [0.0, 0.0, 0.0, 5.0, 5.0, 5.0, 6.0, 6.0, 6.0])
  level = flat().as_context()
  expect summaries(occurrences_in(Shape.of([level, rise().by_at_least(3.0), level]), stairs, 0.9))
    == ["1.00 at [0, 20, 25, 50]"]
  expect occurrences_in(Shape.of([level, rise(), level]), stairs, 0.9).size == 2
}

test "context is measured like any other part" {
  series = series_of([12, 8, 4, 0, 4, 8, 5, 10])
  before = fall().as_context()
  expect summaries(occurrences_in(Shape.of([before.by_at_least(8.0), rise()]), series, 0.9))
    == ["1.00 at [0, 3, 5]"]
  expect occurrences_in(Shape.of([before, rise()]), series, 0.9).size == 2
}

test "each round is measured by itself" {
  shape = Shape.new([repeat([rise().by_at_least(5.0), fall()], 2, 2)])
  found = match_of(shape, series_of([0, 10, 0, 3, 0]))
  expect summary(found) == "0.75 at [0, 1, 2, 3, 4]"
  expect segment_scores(found) == "1.00 1.00 0.00 1.00"
}

test "a later comparison uses the steepness of a segment that falls short" {
  shape = Shape.of([rise().by_at_least(10.0).named("up"), fall().steeper_than("up", 2.0)])
  missed = match_of(shape, series_of([0, 4, 0]))
  expect summary(missed) == "0.03 at [0, 1, 2]" and segment_scores(missed) == "0.00 0.06"

  met = match_of(shape, series_of([0, 4, -8]))
  expect summary(met) == "0.50 at [0, 1, 2]" and segment_scores(met) == "0.00 1.00"
}

test "a move of just the amount loses nothing, whatever the constant and the scales" {
  (steps, tenths, shift) = (each(1, 2, 7, 300), each(1, 3, 11), each(0.0, 0.1, 1000.0, -1e6, 1e8))
  values = List.filled_by(steps + 1, at => F64(at * tenths) / 10.0 + shift)
  series = Series.evenly_spaced("a", values)
  options = Options { time_scale: each(none, 7), value_scale: each(none, 0.7, 1000.0) }
  expect match_of(rise_by(F64(steps * tenths) / 10.0), series, options)
    == match_of(Shape.of([rise()]), series, options)
}

test "a move that's short by a millionth earns nothing, whatever the constant and the scales" {
  shift = each(0, -1000, 1_000_000_000_000_000)
  series = series_of([shift, shift + 333_333, shift + 666_666, shift + 999_999])
  options = Options { time_scale: each(none, 7), value_scale: each(none, 0.7, 1e7) }
  expect match_of(rise_by(1e6), series, options).score == 0.0
}

test "there's no amount at which adding a constant makes a score jump" {
  series = Series.evenly_spaced("a", [0.0, 0.3])

  // Closes in on the amount at which the score drops below a level, since a jump would be there.
  level = each(0.01, 0.5, 0.99)
  var low = 0.2, high = 0.4
  for _ in 0..60 {
    middle = (low + high) / 2.0
    if match_of(rise_by(middle), series).score >= level { low = middle } else { high = middle }
  }

  shape = rise_by(each([low, high] + List.filled_by(13, at => 0.3 * (1.0 + 1e-7 * F64(at - 1)))))
  shift = each(0.1, 7.0, 1000.0, -1000.0)
  shifted = Series.evenly_spaced("a", [shift, shift + 0.3])
  expect match_of(shape, series).score.is_near(match_of(shape, shifted).score, 1e-6)
}

test "the largest and smallest moves are measured too" {
  sizes = [F64.from_bits(1), 1e-300, 1.0, 1e300, F64.max_value()]
  (change, amount) = (each(sizes), each(sizes))
  series = Series.evenly_spaced("a", [0.0, change])
  plain = match_of(Shape.of([rise()]), series).score
  expect match_of(rise_by(amount), series).score == if change >= amount { plain } else { 0.0 }
  expect match_of(rise_by(amount), Series.evenly_spaced("a", [change, change])).score == 0.0
}

// The most that any two of a segment's readings differ by.
fn range_of(segment: Segment, series: Series) -> F64 {
  readings = series.values[segment.first..segment.last + 1]
  readings.flat_map(a => readings.map(b => a - b)).max() else panic("a segment has readings")
}

// This goes by the readings and the line that the user is shown, and not by the model.
test "a move that falls short earns nothing, and one that reaches its amount loses nothing" (
  seed: Int,
) {
  Case { groups, series, options } = with_amounts(random_case(seed, 24), seed)
  shape = Shape.new(groups)
  found = best_match(shape, series, options) else return

  // The same division, with every duration fixed and no amount.
  var pinned = List<Part>()
  for at, segment in found.segments {
    part = shape.parts[segment.part]
    duration = segment.end - segment.start
    comparisons = part.comparisons.filter_map(wish => {
      earlier = try found.segments[..at].find_last_where(it => it.name == wish.than)
      Comparison { ..wish, than: "{earlier}" }
    })

    pinned.push(Part { trend: part.trend, comparisons }.named("{at}").lasting(duration, duration))
  }

  (first, last) = (found.segments[0].first, found.segments[found.segments.size - 1].last)
  for (from, to) in [(0, first), (last, series.size() - 1)] {
    duration = series.times[to] - series.times[from]
    if duration == 0 { continue }
    pinned.insert(if from == 0 { 0 } else { pinned.size }, wildcard().lasting(duration, duration))
  }

  plain = match_of(Shape.of(pinned), series, Options { ..options, max_gap: Int.max_value() })
  for at, segment in found.segments {
    Part { trend, min_change, .. } = shape.parts[segment.part]
    direction = if trend is :fall(_) { -1.0 } else { 1.0 }
    change = min(direction * (segment.end_value - segment.start_value), range_of(segment, series))
    if min_change == 0.0 or change >= min_change * (1.0 - 1e-12) {
      expect segment.score == plain.segments[at + Int(first > 0)].score
    } else if change <= min_change * 0.999999 {
      expect segment.score == 0.0
    }
  }
}

// Readings on a few levels have sharp corners, so that many lines overshoot them.
test "no segment earns anything for an amount that's more than the range of its readings" (
  seed: Int,
) {
  Case { groups, series, options } = with_amounts(random_case(seed, 24), seed)
  shape = Shape.new(groups)
  step = each(0.45, 0.9, 1.4)
  stepped = changed(series, value => step * (value / 2.0).floor())
  segments = (best_match(shape, stepped, options)?.segments else [])
    + occurrences_in(shape, stepped, 0.0, options).flat_map(found => found.segments)

  for segment in segments {
    amount = shape.parts[segment.part].min_change
    if amount > 0.0 and range_of(segment, stepped) <= 0.999999 * amount {
      expect segment.score == 0.0
    }
  }
}
