// The caller may state the noise, since the readings alone can't always show it.

import trends {
  Options, Series, Shape, best_match, fall, flat, occurrences, occurrences_in, rise, search,
}
import ./cases { Case, random_case, with_stated_noise }
import ./helpers { match_of, summaries, summary }
import ./samples { through, with_noise }

fn short_peak() -> Shape { Shape.of([rise().at_most(10), fall().at_most(10)]) }

test "a reading that was rounded up is no peak, once the noise is stated" {
  temperatures =
    Series.evenly_spaced("a", List.filled_by(100, at => 20.0 + F64(Int(at % 20 == 10))))
  blips = List.filled_by(5, at => [9, 10, 11].map(time => 20 * at + time))
  expect summaries(occurrences_in(short_peak(), temperatures, 0.85, Options { time_scale: 20 }))
    == blips.map(times => "1.00 at {times}")

  stated = Options { time_scale: 20, noise: 0.3 }
  expect occurrences_in(short_peak(), temperatures, 0.85, stated).is_empty()
  expect summaries(occurrences_in(short_peak(), temperatures, 0.4, stated))
    == blips.map(times => "0.48 at {times}")
}

test "a steady temperature has no peaks if it's rounded or long idle, once the noise is stated" {
  readings = with_noise(through([(0, 20.0), (1999, 20.0)]), 0.3, 1).values
  logged = each(readings.map(value => value.round()), List.filled(3000, 20.0) + readings)
  temperatures = Series.evenly_spaced("a", logged)
  expect occurrences_in(short_peak(), temperatures, 0.85, Options { time_scale: 20 }).size > 90
  expect occurrences_in(short_peak(), temperatures, 0.85, Options { time_scale: 20, noise: 0.3 })
    .is_empty()
}

test "a real hill outranks a stray reading, once the noise is stated" {
  all_series = [
    Series.evenly_spaced("A", [20.0, 20.0, 20.0, 21.0, 20.0, 20.0, 20.0, 20.0, 20.0]),
    Series.evenly_spaced("B", [20.0, 22.0, 25.0, 28.0, 30.0, 27.0, 25.0, 23.0, 20.0]),
  ]

  peak = Shape.of([rise(), fall()])
  found = search(peak, all_series, Options { extent: :anywhere, noise: 0.3 })
  expect found.map(it => "{it.name}: {summary(it)}")
    == ["B: 0.99 at [0, 4, 8]", "A: 0.48 at [2, 3, 4]"]
  expect search(peak, all_series, Options { extent: :anywhere }).map(it => it.score.to_fixed(2))
    == ["1.00", "1.00"]
}

test "every week of a clean cycle is found, with a noise of 0" {
  weeks = each(52, 1000)
  days = Series.evenly_spaced("a", List.filled_by(7 * weeks + 1, at => 10.0 * F64(Int(at % 7 < 5))))
  week = Shape.of([flat().at_most(5), fall().at_most(2), flat().at_most(3), rise().at_most(2)])
  expect summaries(occurrences_in(week, days, 0.85, Options { time_scale: 7, noise: 0.0 }))
    == List.filled_by(weeks, at => "1.00 at {[0, 4, 5, 6, 7].map(day => 7 * at + day)}")
  expect occurrences_in(week, days, 0.85, Options { time_scale: 7 }).is_empty()
}

test "a noise is in the series' own units, and is used even above a fifth of the range" {
  (low, value_scale) = (each(0.0, 1000.0), each(none, 50.0))
  (noise, expected) = each((1.0, "0.89"), (10.0, "0.08"))
  series = Series.evenly_spaced("a", [low, low + 10.0])
  found = match_of(Shape.of([rise()]), series, Options { value_scale, noise })
  expect found.score.to_fixed(2) == expected
}

test "a constant series ignores the noise, unless it has a value scale" {
  (value_scale, expected) = each<(F64?, Str)>((none, "1.00"), (10.0, "0.70"))
  series = Series.evenly_spaced("a", [5.0, 5.0, 5.0])
  found = match_of(Shape.of([flat()]), series, Options { value_scale, noise: 1.0 })
  expect found.score.to_fixed(2) == expected
}

test "a noise applies to every series of a call" {
  all_series = [Series.evenly_spaced("a", [0.0, 1.0]), Series.evenly_spaced("b", [0.0, 10.0])]
  found = occurrences(Shape.of([rise()]), all_series, 0.0, Options { noise: 1.0 })
  expect found.map(it => "{it.name}: {it.score.to_fixed(2)}") == ["b: 0.89", "a: 0.08"]
}

test "a noise that's negative or isn't finite is refused, even with no series" {
  options = Options { noise: each(-1.0, -1e-300, F64.infinity(), F64.nan()) }
  series = Series.evenly_spaced("a", List.filled(each(0, 9), 5.0))
  expect search(short_peak(), [], options) fails :bad_noise
  expect occurrences(short_peak(), [], 0.85, options) fails :bad_noise
  expect best_match(short_peak(), series, options) fails :bad_noise
  expect occurrences_in(short_peak(), series, 0.85, options) fails :bad_noise
}

// This doesn't go by the model. The other readings come after a gap that no segment may bridge.
test "with the noise and the scales stated, no other reading has a say in a score" (seed: Int) {
  Case { groups, series, options } = with_stated_noise(random_case(seed, 24), seed)
  stated = Options { ..options, max_gap: 5, extent: :anywhere, time_scale: 9, value_scale: 4.0 }

  // They're idle, or a short cycle, or wild.
  swing = each(0.0, 1.0, 1000.0)
  longer = Series.new(
    "a",
    series.times + List.filled_by(100, at => 1000 + 10 * at),
    series.values + List.filled_by(100, at => swing * F64(at % 2)),
  )

  alone = best_match(Shape.new(groups), series, stated)
  among_others = best_match(Shape.new(groups), longer, stated)
  expect (alone?.score else -1.0).is_near(among_others?.score else -1.0, 1e-12)
}
