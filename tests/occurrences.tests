// Drawn examples of occurrences and their context. best_occurrences.tests has random ones.

import random
import trends {
  Group, Occurrence, Options, Series, Shape, best_match, fall, flat, occurrences, occurrences_in,
  once, repeat, rise, wildcard,
}
import ./cases { Case, random_case, with_context }
import ./helpers { summaries }
import ./samples { series_of }

fn peak() -> Shape { Shape.of([rise(), fall()]) }

fn cores(found: [Occurrence]) -> List<(Int, Int)> { found.map(it => (it.core_start, it.core_end)) }

test "occurrences come best first, and stop below the least score or at the limit" {
  series = series_of([0, 6, 0, 10, 20, 10, 0, 1, 0])
  found = occurrences_in(peak(), series, 0.4, Options { extent: each(:whole, :anywhere) })
  expect summaries(found) == ["1.00 at [2, 4, 6]", "1.00 at [0, 1, 2]", "0.50 at [6, 7, 8]"]
  expect occurrences_in(peak(), series, 0.6) == found[..2]
  expect occurrences_in(peak(), series, 0.4, limit: 2) == found[..2]
  expect occurrences_in(peak(), series, found[2].score) == found
  expect occurrences_in(peak(), series, found[2].score + 1e-15) == found[..2]
}

test "a perfect event scores just under 1, so a least score of 1 misses it" {
  expect occurrences_in(peak(), series_of([0, 1, 0]), 1.0).is_empty()
  expect summaries(occurrences_in(peak(), series_of([0, 1, 0]), 0.9999)) == ["1.00 at [0, 1, 2]"]
}

test "a short event is found wherever it lies in a record" {
  time = each(1..199)
  spike = series_of(List.filled_by(200, at => Int(at == time)))
  found = occurrences_in(Shape.of([rise().at_most(1), fall().at_most(1)]), spike, 0.85)
  expect summaries(found) == ["1.00 at {[time - 1, time, time + 1]}"]
}

test "a repeat that needs more than its fewest rounds is found wherever it lies" {
  zeros = each(0..13)
  series = series_of(List.filled(zeros, 0) + [0, 50, 51, 52, 100])
  found = occurrences_in(Shape.new([repeat([rise().at_most(1)], 3)]), series, 0.5)
  expect summaries(found) == ["0.55 at {[0, 1, 2, 3, 4].map(time => zeros + time)}"]
}

test "a long staircase's steps are found only if the value scale is set" {
  stairs = series_of(List.filled_by(2050, at => at / 50))
  level = flat().at_most(100).as_context()
  shape = Shape.of([level, rise().at_most(100), level])
  expect occurrences_in(shape, stairs, 0.85, Options { time_scale: 100 }).is_empty()

  found = occurrences_in(shape, stairs, 0.85, Options { time_scale: 100, value_scale: 1.0 })
  expect found.all(it => it.score.to_fixed(2) == "1.00")
  expect cores(found) == List.filled_by(40, at => (50 * at + 49, 50 * at + 50))
}

test "two steps can share a flat only if it's context" {
  stairs = series_of([0, 0, 0, 2, 2, 2, 3, 3, 3])
  plain = occurrences_in(Shape.of([flat(), rise(), flat()]), stairs, 0.9)
  expect summaries(plain) == ["1.00 at [0, 2, 3, 5]"] and cores(plain) == [(0, 5)]

  level = flat().as_context()
  found = occurrences_in(Shape.of([level, rise(), level]), stairs, 0.9)
  expect summaries(found) == ["1.00 at [0, 2, 3, 5]", "1.00 at [3, 5, 6, 8]"]
  expect cores(found) == [(2, 3), (5, 6)]
}

test "context on one side is outside the core, and changes no match" {
  series = series_of([9, 6, 3, 0, 4, 8, 2, 7])
  marked = Shape.of([fall().as_context(), rise()])
  found = occurrences_in(marked, series, 0.9)
  expect summaries(found) == ["1.00 at [0, 3, 5]", "1.00 at [5, 6, 7]"]
  expect cores(found) == [(3, 5), (6, 7)]

  options = Options { extent: each(:whole, :anywhere) }
  expect best_match(marked, series, options)
    == best_match(Shape.of([fall(), rise()]), series, options)
}

test "marking parts as context changes no match" (seed: Int) {
  Case { groups, series, options } = random_case(seed, 24)
  var rng = random.new(seed)
  marked = Shape.new(with_context(groups, edit rng))
  expect best_match(marked, series, options) == best_match(Shape.new(groups), series, options)
}

test "context may lie in another occurrence's core" {
  shape = Shape.of([fall().as_context(), rise(), fall()])
  found = occurrences_in(shape, series_of([9, 0, 9, 0, 7, 0]), 0.9)
  expect summaries(found) == ["1.00 at [0, 1, 2, 3]", "1.00 at [2, 3, 4, 5]"]
}

test "no occurrence bridges a long gap, and positions are the whole series'" {
  series = Series.new("a", [0, 1, 2, 3, 10, 11, 12], [0.0, 4.0, 0.0, 4.0, 0.0, 3.0, 0.0])
  found = occurrences_in(peak(), series, 0.0, Options { max_gap: 5 })
  expect summaries(found) == ["1.00 at [0, 1, 2]", "1.00 at [10, 11, 12]"]
  expect found[1].segments[0].first == 4
  expect summaries(occurrences_in(peak(), series, 0.0))
    == ["1.00 at [0, 1, 2]", "1.00 at [2, 3, 10]", "1.00 at [10, 11, 12]"]
}

test "several series make one list, and each is judged on its whole chart" {
  all_series = [
    series_of([0, 100, 0, 0, 2, 0], "A"),
    series_of([7], "B"),
    series_of([0, 40, 0, 0, 3, 0], "C"),
    series_of([0, 40, 0, 0, 3, 0], "D"),
  ]

  found = occurrences(peak(), all_series, 0.1)
  expect found.map(it => it.name).join("") == "ACDCDA"
  expect found.map(it => it.index) == [0, 2, 3, 2, 3, 0]
  expect summaries(found[..3]).all(line => line == "1.00 at [0, 1, 2]")
  expect summaries(found[3..]) == ["0.75 at [3, 4, 5]", "0.75 at [3, 4, 5]", "0.20 at [3, 4, 5]"]
  expect occurrences(peak(), all_series, 0.1, limit: 1) == found[..3]

  scaled = occurrences(peak(), all_series, 0.1, Options { value_scale: 10.0 })
  expect summaries(scaled.filter(it => it.name == "A"))
    == ["1.00 at [0, 1, 2]", "1.00 at [3, 4, 5]"]
}

test "equal scores go by series, and then by the core's start" {
  series = series_of([0, 1, 0, 1, 0, 1, 0])
  found = occurrences(peak(), [series, series], 0.9)
  expect found.map(it => (it.index, it.core_start))
    == [(0, 0), (0, 2), (0, 4), (1, 0), (1, 2), (1, 4)]
}

test "the wildcards at an occurrence's ends are as short as they can be" {
  shape = Shape.of([wildcard(), rise(), fall(), wildcard().at_least(2)])
  found = occurrences_in(shape, series_of([0, 0, 0, 5, 0, 0, 0, 0, 4, 0, 0, 0, 0]), 0.9)
  expect summaries(found) == ["1.00 at [1, 2, 3, 4, 6]", "1.00 at [6, 7, 8, 9, 11]"]
}

test "end wildcards that are optional, repeated or context are as short as they can be" {
  (rest, edge) = (wildcard(), wildcard().as_context())
  (groups, expected, core) = each<(List<Group>, Str, (Int, Int))>(
    ([repeat([rest], 0), once([rise()]), repeat([rest], 0, 1)], "1.00 at [4, 5]", (4, 5)),
    (
      [repeat([rest], 2), once([rise()]), repeat([rest], 2, 3)],
      "1.00 at [2, 3, 4, 5, 6, 7]",
      (2, 7),
    ),
    ([repeat([rest, rise(), rest], 1)], "1.00 at [3, 4, 5, 6]", (3, 6)),
    ([once([edge.at_least(2), rest, rise(), rest, edge])], "1.00 at [1, 3, 4, 5, 6, 7]", (3, 6)),
  )

  found = occurrences_in(Shape.new(groups), series_of([0, 0, 0, 0, 0, 5, 5, 5, 5, 5]), 0.9)
  expect summaries(found) == [expected] and cores(found) == [core]
}

test "a wildcard is longer where the next one couldn't otherwise keep its limits" {
  times = [0, 1, 4, 5, 6, 7, 8, 9, 12, 13]
  series = Series.new("a", times, times.map(time => F64(Int(time > 6))))
  exact = wildcard().lasting(3, 3)
  found = occurrences_in(Shape.of([exact, wildcard(), rise(), wildcard(), exact]), series, 0.9)
  expect summaries(found) == ["1.00 at [1, 4, 6, 7, 9, 12]"]
}

test "the shortest wildcards are those that keep the core clear" {
  shape = Shape.new([
    once([rise().at_most(1)]),
    repeat([wildcard().at_most(1)], 0, 1),
    repeat([wildcard().lasting(4, 4).as_context()], 0, 1),
    once([wildcard().lasting(3, 3).as_context()]),
  ])

  times = [0, 1, 2, 5, 8]
  alone = occurrences_in(shape, Series.new("a", times, [0.0, 9.0, 9.0, 9.0, 9.0]), 0.9)
  expect summaries(alone) == ["1.00 at [0, 1, 2, 5]"] and cores(alone) == [(0, 2)]

  crowded = occurrences_in(shape, Series.new("a", times, [0.0, 1.0, 9.0, 9.0, 9.0]), 0.9)
  expect summaries(crowded) == ["1.00 at [1, 2, 5]", "1.00 at [0, 1, 5, 8]"]
}

test "an occurrence isn't hidden by one that's below the least score by a rounding error" {
  // These peaks are all as tall, apart from rounding.
  step = each(1..20)
  values = List.filled_by(40, at => F64(Int(at % 4 == 1)) * 0.3 + F64(step * (at / 4)) * 0.1)
  series = Series.evenly_spaced("a", values)
  shape = Shape.of([rise().at_most(1), fall()])
  found = occurrences_in(shape, series, 0.0)
  for it in found { expect occurrences_in(shape, series, it.score).has(it) }
}

test "rounds and comparisons start afresh in each occurrence" {
  shape = Shape.new([repeat([rise().named("up").steeper_than("up", 2.0)], 2)])
  found = occurrences_in(shape, series_of([0, 2, 6, 14, 0, 2, 8]), 0.9)
  expect summaries(found) == ["1.00 at [1, 2, 3]", "1.00 at [4, 5, 6]"]
  expect found.all(it => it.segments.map(segment => segment.round) == [0, 1])
}

test "optional context is outside the core, whether or not it's there" {
  shape = Shape.new([repeat([flat().as_context()], 0, 1), once([rise()])])
  found = occurrences_in(shape, series_of([0, 5, 5, 5, 5, 5, 5, 5, 5, 6]), 0.9)
  expect summaries(found) == ["1.00 at [0, 1]", "1.00 at [1, 8, 9]"]
  expect cores(found) == [(0, 1), (8, 9)]
}

test "a least score or a limit that makes no sense fails, even with no series" {
  least = each(-0.1, 1.1, F64.nan())
  expect occurrences(peak(), [], least) fails :bad_least_score
  expect occurrences_in(peak(), series_of([]), least) fails :bad_least_score

  limit = each(0, -1)
  expect occurrences(peak(), [], 0.5, limit: limit) fails :bad_limit
  expect occurrences_in(peak(), series_of([]), 0.5, limit: limit) fails :bad_limit
  expect occurrences(peak(), [], each(0.0, 1.0), limit: 1).is_empty()
}

test "options that fail a search also fail a search for occurrences" {
  expect occurrences(peak(), [], 0.5, Options { max_gap: 0 }) fails :bad_max_gap
  expect occurrences_in(peak(), series_of([]), 0.5, Options { time_scale: 0 }) fails :bad_time_scale

  // This series is too short for a peak, but a search charts it first.
  tiny = Options { value_scale: 1e-300 }
  expect occurrences(peak(), [series_of([0, 1])], 0.5, tiny) fails :scale_too_small("a")
}
