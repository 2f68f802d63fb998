// A search of many series puts the better ones first, and leaves out those that can't fit.

import trends { Options, Series, Shape, fall, flat, rise, search }
import ./samples { through, with_noise }

test "the described series comes before its look-alikes" {
  clean = [
    through([(0, 0.0), (60, 1.0)], "line"),
    through([(0, 0.0), (6, 1.0), (30, 1.0), (60, 0.0)], "mirror image"),
    through([(0, 0.0), (54, 1.0), (60, 0.0)], "no plateau"),
    through([(0, 0.0), (30, 1.0), (54, 1.0), (60, 0.0)], "described"),
    through([(0, 0.0), (20, 1.0), (35, 1.0), (60, 0.0)], "slow fall"),
    through([(0, 1.0), (30, 0.0), (54, 0.0), (60, 1.0)], "upside down"),
    through([(0, 0.0), (60, 0.0)], "only noise"),
  ]

  deviation = each(0.0, 0.02, 0.05)
  all_series = List.filled_by(clean.size, at => with_noise(clean[at], deviation, at))
  found = search(Shape.of([rise(:slow), flat(), fall(:sharp)]), all_series)
  expect found.size == 7 and found[0].name == "described" and found[0].index == 3
  expect found.map(best => -best.score).is_sorted()
}

test "series that can't fit are left out, and ties keep their order" {
  all_series = [
    through([(0, 1.0), (5, 0.0)], "down"),
    through([(0, 0.0), (2, 1.0)], "short"),
    through([(0, 0.0), (5, 1.0)], "up"),
    Series.new("gap", [0, 9], [0.0, 1.0]),
    Series.evenly_spaced("empty", []),
    through([(0, 0.0), (5, 1.0)], "up again"),
  ]

  found = search(Shape.of([rise().at_least(3)]), all_series, Options { max_gap: 8 })
  expect found.map(best => (best.index, best.name)) == [(2, "up"), (5, "up again"), (0, "down")]
}

test "a search of nothing finds nothing, but still checks its options" {
  expect search(Shape.of([rise()]), []).is_empty()
  expect search(Shape.of([rise()]), [], Options { max_gap: -1 }) fails :bad_max_gap
}

test "every series that fits is returned, however many there are and however badly they score" {
  // Of each three, one rises, one falls and one is too short.
  all_series = List.filled_by(3000, at => {
    through([(0, 0.0), (if at % 3 == 2 { 5 } else { 12 }, if at % 3 == 1 { -1.0 } else { 1.0 })])
  })

  found = search(Shape.of([rise().at_least(6)]), all_series)
  rising = List.filled_by(1000, at => Size(3 * at))
  expect found.map(best => best.index) == rising + rising.map(index => Size(index + 1))
  expect found[999].score > 0.999 and found[1000].score == 0.0
}

test "the scales decide the ranking" {
  sharp = Shape.of([rise(:sharp)])
  all_series = [
    through([(0, 0.0), (40, 1.0)], "plain"),
    through([(0, 0.0), (5, 1.0)], "quick"),
    through([(0, 0.0), (40, 9.0)], "tall"),
  ]

  (options, expected) =
    each((Options { time_scale: 40 }, "quick"), (Options { value_scale: 1.0 }, "tall"))

  found = search(sharp, all_series, options)
  expect found[0].name == expected and found[0].score > 0.999 and found[1].score < 0.05
}

test "a series that can't be charted fails the search, and isn't just left out" {
  all_series = [through([(0, 0.0), (5, 1.0)]), through([(0, 0.0), (5, 1e200)], "huge")]
  options = Options { value_scale: 1.0 }
  expect search(Shape.of([rise()]), all_series, options) fails :scale_too_small("huge")
}
