// Each part of a shape has an equal share of the score, however many rounds it takes.

import random
import trends { Group, Series, Shape, best_match, fall, flat, once, repeat, rise, search, wildcard }
import ./cases { Case, expect_best_by_parts, random_case, without_comparisons }
import ./helpers { match_of, segment_scores, summary }
import ./samples { series_of, through, with_noise }

fn line() -> Series { series_of([0, 1, 2, 3, 4, 5, 6, 7, 8, 9, 10], "line") }

fn rises_then_fall() -> Shape { Shape.new([repeat([rise()], 1), once([fall()])]) }

test "a real peak ranks above a line that never falls" {
  peak = series_of([0, 4, 2, 6, 4, 8, 10, 6, 7, 2, 3], "peak")
  found = search(rises_then_fall(), [line(), peak])
  expect found.map(best => best.name) == ["peak", "line"]
  expect summary(found[0]) == "0.68 at [0, 6, 10]"
  expect found[1].score.to_fixed(2) == "0.50"
}

test "a staircase with no fall loses the fall's whole share" {
  shape = Shape.new([repeat([rise(), flat()], 2, 4), once([fall()])])
  expect match_of(shape, series_of([0, 1, 1, 2, 2, 3, 3, 4, 4, 4])).score.to_fixed(2) == "0.67"
}

test "a part with a fixed count is one part, and one that's listed three times is three" {
  series = series_of([0, 1, 2, 3, 4])
  repeated = Shape.new([repeat([rise()], 3, 3), once([fall()])])
  expect summary(match_of(repeated, series)) == "0.50 at [0, 1, 2, 3, 4]"

  listed = Shape.of([rise(), rise(), rise(), fall()])
  expect summary(match_of(listed, series)) == "0.75 at [0, 1, 2, 3, 4]"
}

test "one repeat can't outweigh another" {
  shape = Shape.new([repeat([rise()], 1), repeat([fall()], 1)])
  expect match_of(shape, line()).score.to_fixed(2) == "0.50"
}

test "the best division may have more rounds than the one with the best mean over segments" {
  found = match_of(rises_then_fall(), series_of([0, 0, 1, 5, 6, 3, 0]))
  expect summary(found) == "0.93 at [0, 2, 3, 4, 6]"
  expect segment_scores(found) == "0.60 1.00 1.00 1.00"
}

test "the best division may have fewer rounds than the one with the best mean over segments" {
  shape = Shape.new([repeat([rise(), fall()], 1), once([flat()])])
  expect summary(match_of(shape, series_of([1, 4, 1, 0, 2, 0, 2, 1]))) == "0.75 at [0, 1, 2, 7]"
}

test "the best division may take a round for nearly every reading" {
  found = match_of(rises_then_fall(), series_of([1, 2, 3, 5, 7, 8, 9, 9, 8, 6, 7, 5]))
  expect found.score.to_fixed(3) == "0.937"
  expect found.segments.count(segment => segment.part == 0) == 8
}

test "rounds that are compared with each other are still one part" {
  shape = Shape.new([repeat([rise().named("up").steeper_than("up", 2.0)], 2), once([fall()])])
  found = match_of(shape, series_of([0, 1, 3, 7, 15, 31]))
  expect summary(found) == "0.48 at [0, 2, 3, 4, 5]"
  expect segment_scores(found) == "0.90 1.00 1.00 0.00"
}

test "an optional part has one share if it comes, and none if it doesn't" {
  shape = Shape.new([once([rise()]), repeat([flat()], 0, 3), once([fall()])])
  expect summary(match_of(shape, series_of([0, 1, 2, 1, 0]))) == "1.00 at [0, 2, 4]"
  expect match_of(shape, series_of([0, 1, 2, 2, 2, 2, 2])).score.to_fixed(2) == "0.67"
}

// This goes by the harm, and not by the formula that the model shares.
test "no rounds of other parts can make up for a fall that isn't there" (seed: Int) {
  Case { groups, series, options } = random_case(seed, 16)
  var rng = random.new(seed), with_fall = copy groups
  with_fall.insert(rng.below(groups.size + 1), repeat([fall()], 1, each(1, 3)))
  shape = Shape.new(with_fall)

  climb = Series.new("a", series.times, series.values.sorted())
  found = best_match(shape, climb, options) else return
  written = shape.parts.count(part => part.is_scored())
  expect found.score <= 1.0 - 1.0 / F64(written) + 1e-12
}

test "the match is the best of all divisions where several repeats compete" (seed: Int) {
  Case { series, options, .. } = random_case(seed, 16)
  up = rise().named("up")
  groups: List<Group> = each(
    [repeat([rise()], 1), repeat([flat()], 0), repeat([fall()], 1)],
    [once([flat()]), repeat([rise(), wildcard()], 0, 5), repeat([fall()], 2, 7)],
    [repeat([up.steeper_than("up")], 1), repeat([fall().gentler_than("up", 2.0)], 0)],
    [once([up]), repeat([fall().as_steep_as("up").steeper_than("up", 0.9)], 1), once([flat()])],
  )

  expect_best_by_parts(Case { groups, series, options })
}

test "the match is the best of all divisions where that takes many rounds" {
  corners = List.filled_by(25, at => (2 * at, F64(at % 2)))
  zigzag = through([(0, 0.0)] + corners.map(((time, value)) => (time + 8, value)) + [(64, 0.0)])
  series = with_noise(zigzag, 0.1, each(0..4))
  groups: List<Group> = [once([flat()]), repeat([rise(), fall()], 2), once([flat()])]
  expect_best_by_parts(Case { groups, series })
  expect match_of(Shape.new(groups), series).segments.size > 20
}

// With so many rounds, these series are too long for the model.
test "a repeat scores the best that any one of its counts does" (seed: Int) {
  Case { groups, series, options } = random_case(seed, 60)
  plain = without_comparisons(groups)
  found = best_match(Shape.new(plain), series, options)
  for at, group in plain {
    var scores = List<F64>()
    for count in group.min_rounds..=min(group.max_rounds, series.size()) {
      fixed: List<Group> = if count == 0 { [] } else { [repeat(group.parts, count, count)] }
      shape = Shape.new(plain[..at] + fixed + plain[at + 1..])
      if best_match(shape, series, options) is some(best) { scores.push(best.score) }
    }

    expect (found?.score else -1.0).is_near(scores.max() else -1.0, 1e-12)
  }
}
