// Each occurrence is the best that the earlier ones left, none is missed, and its end wildcards are
// the shortest. These compare random cases with the models, and with each other.

import random
import trends {
  Group, Match, Occurrence, Options, Part, Series, Shape, best_match, occurrences_in, once, repeat,
  rise, wildcard,
}
import ./cases {
  Case, cuts_of, expect_lines, expect_scores, marked_case, random_series, with_amounts,
  with_context, with_or_without_amounts, with_stated_noise,
}
import ./model { Core, Cut, Picture }

// A case whose shape is so short that its series is searched in several rooms.
fn short_case(seed: Int, most_readings: Int) -> Case {
  var example = marked_case(seed, most_readings)
  for edit group in example.groups {
    group.max_rounds = min(group.max_rounds, 2)
    for edit part in group.parts {
      part.min_duration = min(part.min_duration, 2)
      part.max_duration = min(part.max_duration, part.min_duration + 2)
    }
  }

  example
}

// Divisions may tie, so this follows the search's choices. `best_beside` gives the best score of a
// division whose core is clear of some others.
fn expect_each_best(example: Case, least_score: F64, best_beside: fn([Core]) -> F64?) {
  var taken = List<Core>()
  for occurrence in example.find(least_score) {
    Occurrence { index, name, score, segments, core_start, core_end } = occurrence
    core = model.core_of(cuts_of(segments, example.groups), example.series)
    expect core == Core { start: core_start, end: core_end } and core.is_clear_of(taken)
    expect score >= least_score

    found = Match { index, name, score, segments }
    expect_scores(found, example, best_beside(taken))
    expect_lines(found, example.series)
    taken.push(core)
  }

  if best_beside(taken) is some(left) { expect least_score > 0.0 and left < least_score + 1e-9 }
}

fn expect_each_best_by_parts(example: Case, least_score: F64) {
  Case { groups, series, options } = example
  expect_each_best(
    example,
    least_score,
    taken => model.best_score_by_parts(groups, series, options, taken),
  )
}

test "each occurrence is the best of all divisions that are left, and none is missed" (seed: Int) {
  example = with_or_without_amounts(marked_case(seed, 9), seed)
  Case { groups, series, options } = example
  if series.size() < 2 {
    expect example.find(0.0).is_empty()
    return
  }

  picture = Picture.new(series, options)
  divisions = model.all_divisions(groups, series, options)
  rated = divisions.map(cuts => (model.core_of(cuts, series), picture.score(cuts)))
  expect_each_best(example, each(0.0, 0.6), taken => {
    rated.filter(((core, _)) => core.is_clear_of(taken)).map(((_, score)) => score).max()
  })
}

test "each occurrence is the best that's left on up to 14 readings, which can have noise" (
  seed: Int,
) {
  expect_each_best_by_parts(marked_case(seed, 14), 0.0)
}

test "each occurrence of a short shape is the best that's left, on up to 48 readings" (seed: Int) {
  expect_each_best_by_parts(short_case(seed, 48), 0.3)
}

test "each occurrence is the best that's left with amounts counted" (seed: Int) {
  example = with_amounts(each(marked_case(seed, 14), short_case(seed, 48)), seed)
  expect_each_best_by_parts(example, 0.3)
}

test "each occurrence is the best that's left with a stated noise counted" (seed: Int) {
  plain = each(marked_case(seed, 14), short_case(seed, 48))
  example = with_stated_noise(with_or_without_amounts(plain, seed), seed)
  expect_each_best_by_parts(example, 0.3)
}

test "each occurrence of a lone repeat with no maximum is the best that's left" (seed: Int) {
  Case { groups, series, options } = with_or_without_amounts(short_case(seed, 30), seed)
  parts = groups[0].parts.map(part => Part { ..part, is_context: false })
  alone: List<Group> = [repeat(parts, each(1, 2, 3))]
  _ = Shape.new(alone) catch :nothing_to_score { return }
  expect_each_best_by_parts(Case { groups: alone, series, options }, 0.3)
}

// The middle round is poor, so both pairs are worse than all three together.
test "a repeat's occurrence may need all but one of twice its fewest rounds" {
  values = List.filled(each(0..12), 0.0) + [0.0, 9.0, 8.0, 17.0] + List.filled(9, 17.0)
  shape = Shape.new([repeat([rise().at_most(1)], 2)])
  [found] = occurrences_in(shape, Series.evenly_spaced("a", values), 0.6) else panic("there's one")
  expect found.segments.size == 3
}

fn without_end_wildcards(cuts: [Cut]) -> [Cut] {
  opens = cuts.find_where(cut => cut.part.trend is not :wildcard) else panic("no score")
  closes = cuts.find_last_where(cut => cut.part.trend is not :wildcard) else panic("no score")
  cuts[opens..closes + 1]
}

fn expect_shortest(example: Case) {
  Case { groups, series, options } = example
  divisions = model.all_divisions(groups, series, options)
  var taken = List<Core>()
  for occurrence in example.find(0.0) {
    own = cuts_of(occurrence.segments, groups)
    alike = divisions.filter(cuts => {
      without_end_wildcards(cuts) == without_end_wildcards(own)
        and model.core_of(cuts, series).is_clear_of(taken)
    })

    expect alike.has(own)
    expect alike.map(cuts => cuts[0].first).max() == own[0].first
    expect alike.map(cuts => cuts[cuts.size - 1].last).min() == own[own.size - 1].last
    taken.push(model.core_of(own, series))
  }
}

test "no division that differs only in its end wildcards is shorter" (seed: Int) {
  expect_shortest(each(marked_case(seed, 9), short_case(seed, 14)))
}

test "several end wildcards in a row, with tight limits, are as short as they can be" (seed: Int) {
  var rng = random.new(seed)
  var groups = List.filled_by(3, _ => {
    (min_rounds, max_rounds) =
      rng.choice([(1, 1), (1, 1), (0, 1), (0, 1), (1, 2), (0, 3)]) else panic("there are counts")
    least = 1 + rng.below(3)
    Group { parts: [wildcard().lasting(least, least + rng.below(3))], min_rounds, max_rounds }
  })

  groups.insert(rng.below(4), once([rise().at_most(3)]))
  expect_shortest(Case {
    groups: with_context(groups, edit rng),
    series: random_series(edit rng, 16),
    options: Options { max_gap: each(3, 99), extent: :anywhere },
  })
}

test "the first occurrence scores as a match anywhere does, whatever the extent" (seed: Int) {
  example = marked_case(seed, 24)
  Case { groups, series, options } = example
  found = example.find(0.0)
  best = best_match(Shape.new(groups), series, options)
  expect (found.first()?.score else -1.0).is_near(best?.score else -1.0, 1e-12)
  expect Case { ..example, options: Options { ..options, extent: :whole } }.find(0.0) == found
}

test "a higher least score only leaves out the occurrences below it" (seed: Int) {
  example = each(marked_case(seed, 24), short_case(seed, 48))
  found = example.find(0.0)
  for occurrence in found {
    expect example.find(occurrence.score) == found.filter(it => it.score >= occurrence.score)
  }
}

test "a limit keeps the best occurrences" (seed: Int) {
  example = each(marked_case(seed, 24), short_case(seed, 48))
  found = example.find(0.0)
  limit = each(1, 3)
  kept = example.find(0.0, limit)
  expect kept.size == min(limit, found.size)
  for at, it in kept {
    expect found.has(it) and it.score.is_near(found[at].score, 1e-12)
  }
}
