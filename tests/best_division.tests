// A match is the best of all divisions, and is missing only if there are none. These compare random
// cases with the models. years.tests has longer series, and shares.tests has competing repeats.

import random
import trends { Group, fall, flat, once, repeat, rise, wildcard }
import ./cases {
  Case, expect_best_by_parts, expect_best_of_all, random_case, random_series, with_amounts,
  with_or_without_amounts, with_stated_noise,
}
import ./model

test "the match is the best of all divisions, and is missing only if there are none" (seed: Int) {
  expect_best_of_all(random_case(seed, 8))
}

test "the match is the best of all divisions on series that are long enough to have noise" {
  for seed in 0..60 { expect_best_of_all(random_case(seed, 13)) }
}

// These have enough readings for many partial divisions to compete on one frontier.
test "the match is the best where comparisons pull against the best division without them" {
  up = rise().named("up")
  down = fall().named("down")
  groups: List<Group> = each(
    [once([up, wildcard(), fall().steeper_than("up", 3.0)])],
    [once([up, flat(), fall().as_steep_as("up")])],
    [once([up, down, rise().gentler_than("up", 2.0), fall().steeper_than("down", 2.0)])],
    [repeat([up.steeper_than("up", 2.0), down.gentler_than("down")], 1, 2)],
    [repeat([up.gentler_than("down", 2.0), down], 2, 2)],
    [once([up]), repeat([fall().as_steep_as("up")], 1, 4)],
  )

  var rng = random.new(7)
  for _ in 0..25 {
    expect_best_of_all(Case { groups, series: random_series(edit rng, 18) })
  }
}

test "the match is the best for a random shape with comparisons, on up to 14 readings" (seed: Int) {
  expect_best_by_parts(random_case(seed, 14))
}

test "the match is the best with comparisons across wildcards, on up to 30 readings" (seed: Int) {
  Case { series, options, .. } = random_case(seed, 30)
  var rng = random.new(seed)
  [a, b] = List.filled_by(2, _ => {
    least = rng.below(2) * rng.below(6)
    wildcard()
      .lasting(least, if rng.chance(0.7) { least + 1 + rng.below(8) } else { Int.max_value() })
  }) else panic("there are two")

  up = rise().named("up").at_most(5)
  down = each(fall().steeper_than("up", 3.0), fall().as_steep_as("up", 1.0)).at_most(5)
  groups: List<Group> = each(
    [once([a, up, b, down])],
    [once([up, a, b, down]), repeat([a], 0, 1)],
    [once([up]), repeat([a, down], 1, 2), once([b])],
  )

  expect_best_by_parts(Case { groups, series, options })
}

test "the match is the best with amounts counted" (seed: Int) {
  expect_best_of_all(with_amounts(random_case(seed, 8), seed))
  expect_best_by_parts(with_amounts(random_case(seed, 14), seed))
}

test "the match is the best with a stated noise counted" (seed: Int) {
  expect_best_of_all(with_stated_noise(with_or_without_amounts(random_case(seed, 8), seed), seed))
  expect_best_by_parts(with_stated_noise(with_amounts(random_case(seed, 14), seed), seed))
}

test "the model for long series agrees with the one that tries every division" (seed: Int) {
  Case { groups, series, options } = random_case(seed, 9)
  by_parts = model.best_score_by_parts(groups, series, options)
  expected = model.best_score(groups, series, options)
  expect (by_parts else -1.0).is_near(expected else -1.0, 1e-12)
}
