// A match is the best of all divisions on series of an ordinary length, up to a year of days.

import trends { Group, Options, fall, flat, once, repeat, rise, wildcard }
import ./cases { Case, expect_best_by_parts, random_case, without_comparisons }
import ./samples { late_crash, working_days }

test "a year's match is the best of all divisions" {
  groups: List<Group> = each(
    [once([rise(:slow), flat(), fall(:sharp)])],
    [once([wildcard(), fall(), wildcard().at_most(20)])],
    [repeat([fall().at_least(30)], 0, 1), repeat([rise().at_least(70), flat().at_least(20)], 1)],
  )

  expect_best_by_parts(Case { groups, series: each(late_crash(), working_days()) })
}

test "a year's match is the best anywhere between gaps, and on a chart of another size" {
  options = each(
    Options { extent: :anywhere },
    Options { extent: :anywhere, max_gap: 3 },
    Options { extent: :anywhere, max_gap: 3, time_scale: 40, value_scale: 8.0 },
    Options { max_gap: 3 },
  )

  groups: List<Group> = [repeat([rise(), wildcard().at_most(30), fall(:sharp)], 1, 2)]
  expect_best_by_parts(Case { groups, series: working_days(), options })
}

// The limits keep the model quick.
test "a year's match is the best with comparisons" {
  up = rise().named("up")
  down = fall().named("down")
  groups: List<Group> = each(
    [once([up, fall().as_steep_as("up")])],
    [once([up.at_least(210), flat(), fall().gentler_than("up", 2.0)])],
    [once([up.at_most(30), wildcard(), fall().steeper_than("up", 3.0).at_most(40)])],
    [once([up.at_most(20)]), repeat([down.as_steep_as("up").at_least(100)], 1)],
    [
      repeat(
        [up.steeper_than("up").lasting(100, 110), down.gentler_than("down").lasting(72, 82)],
        2,
      ),
    ],
  )

  expect_best_by_parts(Case { groups, series: each(late_crash(), working_days()) })
}

test "a match anywhere in a year is the best with comparisons" {
  up = rise().named("up").at_most(25)
  down = each(fall().steeper_than("up", 3.0), fall().gentler_than("up", 3.0))
  options = Options { extent: :anywhere, max_gap: 3, time_scale: each(none, 40) }
  groups: List<Group> = [once([up, down.at_most(25)])]
  expect_best_by_parts(Case { groups, series: each(late_crash(), working_days()), options })
}

test "the match is the best for a random shape, on up to 120 readings" (seed: Int) {
  Case { groups, series, options } = random_case(seed, 120)

  // Comparisons and long repeats would make the model too slow here.
  plain = without_comparisons(groups)
    .map(group => Group { ..group, max_rounds: min(group.max_rounds, 2) })
  expect_best_by_parts(Case { groups: plain, series, options })
}
