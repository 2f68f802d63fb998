import random
import ./outlook { impossible }
import ./shape { Shape }
import ./tests/cases { Case, random_case, with_or_without_amounts }
import ./trends { Group, fall, flat, once, repeat, rise, wildcard }

// A search that never meets a crowd has no bands, and is compared with the model in tests/.
fn expect_same_in_any_crowd(example: Case) {
  Case { groups, series, options } = example
  if series.size() < 2 { return }

  shape = Shape.new(groups)
  plan = Plan.new(shape, series.size(), options.extent) else return
  chart = Chart.new(series, options)
  outlook = Outlook.new(plan, chart, 0.5)
  totals = [1, 4, 1_000_000].map(crowd => {
    pieces = beat_in_bands(impossible, outlook, plan, chart, :exact, crowd) else return -99.0
    pieces.filter(it => shape.parts[it.part].is_scored()).sum(it => it.score - outlook.target)
  })

  expect totals.all(total => total.is_near(totals[2], 1e-12))
}

test "the best total is the same however often the search is split" (seed: Int) {
  expect_same_in_any_crowd(with_or_without_amounts(random_case(seed, 14), seed))
}

test "splitting keeps the best total where several parts are compared, or one may be missing" (
  seed: Int,
) {
  var rng = random.new(seed)
  (up, down) = (rise().named("up"), fall().named("down"))
  like_up = down.as_steep_as("up", 1.0 + 0.3 * rng.float())
  groups: List<Group> = each(
    [once([up, wildcard(), like_up, rise().steeper_than("down").gentler_than("up")])],
    [once([up, down, flat(), rise().as_steep_as("up", 1.0).as_steep_as("down")])],
    [once([up]), repeat([wildcard().at_most(3), like_up], 0, 3)],
    [once([flat()]), repeat([up], 0, 1), once([wildcard(), like_up.steeper_than("up", 2.0)])],
    [repeat([up, flat(), like_up], 1, 2)],
  )

  expect_same_in_any_crowd(with_or_without_amounts(Case { ..random_case(seed, 14), groups }, seed))
}

test "a rough search is never split, however small a crowd is" (seed: Int) {
  Case { groups, series, options } = with_or_without_amounts(random_case(seed, 14), seed)
  if series.size() < 2 { return }

  shape = Shape.new(groups)
  plan = Plan.new(shape, series.size(), options.extent) else return
  chart = Chart.new(series, options)
  outlook = Outlook.new(plan, chart, 0.5)
  expect frontier.beat(impossible, outlook, plan, chart, :rough, 1).pivot is none
}
