// Random shapes and series, compared with the model and with themselves.

import random { Rng }
import trends {
  Group, Options, Part, Series, Shape, best_match, fall, flat, once, repeat, rise, wildcard,
}
import ./model { Cut, Picture }

data Case { groups: List<Group>, series: Series, options: Options }

fn random_case(seed: Int, most_readings: Int) -> Case {
  var rng = random.new(seed)
  Case {
    groups: with_comparisons(random_groups(edit rng), edit rng),
    series: random_series(edit rng, most_readings),
    options: Options {
      max_gap: if rng.chance(0.3) { rng.between(1, 6) } else { Int.max_value() },
      extent: if rng.chance(0.3) { :anywhere } else { :whole },
      time_scale: if rng.chance(0.2) { rng.between(1, 40) } else { none },
      value_scale: if rng.chance(0.2) { 0.5 + 20.0 * rng.float() } else { none },
    },
  }
}

fn random_groups(edit rng: Rng) -> List<Group> {
  counts = [(1, 1), (1, 1), (1, 1), (0, 1), (0, 2), (1, 3), (2, 2), (0, 99), (1, 99), (2, 99)]
  loop {
    groups = List.filled_by(1 + rng.below(3), _ => {
      (min_rounds, max_rounds) = counts[rng.below(counts.size)]
      parts = List.filled_by(1 + rng.below(2), _ => random_part(edit rng))
      Group { parts, min_rounds, max_rounds }
    })

    if groups.any(group => group.min_rounds > 0 and group.parts.any(part => part.is_scored())) {
      return groups
    }
  }
}

// Half of the shapes get up to three comparisons.
fn with_comparisons(take groups: List<Group>, edit rng: Rng) -> List<Group> {
  var places = List<(Size, Size)>()
  for g, group in copy groups {
    for p, part in group.parts {
      groups[g].parts[p].name = "{g}.{p}"
      if part.is_scored() { places.push((g, p)) }
    }
  }

  for _ in 0..(if rng.chance(0.5) { 3 } else { 0 }) {
    (g, p) = places[rng.below(places.size)]
    other = places[rng.below(places.size)]
    if not (other < (g, p) or (other.0 == g and groups[g].max_rounds > 1)) { continue }

    name = "{other.0}.{other.1}"
    edit part = groups[g].parts[p]
    part = match rng.below(3) {
      0 => part.steeper_than(name, 0.5 + 2.0 * rng.float())
      1 => part.gentler_than(name, 0.5 + 2.0 * rng.float())
      else => part.as_steep_as(name)
    }
  }

  groups
}

fn random_part(edit rng: Rng) -> Part {
  kinds = [rise(), rise(:slow), rise(:sharp), fall(), fall(:slow), fall(:sharp), flat(), wildcard()]
  var part = kinds[rng.below(kinds.size)]
  if rng.chance(0.25) { part.min_duration = rng.below(5) }
  if rng.chance(0.25) { part.max_duration = part.min_duration + 1 + rng.below(8) }
  part
}

// The values are multiples of 1/1024. Some series have few different ones, so that divisions tie.
fn random_series(edit rng: Rng, most_readings: Int) -> Series {
  is_coarse = rng.chance(0.3)
  var times = List<Int>(), values = List<F64>(), time = rng.between(-9, 9), value = 0.0
  for _ in 0..max(rng.below(most_readings + 1), rng.below(most_readings + 1)) {
    time += if rng.chance(0.8) { 1 } else { 2 + rng.below(4) }
    value += if is_coarse {
      F64(rng.below(3) - 1)
    } else {
      (1024.0 * rng.normal()).round() / 1024.0
    }

    times.push(time)
    values.push(value)
  }

  Series.new("a", times, values) catch e { panic("{e}") }
}

fn changed(series: Series, change: fn(F64) -> F64) -> Series {
  Series.new(series.name, series.times, series.values.map(value => change(value)))
}

fn expect_same_as_model(example: Case) {
  Case { groups, series, options } = example
  found = best_match(Shape.new(groups), series, options)
  expected = model.best_score(groups, series, options)
  expect (found is none) == (expected is none)

  best = found else return
  expect best.score.is_near(expected else panic("checked above"), 1e-9)

  parts = groups.flat_map(group => group.parts)
  cuts = best.segments.map(it => Cut { part: parts[it.part], first: it.first, last: it.last })
  picture = Picture.new(series, options)
  expect best.score.is_near(picture.score(cuts), 1e-9)
  for at, segment in best.segments {
    expect segment.score.is_near(picture.score_of_last(cuts[..at + 1]), 1e-9)
    expect segment.name == parts[segment.part].name

    line = model.line_through(series, segment.first, segment.last)
    expect segment.slope.is_near(line.slope, 1e-9)
    expect segment.start_value.is_near(line.start_value, 1e-9)
    expect segment.end_value.is_near(line.end_value, 1e-9)
  }
}

test "the match is the best of all divisions, and is missing only if there are none" (seed: Int) {
  expect_same_as_model(random_case(seed, 8))
}

test "that also holds of series that are long enough to have noise" {
  for seed in 0..60 { expect_same_as_model(random_case(seed, 13)) }
}

// These have enough readings for many partial divisions to compete on one frontier.
test "that also holds where comparisons pull against the best division without them" {
  up = rise().named("up")
  down = fall().named("down")
  groups: List<Group> = each(
    [once([up, wildcard(), fall().steeper_than("up", 3.0)])],
    [once([up, flat(), fall().as_steep_as("up")])],
    [once([up, down, rise().gentler_than("up", 2.0), fall().steeper_than("down", 2.0)])],
    [repeat([up.steeper_than("up", 2.0), down.gentler_than("down")], 1, 2)],
    [repeat([up.gentler_than("down", 2.0), down], 2, 2)],
    [once([up]), repeat([fall().as_steep_as("up")], 1, 4)],
  )

  var rng = random.new(7)
  for _ in 0..25 {
    expect_same_as_model(Case { groups, series: random_series(edit rng, 18), options: Options {} })
  }
}

test "adding a constant without rounding changes no score, breakpoint or slope" (
  seed: Int,
  shift: i32,
) {
  Case { groups, series, options } = random_case(seed, 24)
  before = best_match(Shape.new(groups), series, options)
  after = best_match(Shape.new(groups), changed(series, value => value + F64(shift)), options)
  expect before?.score == after?.score
  expect before?.breakpoints() == after?.breakpoints()
  expect before.map(best => best.segments.map(segment => segment.slope))
    == after.map(best => best.segments.map(segment => segment.slope))
}

test "adding any constant changes a score by no more than rounding" (seed: Int, tenths: i16) {
  Case { groups, series, options } = random_case(seed, 24)
  uneven = changed(series, value => value / 3.0)
  shifted = changed(uneven, value => value + F64(tenths) / 10.0)
  before = best_match(Shape.new(groups), uneven, options)
  after = best_match(Shape.new(groups), shifted, options)
  expect (before is none) == (after is none)
  if before is some(a) and after is some(b) { expect a.score.is_near(b.score, 1e-9) }
}

test "any finite readings can be searched" (seed: Int, readings: List<(Int, F64)>) {
  // The times are halved so that their span fits in an Int.
  finite = readings.filter(reading => reading.1.is_finite())
  var kept = finite.map(((time, value)) => (time >> 1, value)).sorted_by(reading => reading.0)
  kept.dedup_by(reading => reading.0)
  kept.truncate(12)
  series = Series.new("a", kept.map(reading => reading.0), kept.map(reading => reading.1))
  Case { groups, options, .. } = random_case(seed, 0)
  found = best_match(Shape.new(groups), series, Options { ..options, value_scale: none })
  if found is some(best) {
    expect best.segments.all(segment => 0.0 <= segment.score <= 1.0)
  }
}
