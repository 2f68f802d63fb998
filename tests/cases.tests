// Makes random shapes and series, and checks a match against the model.

import random { Rng }
import trends {
  Group, Match, Occurrence, Options, Part, Segment, Series, Shape, best_match, fall, flat,
  occurrences_in, rise, wildcard,
}
import ./model { Cut, Picture }

pub data Case { groups: List<Group>, series: Series, options: Options = Options {} }

pub fn random_case(seed: Int, most_readings: Int) -> Case {
  var rng = random.new(seed)
  Case {
    groups: with_comparisons(random_groups(edit rng), edit rng),
    series: random_series(edit rng, most_readings),
    options: Options {
      max_gap: if rng.chance(0.3) { rng.between(1, 6) } else { Int.max_value() },
      extent: if rng.chance(0.3) { :anywhere } else { :whole },
      time_scale: if rng.chance(0.2) { rng.between(1, 40) } else { none },
      value_scale: if rng.chance(0.2) { 0.5 + 20.0 * rng.float() } else { none },
    },
  }
}

fn random_groups(edit rng: Rng) -> List<Group> {
  counts = [(1, 1), (1, 1), (1, 1), (0, 1), (0, 2), (1, 3), (2, 2), (0, 99), (1, 99), (2, 99)]
  loop {
    groups = List.filled_by(1 + rng.below(3), _ => {
      (min_rounds, max_rounds) = counts[rng.below(counts.size)]
      parts = List.filled_by(1 + rng.below(2), _ => random_part(edit rng))
      Group { parts, min_rounds, max_rounds }
    })

    if groups.any(group => group.min_rounds > 0 and group.parts.any(part => part.is_scored())) {
      return groups
    }
  }
}

// Half of the shapes get up to three comparisons.
fn with_comparisons(take groups: List<Group>, edit rng: Rng) -> List<Group> {
  var places = List<(Size, Size)>()
  for g, group in copy groups {
    for p, part in group.parts {
      groups[g].parts[p].name = "{g}.{p}"
      if part.is_scored() { places.push((g, p)) }
    }
  }

  for _ in 0..(if rng.chance(0.5) { 3 } else { 0 }) {
    (g, p) = places[rng.below(places.size)]
    other = places[rng.below(places.size)]
    if not (other < (g, p) or (other.0 == g and groups[g].max_rounds > 1)) { continue }

    name = "{other.0}.{other.1}"
    edit part = groups[g].parts[p]
    part = match rng.below(3) {
      0 => part.steeper_than(name, 0.5 + 2.0 * rng.float())
      1 => part.gentler_than(name, 0.5 + 2.0 * rng.float())
      else => part.as_steep_as(name)
    }
  }

  groups
}

pub fn without_comparisons(groups: [Group]) -> List<Group> {
  groups.map(group => Group {
    ..group,
    parts: group.parts.map(part => Part { ..part, comparisons: [] }),
  })
}

// Marks some parts at each end as context, where the shape allows that.
pub fn with_context(take groups: List<Group>, edit rng: Rng) -> List<Group> {
  var places = List<(Size, Size)>()
  for g, group in groups {
    for p in 0..group.parts.size { places.push((g, p)) }
  }

  for side in [places, places.reversed()] {
    for (g, p) in side.first_items(rng.below(3)) {
      var marked = copy groups
      marked[g].parts[p] = marked[g].parts[p].as_context()
      _ = Shape.new(marked) catch _ { break }
      groups = marked
    }
  }

  groups
}

// A case for occurrences, which may have context.
pub fn marked_case(seed: Int, most_readings: Int) -> Case {
  Case { groups, series, options } = random_case(seed, most_readings)
  var rng = random.new(seed)
  Case {
    groups: with_context(groups, edit rng),
    series,
    options: Options { ..options, extent: :anywhere },
  }
}

// Gives most of the rises and falls an amount. On a coarse series, many moves just reach theirs.
pub fn with_amounts(take example: Case, seed: Int) -> Case {
  var rng = random.new(~seed)
  for edit group in example.groups {
    for edit part in group.parts {
      if part.trend is :rise(_) | :fall(_) { part = part.by_at_least(F64(rng.below(7)) / 2.0) }
    }
  }

  example
}

pub fn with_or_without_amounts(example: Case, seed: Int) -> Case {
  each(example, with_amounts(example, seed))
}

// States a noise, which may be 0, or far more than the series' range.
pub fn with_stated_noise(example: Case, seed: Int) -> Case {
  var rng = random.new(seed ^ 1)
  noise = if rng.chance(0.2) { 0.0 } else { 10.0.pow(3.0 * rng.float() - 2.0) }
  Case { ..example, options: Options { ..example.options, noise } }
}

fn random_part(edit rng: Rng) -> Part {
  kinds = [rise(), rise(:slow), rise(:sharp), fall(), fall(:slow), fall(:sharp), flat(), wildcard()]
  var part = kinds[rng.below(kinds.size)]
  if rng.chance(0.25) { part.min_duration = rng.below(5) }
  if rng.chance(0.25) { part.max_duration = part.min_duration + 1 + rng.below(8) }
  part
}

// The values are multiples of 1/1024. Some series have few different ones, so that divisions tie.
pub fn random_series(edit rng: Rng, most_readings: Int) -> Series {
  is_coarse = rng.chance(0.3)
  var times = List<Int>(), values = List<F64>(), time = rng.between(-9, 9), value = 0.0
  for _ in 0..max(rng.below(most_readings + 1), rng.below(most_readings + 1)) {
    time += if rng.chance(0.8) { 1 } else { 2 + rng.below(4) }
    value += if is_coarse {
      F64(rng.below(3) - 1)
    } else {
      (1024.0 * rng.normal()).round() / 1024.0
    }

    times.push(time)
    values.push(value)
  }

  Series.new("a", times, values) catch e { panic("{e}") }
}

pub fn Case.find(self, least_score: F64, limit: Int = Int.max_value()) -> List<Occurrence> {
  occurrences_in(Shape.new(@groups), @series, least_score, @options, limit)
}

// Compares the match with the model that tries every division, which needs a very short series.
pub fn expect_best_of_all(example: Case) {
  expect_best(example, model.best_score(example.groups, example.series, example.options))
}

// Compares the match with the model that adds a part at a time.
pub fn expect_best_by_parts(example: Case) {
  expect_best(example, model.best_score_by_parts(example.groups, example.series, example.options))
}

// The match has to have the score `expected`, and the scores and lines that the model gives its
// segments.
fn expect_best(example: Case, expected: F64?) {
  Case { groups, series, options } = example
  found = best_match(Shape.new(groups), series, options)
  expect_scores(found, example, expected)
  if found is some(best) { expect_lines(best, series) }
}

pub fn expect_lines(best: Match, series: Series) {
  for segment in best.segments {
    line = model.line_through(series, segment.first, segment.last)
    expect segment.slope.is_near(line.slope, 1e-9)
    expect segment.start_value.is_near(line.start_value, 1e-9)
    expect segment.end_value.is_near(line.end_value, 1e-9)
  }
}

// The same, apart from the lines.
pub fn expect_scores(found: Match?, example: Case, expected: F64?) {
  Case { groups, series, options } = example
  expect (found is none) == (expected is none)

  best = found else return
  expect best.score.is_near(expected else panic("checked above"), 1e-9)

  parts = groups.flat_map(group => group.parts)
  cuts = cuts_of(best.segments, groups)
  picture = Picture.new(series, options)
  expect best.score.is_near(picture.score(cuts), 1e-9)
  for at, segment in best.segments {
    expect segment.score.is_near(picture.score_of_last(cuts[..at + 1]), 1e-9)
    expect segment.name == parts[segment.part].name
  }
}

pub fn cuts_of(segments: [Segment], groups: [Group]) -> List<Cut> {
  parts = groups.flat_map(group => group.parts)
  segments.map(it => Cut { place: it.part, part: parts[it.part], first: it.first, last: it.last })
}
