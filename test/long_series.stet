// Searches series as long as the longest that README.md gives a time for. They're too long for the
// model, so each is drawn with corners that are known.

import random
import trends { Match, Options, Series, Shape, fall, flat, once, repeat, rise, wildcard }
import ../tests/samples { through }

fn only_match(shape: Shape, series: Series, options: Options = Options {}) -> Match {
  [found] = trends.search(shape, [series], options) else panic("the series should fit")
  found
}

fn expect_breakpoints(found: Match, expected: [Int]) {
  if found.breakpoints() != expected { panic("divided at {found.breakpoints()}, not {expected}") }
}

// The best division may be a few readings off the corners, but can't score less than they do.
fn long_segments() {
  mesa = through([(0, 0.0), (15_000, 1.0), (19_000, 1.0), (20_000, 0.0)])
  up = rise(:slow).named("up")
  down = fall(:sharp).steeper_than("up", 14.0)
  at_corners =
    only_match(Shape.of([up.lasting(15_000, 15_000), flat().lasting(4000, 4000), down]), mesa)
  expect_breakpoints(at_corners, [0, 15_000, 19_000, 20_000])

  best = only_match(Shape.of([up, flat(), down]), mesa)
  if not (best.score >= at_corners.score > 0.999) {
    panic("scored {best.score}, and {at_corners.score} at the corners")
  }
}

fn many_readings() {
  series =
    through([(0, 0.0), (1000, 0.0), (1100, 1.0), (990_000, 1.0), (990_100, 0.0), (1_000_000, 0.0)])
  shape = Shape.of([rise().at_most(100), wildcard(), fall().at_most(100)])
  found = only_match(shape, series, Options { extent: :anywhere })
  expect_breakpoints(found, [1000, 1100, 990_000, 990_100])
}

fn many_rounds() {
  corners = List.filled_by(601, at => (10 * at, F64(at % 2)))
  peaks = repeat([rise().at_most(40), fall().at_most(40)], 1, 300)
  expect_breakpoints(only_match(Shape.new([peaks]), through(corners)), corners.map(it => it.0))

  with_flat = corners + [(7000, 0.0)]
  found = only_match(Shape.new([peaks, once([flat()])]), through(with_flat))
  expect_breakpoints(found, with_flat.map(corner => corner.0))
}

// Each of 5,000 steps shares its flats with its neighbors.
fn many_occurrences() {
  corners = List.filled_by(10_002, at => (200 * (at / 2) + 100 * (at % 2), F64(at / 2)))
  level = flat().at_most(100).as_context()
  shape = Shape.of([level, rise().at_most(100), level])
  options = Options { time_scale: 200, value_scale: 1.0 }
  found = trends.occurrences_in(shape, through(corners), 0.85, options)
  if found.size != 5000 { panic("found {found.size} steps") }
  for at, step in found.sorted_by(it => it.core_start) {
    if step.breakpoints() != corners[2 * at..2 * at + 4].map(corner => corner.0) {
      panic("step {at} is at {step.breakpoints()}")
    }
  }
}

// Noise on the flats makes false steps, which an amount keeps out.
fn steps_among_blips() {
  var rng = random.new(1)
  values = List.filled_by(1_000_000, at => {
    F64(at / 200) + F64((at % 200 - 80).clamp(0, 40)) / 40.0 + 0.02 * rng.normal()
  })

  (level, up) = (flat().at_most(100).as_context(), rise().at_most(100))
  options = Options { time_scale: 200, value_scale: 1.0 }
  first_hundred = Series.evenly_spaced("a", values[..20_000])
  with_blips = trends.occurrences_in(Shape.of([level, up, level]), first_hundred, 0.85, options)
  if with_blips.size <= 100 { panic("there are no false steps to keep out") }

  shape = Shape.of([level, up.by_at_least(0.5), level])
  found = trends.occurrences_in(shape, Series.evenly_spaced("a", values), 0.85, options)
  if found.size != 5000 { panic("found {found.size} steps") }
  for at, step in found.sorted_by(it => it.core_start) {
    if not (200 * at < step.core_start < 200 * at + 100 < step.core_end < 200 * at + 200) {
      panic("step {at} is at {step.breakpoints()}")
    }
  }
}

fn main() {
  long_segments()
  many_readings()
  many_rounds()
  many_occurrences()
  steps_among_blips()
}
