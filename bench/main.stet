// Times searches of random walks, for the figures in README.md.

import random
import trends { Group, Options, Shape, fall, flat, once, repeat, rise, wildcard }
import ../tests/samples { random_walk }

fn time(title: Str, shape: Shape, count: Size, size: Size, options: Options = Options {}) {
  var rng = random.new(1)
  all_series = List.filled_by(count, _ => random_walk(edit rng, size))
  start = Clock.monotonic()
  found = trends.search(shape, all_series, options)
  elapsed = Clock.monotonic() - start
  total = found.sum(best => best.score).to_fixed(9)
  Console.print("{title}: {count} x {size} in {elapsed.ms()} ms ({found.size} fit, total {total})")
  _ = Stdout.flush()
}

fn main() {
  mesa = Shape.of([rise(:slow), flat(), fall(:sharp)])
  time("three parts", mesa, 1000, 365)
  time("three parts", mesa, 1, 20_000)

  (peaks, level) = (repeat([rise(), fall()], 2), once([flat()]))
  time("any number of peaks", Shape.new([peaks]), 1000, 365)
  time("peaks, then a flat", Shape.new([peaks, level]), 1000, 365)
  time("peaks between flats", Shape.new([level, peaks, level]), 1000, 365)
  time(
    "two to four peaks, then a flat",
    Shape.new([repeat([rise(), fall()], 2, 4), level]),
    1000,
    365,
  )

  (ups, downs) = (repeat([rise()], 1), repeat([fall()], 1))
  time("two repeats", Shape.new([ups, downs]), 20, 365)
  time("four repeats", Shape.new([ups, downs, ups, downs]), 20, 365)

  short_peaks = repeat([rise().at_most(40), fall().at_most(40)], 1)
  time("hundreds of rounds", Shape.new([short_peaks, once([flat().at_most(40)])]), 1, 20_000)

  bursts = Shape.of([rise().at_most(100), wildcard(), fall().at_most(100)])
  time("short parts and a wildcard", bursts, 1, 1_000_000, Options { extent: :anywhere })

  up = rise().named("up")
  down = fall().named("down")
  compared: List<(Str, List<Group>)> = [
    ("one comparison", [once([up, flat(), fall().steeper_than("up", 2.0)])]),
    ("as steep, inside", [once([wildcard(), up, flat(), fall().as_steep_as("up"), wildcard()])]),
    ("two at once", [once([up, down, rise().steeper_than("up"), fall().gentler_than("down")])]),
    ("ever steeper", [repeat([up.steeper_than("up"), fall()], 2, 5)]),
    ("both ever steeper", [repeat([up.steeper_than("up"), down.steeper_than("down")], 4, 4)]),
    ("all like the first", [once([up]), repeat([fall(), rise().as_steep_as("up")], 2)]),
  ]

  for (title, groups) in compared {
    time(title, Shape.new(groups), 20, 365)
    time(title, Shape.new(groups), 2, 1000)
  }
}
