// Times searches for occurrences in long records, for the figures in README.md.

import trends { Group, Options, Series, Shape, fall, flat, once, repeat, rise }
import ../tests/samples { growing_tank, with_noise }

fn cycles(events: Size, noise: F64, growth: F64 = 0.0) -> Series {
  with_noise(growing_tank(events, growth), noise, 1)
}

fn time(title: Str, groups: [Group], series: Series) {
  start = Clock.monotonic()
  found = trends.occurrences_in(Shape.new(groups), series, 0.85, Options { time_scale: 200 })
  elapsed = Clock.monotonic() - start
  Console.print("{title}: {found.size} in {series.size()} readings, in {elapsed.ms()} ms")
  _ = Stdout.flush()
}

fn main() {
  (up, level, down) = (rise().named("up").at_most(100), flat().at_most(100), fall().at_most(100))
  edge = level.as_context()
  noisy = cycles(5000, 0.02)
  records = [
    ("identical", cycles(5000, 0.0)),
    ("better", cycles(5000, 0.0, 1e-4)),
    ("worse", cycles(5000, 0.0, -1e-4)),
    ("noisy", noisy),
  ]

  (cycle, step) = ([once([up, level, down])], [once([edge, up, edge])])
  for (kind, series) in records {
    time("three parts, {kind}", cycle, series)
    time("context, {kind}", step, series)
  }

  time("optional context", [repeat([edge], 0, 1), once([up]), repeat([edge], 0, 1)], noisy)
  time("one or more cycles", [repeat([up, level, down], 1)], noisy)
  time("a comparison that's met", [once([up, level, down.as_steep_as("up")])], noisy)
  time("one that's missed", [once([up, level, down.steeper_than("up", 3.0)])], cycles(500, 0.0))

  (far_up, far_down) = (up.by_at_least(0.5), down.by_at_least(0.5))
  time("three parts, with amounts", [once([far_up, level, far_down])], noisy)
  time("context, with an amount", [once([edge, far_up, edge])], noisy)
  time("an amount that's never reached", [once([edge, up.by_at_least(2.0), edge])], noisy)
  time("a comparison, with amounts", [once([far_up, level, far_down.as_steep_as("up")])], noisy)

  for events in [15, 100] {
    time("no limits", [once([rise(), flat(), fall()])], cycles(events, 0.02))
  }

  time(
    "context with no limits",
    [once([flat().as_context(), up, flat().as_context()])],
    cycles(15, 0.02),
  )
}
