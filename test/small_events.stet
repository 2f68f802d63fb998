// Keeps the small events out of 1,000,000 readings with an amount, in a shape that also has a
// comparison. That has to take under a minute, with or without noise.

import trends { Options, Shape, fall, flat, rise }
import ../tests/samples { tall_and_short_tank, with_noise }

fn expect_tall_events(noise: F64, within: F64) {
  tank = with_noise(tall_and_short_tank(5000), noise, 1)
  up = rise().named("up").at_most(100).by_at_least(0.8)
  shape = Shape.of([up, flat().at_most(100), fall().at_most(100).as_steep_as("up", within)])
  start = Clock.monotonic()
  found = trends.occurrences_in(shape, tank, 0.85, Options { time_scale: 200 })
  elapsed = Clock.monotonic() - start
  if found.size != 2500 or elapsed >= 1m { panic("found {found.size}, in {elapsed}") }

  for at, event in found.sorted_by(it => it.core_start) {
    times = event.breakpoints().map(time => time - 400 * at)
    if not (0 <= times[0] < 45 < times[1] < 100 < times[2] < 155 < times[3] <= 200)
        or (noise == 0.0 and times != [20, 70, 130, 180]) {
      panic("event {at} is at {event.breakpoints()}, with a noise of {noise}")
    }
  }
}

fn main() {
  for (noise, within) in [(0.0, 1.25), (0.02, 1.25), (0.0, 1.0)] {
    expect_tall_events(noise, within)
  }
}
