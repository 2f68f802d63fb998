// Finds 5,000 events in 1,000,000 readings, which has to take under a minute. It's tried with and
// without context and amounts, on events that are identical, and that get steadily better or worse.
// Build it with `stet build`, so that it's optimized.

import trends { Options, Series, Shape, fall, flat, rise }

const events = 5000

// Every 200 readings, a tank fills from 20 to 70, stays full, and drains from 130 to 180. Each
// event is `growth` taller than the one before, which makes it score more.
fn cycles(growth: F64) -> Series {
  values = List.filled_by(200 * events, at => {
    F64(min(at % 200 - 20, 180 - at % 200).clamp(0, 50)) * (1.0 + growth * F64(at / 200))
  })

  Series.evenly_spaced("tank", values)
}

fn expect_all(shape: Shape, growth: F64, core: (Int, Int)) {
  series = cycles(growth)
  start = Clock.monotonic()
  found = trends.occurrences_in(shape, series, 0.85, Options { time_scale: 200 })
  elapsed = Clock.monotonic() - start
  if found.size != events or elapsed >= 1m { panic("found {found.size}, in {elapsed}") }

  for rank, it in found {
    base = 200 * if growth > 0.0 { events - 1 - rank } else { rank }
    if it.breakpoints() != [20, 70, 130, 180].map(time => base + time)
        or (it.core_start - base, it.core_end - base) != core {
      panic("occurrence {rank} is at {it.breakpoints()}, with a growth of {growth}")
    }
  }
}

fn main() {
  (up, level, down) = (rise().at_most(100), flat().at_most(100), fall().at_most(100))
  plain = Shape.of([up, level, down])
  marked = Shape.of([up.as_context(), level, down.as_context()])

  // The smallest event is just over 25 high.
  measured = Shape.of([up.by_at_least(25.0), level, down.by_at_least(25.0).as_context()])
  for growth in [0.0, 1e-4, -1e-4] {
    expect_all(plain, growth, (20, 180))
    expect_all(marked, growth, (70, 130))
    expect_all(measured, growth, (20, 130))
  }
}
