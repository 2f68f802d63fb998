// Finds 5,000 events in 1,000,000 readings, which has to take under a minute. It's tried with and
// without context and amounts, on events that are identical, and that get steadily better or worse.
// Build it with `stet build`, so that it's optimized.

import trends { Options, Shape, fall, flat, rise }
import ../tests/samples { growing_tank }

const events = 5000

// A taller event scores more.
fn expect_all(shape: Shape, growth: F64, core: (Int, Int)) {
  series = growing_tank(events, growth)
  start = Clock.monotonic()
  found = trends.occurrences_in(shape, series, 0.85, Options { time_scale: 200 })
  elapsed = Clock.monotonic() - start
  if found.size != events or elapsed >= 1m { panic("found {found.size}, in {elapsed}") }

  for rank, it in found {
    base = 200 * if growth > 0.0 { events - 1 - rank } else { rank }
    if it.breakpoints() != [20, 70, 130, 180].map(time => base + time)
        or (it.core_start - base, it.core_end - base) != core {
      panic("occurrence {rank} is at {it.breakpoints()}, with a growth of {growth}")
    }
  }
}

fn main() {
  (up, level, down) = (rise().at_most(100), flat().at_most(100), fall().at_most(100))
  plain = Shape.of([up, level, down])
  marked = Shape.of([up.as_context(), level, down.as_context()])

  // The smallest event is just over 0.5 high.
  measured = Shape.of([up.by_at_least(0.5), level, down.by_at_least(0.5).as_context()])
  for growth in [0.0, 1e-4, -1e-4] {
    expect_all(plain, growth, (20, 180))
    expect_all(marked, growth, (70, 130))
    expect_all(measured, growth, (20, 130))
  }
}
