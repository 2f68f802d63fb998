// Checks that 1,000 random walks of 365 readings take under a minute for each of two shapes with a
// repeat among other parts. Build it with `stet build`, so that it's optimized.

import random
import trends { Shape, fall, flat, once, repeat, rise }
import ../tests/samples { random_walk }

fn main() {
  var rng = random.new(1)
  walks = List.filled_by(1000, _ => random_walk(edit rng, 365))
  (peaks, level) = (repeat([rise(), fall()], 2), once([flat()]))
  for shape in [Shape.new([peaks, level]), Shape.new([level, peaks, level])] {
    start = Clock.monotonic()
    found = trends.search(shape, walks)
    elapsed = Clock.monotonic() - start
    if found.size != 1000 or elapsed >= 1m { panic("{found.size} fit, in {elapsed}") }
  }
}
