import random
import ./options { Options }
import ./series { Series }
import ./trends { fall, rise }

test "every core that keeps its limits and bridges no gap lies in one of the first rooms" (
  seed: Int,
) {
  var rng = random.new(seed), times: List<Int> = [0]
  for _ in 0..1 + rng.below(60) {
    times.push(times[times.size - 1] + if rng.chance(0.8) { 1 } else { 2 + rng.below(6) })
  }

  chart = Chart.new(Series.new("a", times, times.map(_ => 0.0)), Options { max_gap: each(5, 99) })
  longest = 1 + rng.below(9)
  shape = Shape.of([fall().at_most(1 + rng.below(5)).as_context(), rise().at_most(longest)])
  rooms = first_rooms(shape, chart)
  for first in 0..times.size {
    for last in first + 1..=chart.reach[first] {
      if times[last] - times[first] > longest { break }
      expect rooms.any(room => room.first <= first <= room.last_start and last <= room.last)
    }
  }
}
