// Made-up series for the tests, the scripts and the benchmarks. This isn't a .tests file, since a
// program couldn't import one.

import random { Rng }
import trends { Series }

// Readings at the times 0, 1, 2 and so on, along straight lines between (time, value) corners.
pub fn through(corners: [(Int, F64)], name: Str = "a") -> Series {
  var values: List<F64> = [corners[0].1]
  for at in 1..corners.size {
    (start, from) = corners[at - 1]
    (end, to) = corners[at]
    for step in 1..=end - start {
      values.push(from + (to - from) * F64(step) / F64(end - start))
    }
  }

  Series.evenly_spaced(name, values)
}

pub fn series_of(values: [Int], name: Str = "a") -> Series {
  Series.evenly_spaced(name, values.map(value => F64(value)))
}

// Each event takes 200 readings, in which a tank fills from 20 to 70, stays full, and drains from
// 130 to 180. `height_of` is given the event's number, from 0.
pub fn tank(events: Size, height_of: fn(Int) -> F64) -> Series {
  values = List.filled_by(200 * events, at => {
    fullness = F64(min(at % 200 - 20, 180 - at % 200).clamp(0, 50)) / 50.0
    fullness * height_of(at / 200)
  })

  Series.evenly_spaced("tank", values)
}

// Each event is `growth` taller than the one before, and the first is 1 high.
pub fn growing_tank(events: Size, growth: F64) -> Series {
  tank(events, event => 1.0 + growth * F64(event))
}

// Every second event is half as high. Each falls as steeply as it rises.
pub fn tall_and_short_tank(events: Size) -> Series {
  tank(events, event => if event % 2 == 0 { 1.0 } else { 0.5 })
}

// Starts at 0, and takes standard normal steps.
pub fn random_walk(edit rng: Rng, size: Size) -> Series {
  var values: List<F64> = [0.0]
  while values.size < size { values.push(values[values.size - 1] + rng.normal()) }
  Series.evenly_spaced("a", values)
}

// The same times, with each value changed.
pub fn changed(series: Series, change: fn(F64) -> F64) -> Series {
  Series.new(series.name, series.times, series.values.map(value => change(value)))
}

pub fn with_noise(series: Series, deviation: F64, seed: Int) -> Series {
  var rng = random.new(seed)
  changed(series, value => value + deviation * rng.normal())
}

// A year of days, whose best divisions have a segment that takes most of it.
pub fn late_crash() -> Series {
  with_noise(through([(0, 0.0), (290, 40.0), (340, 40.0), (364, 5.0)]), 1.0, 1)
}

// A random walk with no readings at weekends, or for the three weeks from day 100.
pub fn working_days() -> Series {
  var rng = random.new(2)
  days = List.filled_by(365, day => day).filter(day => day % 7 < 5 and not (100 <= day < 121))
  Series.new("a", days, random_walk(edit rng, days.size).values)
}
