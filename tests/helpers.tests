import random
import trends { Match, Options, Series, Shape }

// Readings at the times 0, 1, 2 and so on, along straight lines between (time, value) corners.
pub fn through(corners: [(Int, F64)], name: Str = "a") -> Series {
  var values: List<F64> = [corners[0].1]
  for at in 1..corners.size {
    (start, from) = corners[at - 1]
    (end, to) = corners[at]
    for step in 1..=end - start {
      values.push(from + (to - from) * F64(step) / F64(end - start))
    }
  }

  Series.evenly_spaced(name, values)
}

pub fn with_noise(series: Series, deviation: F64, seed: Int) -> Series {
  var rng = random.new(seed)
  Series.new(
    series.name,
    series.times,
    series.values.map(value => value + deviation * rng.normal()),
  )
}

pub fn match_of(shape: Shape, series: Series, options: Options = Options {}) -> Match {
  trends.best_match(shape, series, options) else panic("{series.name} should fit")
}
