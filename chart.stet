// A series as it would look on a chart that's 1 wide and 1 high, and the lines that fit it there.
//
// Scores are worked out from the chart alone. It only uses differences between values, which is why
// adding a constant to a series doesn't change them. Each difference is between two readings of one
// segment, since one from a far-off reading would round away the rest.

import ./options { Options, SearchError }
import ./series { Series, are_increasing }

// The median distance of normal noise from its mean, in standard deviations.
const median_deviation = 0.6745

// Pure noise has about this standard deviation, as a share of its range. A series that seems to be
// noisier is really zigzagging.
const most_noise = 0.2

// This many sharp corners are always taken to be real, so that a short series isn't taken for
// noise.
const real_corners = 8

// The most that a series' range may be, in chart heights. Sums of squares stay finite below this.
const greatest_height = 1e100

// The readings from `first` to `last`.
pub data Stretch { first: Size, last: Size }

// Where a division may be. It starts no later than `last_start`, and its core lies from `first` to
// `last`. Its context may go beyond those.
pub data Room { first: Size, last: Size, last_start: Size }

pub type Chart {
  pub readonly times: [Int],
  pub readonly reach: List<Size>,  // For each reading, the last one before a gap that's too long.
  pub readonly room: Room,
  values: [F64],
  time_unit: F64,   // The chart's width, in the series' time.
  value_unit: F64,  // The chart's height, in the series' values.
  noise: F64,       // The standard deviation of a height.
}
  claim are_increasing(@times) and @reach.size == @times.size
  claim every at, last in @reach { at <= last < @times.size }

// The least-squares line through a segment, in the chart's units. `scatter` is 12 times the
// variance around the line, which makes it comparable with the square of the line's change.
// `value_range` is the segment's highest reading less its lowest.
pub data Line { duration: F64, slope: F64, scatter: F64, value_range: F64 }

// The same line in the series' own units.
pub data Fitted { slope: F64, start_value: F64, end_value: F64 }

pub fn Chart.new(series: Series, options: Options = Options {}) -> Chart fails SearchError {
  require series.size() >= 2

  claim if succeeds {
    result.times == series.times
      and result.room == Room { first: 0, last: series.size() - 1, last_start: series.size() - 1 }
      and every at, last in result.reach { stops_at_gap(series.times, at, last, options.max_gap) }
  }

  (lowest, highest) = bounds_of(series.values)
  value_unit = options.value_scale else unit_for(lowest, highest)
  top = height_of(highest, lowest, value_unit)
  if not (top <= greatest_height) { fail :scale_too_small(series.name) }

  noise = match options.noise {
    none => min(noise_of(series.times, series.values, value_unit), most_noise * top)
    // This chart's height is arbitrary, so a noise has no size on it.
    some(_) if lowest == highest and options.value_scale is none => 0.0
    some(stated) => stated / value_unit
  }

  span = series.times[series.size() - 1] - series.times[0]
  Chart {
    times: series.times,
    reach: reach_of(series.times, options.max_gap),
    room: Room { first: 0, last: series.size() - 1, last_start: series.size() - 1 },
    time_unit: F64(options.time_scale else span),
    value_unit,
    values: series.values,
    noise,
  }
}

// The same chart with just the readings in `view`, whose positions then count from 0. It keeps the
// scales and the noise, so every segment has the score that it has on the whole chart.
pub fn Chart.section(self, view: Stretch, room: Room) -> Chart {
  require view.first <= room.first <= room.last <= view.last < @times.size
  require room.first <= room.last_start

  Stretch { first, last } = view
  Chart {
    times: @times[first..last + 1],
    reach: @reach[first..last + 1].map(end => Size(min(end, last) - first)),
    room: Room {
      first: room.first - first,
      last: room.last - first,
      last_start: room.last_start - first,
    },
    values: @values[first..last + 1],
    time_unit: @time_unit,
    value_unit: @value_unit,
    noise: @noise,
  }
}

// The last reading that a segment from `first` may reach, which is `first` if none may start there.
pub fn Chart.reach_from(self, first: Size, is_context: Bool) -> Size {
  if is_context { return @reach[first] }
  if @room.first <= first <= @room.last { min(@reach[first], @room.last) } else { first }
}

// The first reading that's at most this long before the one at `at`, with no long gap between.
pub fn Chart.earliest_within(self, at: Size, duration: Int) -> Size {
  max(
    @times[..at].partition_point(time => @times[at] - time > duration),
    @reach[..at].partition_point(last => last < at),
  )
}

// The last reading that's at most this long after the one at `at`, with no long gap between.
pub fn Chart.latest_within(self, at: Size, duration: Int) -> Size {
  at + @times[at + 1..@reach[at] + 1].partition_point(time => time - @times[at] <= duration)
}

// An amount in the series' own units, as a height on the chart.
pub fn Chart.height(self, amount: F64) -> F64 { amount / @value_unit }

fn bounds_of(values: [F64]) -> (F64, F64) {
  (values.min() else panic("there are readings"), values.max() else panic("there are readings"))
}

// The height of a chart that these values fill. Equal values are level at any scale, and a range
// that overflows is up to 2 high.
fn unit_for(lowest: F64, highest: F64) -> F64 {
  if lowest < highest { min(highest - lowest, F64.max_value()) } else { 1.0 }
}

// Whether no gap from `first` to `last` is too long, and the next one is, if there's a next one.
spec fn stops_at_gap(times: [Int], first: Int, last: Int, max_gap: Int) -> Bool {
  0 <= first <= last < times.size
    and (every at in first..last { times[at + 1] - times[at] <= max_gap })
    and (last == times.size - 1 or times[last + 1] - times[last] > max_gap)
}

fn reach_of(times: [Int], max_gap: Int) -> List<Size> {
  claim result.size == times.size
  claim every at, last in result { stops_at_gap(times, at, last, max_gap) }

  var reach = List.filled_by(times.size, at => Size(at))
  for at in reverse 1..times.size {
    invariant every i, last in reach {
      if i >= at - 1 { stops_at_gap(times, i, last, max_gap) } else { last == i }
    }

    if times[at] - times[at - 1] <= max_gap { reach[at - 1] = reach[at] }
  }

  reach
}

fn height_of(value: F64, base: F64, unit: F64) -> F64 {
  above = value - base
  if above.is_finite() { above / unit } else { value / unit - base / unit }
}

// Estimates the noise from how far a typical reading lies off the line between its neighbors.
fn noise_of(times: [Int], values: [F64], unit: F64) -> F64 {
  var deviations = List<F64>()
  for at in 1..times.size - 1 {
    after = F64(times[at] - times[at - 1]) / F64(times[at + 1] - times[at - 1])
    before = 1.0 - after
    off = before * height_of(values[at - 1], values[at], unit)
      + after * height_of(values[at + 1], values[at], unit)
    deviations.push(off.abs() / (1.0 + before * before + after * after).sqrt())
  }

  if deviations.size <= real_corners { return 0.0 }
  deviations.sort()
  deviations[(deviations.size - real_corners) / 2] / median_deviation
}

// Sums over a segment's readings, and their bounds. They're measured from its first reading, and
// not taken as differences of sums over the series, which would lose a short segment's digits.
type Sums {
  count: F64 = 1.0,
  x: F64 = 0.0,
  y: F64 = 0.0,
  xx: F64 = 0.0,
  xy: F64 = 0.0,
  yy: F64 = 0.0,
  lowest: F64 = 0.0,
  highest: F64 = 0.0,
}

inline fn Sums.add(edit self, x: F64, y: F64) {
  @count += 1.0
  @x += x
  @y += y
  @xx += x * x
  @xy += x * y
  @yy += y * y
  @lowest = if y < @lowest { y } else { @lowest }
  @highest = if y > @highest { y } else { @highest }
}

inline fn Sums.line(self, duration: F64, noise: F64) -> Line {
  share = 1.0 / @count
  covariation = @xy - @x * @y * share
  slope = covariation / (@xx - @x * @x * share)
  unexplained = @yy - @y * @y * share - slope * covariation
  residue = if unexplained > 0.0 { unexplained } else { 0.0 }  // Rounding can make it negative.

  // Fitting a line hides two readings' worth of noise. That's put back, or any two neighbors in a
  // noisy series would make a perfect rise or fall.
  scatter = 12.0 * (residue + 2.0 * noise * noise) * share
  Line { duration, slope, scatter, value_range: @highest - @lowest }
}

// Fits a line from the reading `first` to each later one, up to `last`. `lines[k]` ends at the
// reading `first + 1 + k`.
pub fn Chart.fit_from(self, first: Size, last: Size, edit lines: List<Line>) {
  lines.clear()
  per_time = 1.0 / @time_unit
  var sums = Sums {}
  for at in first + 1..last + 1 {
    x = F64(@times[at] - @times[first]) * per_time
    sums.add(x, height_of(@values[at], @values[first], @value_unit))
    lines.push(sums.line(x, @noise))
  }
}

// The line through the readings from `first` to `last`, for showing to the user.
pub fn Chart.fitted(self, first: Size, last: Size) -> Fitted {
  require first < last

  // The segment gets a chart of its own, since its heights could underflow on a much taller one.
  (lowest, highest) = bounds_of(@values[first..last + 1])
  unit = unit_for(lowest, highest)
  base = @values[first]
  var sums = Sums {}
  for at in first + 1..last + 1 {
    sums.add(F64(@times[at] - @times[first]), height_of(@values[at], base, unit))
  }

  duration = F64(@times[last] - @times[first])
  slope = sums.line(duration, @noise).slope
  start = (sums.y - slope * sums.x) / sums.count
  Fitted {
    slope: slope * unit,
    start_value: start.mul_add(unit, base),
    end_value: (start + slope * duration).mul_add(unit, base),
  }
}
