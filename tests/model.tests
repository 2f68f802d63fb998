// Two slow, plain searches, which score a division by the formulas in README.md. They call nothing
// of the package's.

import trends { Comparison, Group, Options, Part, Series, Trend }

// The readings from `first` to `last`, matched with the part that was written at `place`.
pub data Cut { place: Int, part: Part, first: Int, last: Int }

// One round of the part that was written at `place`.
data Turn { place: Int, part: Part }

// The best score of any division, or none if there's no division. It tries every one.
pub fn best_score(groups: [Group], series: Series, options: Options) -> F64? {
  if series.times.size < 2 { return none }

  picture = Picture.new(series, options)
  all_divisions(groups, series, options).map(cuts => picture.score(cuts)).max()
}

pub fn all_divisions(groups: [Group], series: Series, options: Options) -> List<List<Cut>> {
  size = series.times.size
  var found = List<List<Cut>>()
  for turns in orders(groups, size - 1) {
    for first in 0..(if options.extent is :whole { 1 } else { size }) {
      found.append(divisions(turns, first, series, options))
    }
  }

  found
}

// The times at which an occurrence's core starts and ends.
pub data Core { start: Int, end: Int }

pub fn core_of(cuts: [Cut], series: Series) -> Core {
  own = cuts.filter(cut => not cut.part.is_context)
  Core { start: series.times[own[0].first], end: series.times[own[own.size - 1].last] }
}

// Two cores may share an end reading, and nothing more.
pub fn Core.is_clear_of(self, taken: [Core]) -> Bool {
  taken.all(other => @end <= other.start or other.end <= @start)
}

// The same, for a series that has too many divisions to try. It takes each order of parts in turn,
// and adds a part at a time. Only context may overlap the cores in `taken`.
pub fn best_score_by_parts(
  groups: [Group],
  series: Series,
  options: Options,
  taken: [Core] = [],
) -> F64? {
  size = series.times.size
  if size < 2 { return none }

  picture = Picture.new(series, options)
  span = series.times[size - 1] - series.times[0]
  possible = orders(groups, size - 1).filter(turns => turns.sum(it => it.part.min_duration) <= span)
  possible.filter_map(turns => best_in_order(turns, picture, series, options, taken)).max()
}

// All that the rest of a division depends on: where it has got to, and the earlier segments that
// are still to be compared with.
data Progress { reading: Int, recalled: List<Recalled> }
data Recalled { position: Int, first: Int, last: Int }

fn best_in_order(
  turns: [Turn],
  picture: Picture,
  series: Series,
  options: Options,
  taken: [Core],
) -> F64? {
  times = series.times
  parts = turns.map(turn => turn.part)
  var totals = Map<Progress, F64>()
  for reading in 0..(if options.extent is :whole { 1 } else { times.size }) {
    totals[Progress { reading, recalled: [] }] = 0.0
  }

  for at, part in parts {
    rounds = F64(turns.count(turn => turn.place == turns[at].place))
    wishes = part.comparisons.filter_map(wish => (wish, try compared_with(parts, at, wish)))
    needed = List.filled_by(parts.size, later => later)[at + 1..].flat_map(later => {
      parts[later].comparisons.filter_map(wish => compared_with(parts, later, wish))
    })

    var next = Map<Progress, F64>()
    for progress, total in totals {
      first = progress.reading
      kept = progress.recalled.filter(earlier => needed.has(earlier.position))
      for last in first + 1..times.size {
        if times[last] - times[last - 1] > options.max_gap { break }
        if not (part.min_duration <= times[last] - times[first] <= part.max_duration) { continue }

        covered = Core { start: times[first], end: times[last] }
        if not (part.is_context or covered.is_clear_of(taken)) { break }

        line = picture.fit_of(first, last)
        var score = if part.trend is :wildcard {
          0.0
        } else {
          picture.score_uncompared(part, first, last)
        }

        for (wish, other) in wishes {
          earlier = progress.recalled.first_where(it => it.position == other) else panic("not kept")
          score *= credit(wish, line, picture.fit_of(earlier.first, earlier.last))
        }

        recalled = if needed.has(at) {
          kept + [Recalled { position: at, first, last }]
        } else {
          kept
        }

        edit best = next.get_or_insert(Progress { reading: last, recalled }, 0.0)
        best = max(best, total + score / rounds)
      }
    }

    totals = next
  }

  totals.retain((progress, _) => options.extent is :anywhere or progress.reading == times.size - 1)
  scored = Set.of(turns.filter(turn => turn.part.trend is not :wildcard).map(turn => turn.place))
  (try totals.values().max()) / F64(scored.size)
}

// The position of the segment that the one at `at` is compared with.
fn compared_with(parts: [Part], at: Int, wish: Comparison) -> Int? {
  parts[..at].find_last_where(part => part.name == wish.than)
}

// Every order of at most `most_parts` parts that the groups allow. Their first part is at `place`.
fn orders(groups: [Group], most_parts: Int, place: Int = 0) -> List<List<Turn>> {
  [group, ..] = groups else return [[]]
  var found = List<List<Turn>>(), repeated = List<Turn>(), rounds = 0
  while rounds <= group.max_rounds and repeated.size <= most_parts {
    if rounds >= group.min_rounds {
      for rest in orders(groups[1..], most_parts - repeated.size, place + group.parts.size) {
        found.push(repeated + rest)
      }
    }

    for at, part in group.parts { repeated.push(Turn { place: place + at, part }) }
    rounds += 1
  }

  found
}

fn divisions(turns: [Turn], first: Int, series: Series, options: Options) -> List<List<Cut>> {
  times = series.times
  [Turn { place, part }, ..] = turns else {
    return if options.extent is :anywhere or first == times.size - 1 { [[]] } else { [] }
  }

  var found = List<List<Cut>>()
  for last in first + 1..times.size - turns.size + 1 {
    if times[last] - times[last - 1] > options.max_gap { break }
    if not (part.min_duration <= times[last] - times[first] <= part.max_duration) { continue }
    for rest in divisions(turns[1..], last, series, options) {
      found.push([Cut { place, part, first, last }] + rest)
    }
  }

  found
}

// A least-squares line in the series' own units, with its values at its first and last times.
pub data Line { slope: F64, start_value: F64, end_value: F64 }

pub fn line_through(series: Series, first: Int, last: Int) -> Line {
  xs = series.times[first..last + 1].map(time => F64(time - series.times[first]))
  ys = series.values[first..last + 1]
  Fit { width, slope, .. } = fit(xs, ys, 0.0)
  start_value = (ys.sum() - slope * xs.sum()) / F64(xs.size)
  Line { slope, start_value, end_value: start_value + slope * width }
}

data Fit { width: F64, slope: F64, variance: F64 }

// `fits[first][last]` is the line through those readings on the chart, which is `height` high in
// the units of `values`.
pub type Picture { fits: List<List<Fit?>>, height: F64, values: List<F64> }

pub fn Picture.new(series: Series, options: Options) -> Picture {
  size = series.times.size
  low = series.values.min() else panic("no readings")
  range = (series.values.max() else panic("no readings")) - low
  width = options.time_scale else (series.times[size - 1] - series.times[0])
  height = options.value_scale else (if range == 0.0 { 1.0 } else { range })
  xs = series.times.map(time => F64(time - series.times[0]) / F64(width))
  deviation = options.noise else min(noise_of(xs, series.values), 0.2 * range)
  noise = if range == 0.0 and options.value_scale is none { 0.0 } else { deviation / height }
  Picture {
    fits: List.filled_by(size, first => {
      ys = series.values.map(value => (value - series.values[first]) / height)
      List.filled_by(size, last => {
        if first < last { some(fit(xs[first..last + 1], ys[first..last + 1], noise)) } else { none }
      })
    }),
    height,
    values: series.values,
  }
}

fn noise_of(xs: [F64], ys: [F64]) -> F64 {
  if xs.size < 11 { return 0.0 }

  offsets = List.filled_by(xs.size - 2, at => {
    share = (xs[at + 1] - xs[at]) / (xs[at + 2] - xs[at])
    between = (1.0 - share) * ys[at] + share * ys[at + 2]
    (ys[at + 1] - between).abs() / (1.0 + share.powi(2) + (1.0 - share).powi(2)).sqrt()
  })

  padded = (List.filled(8, 0.0) + offsets).sorted()
  padded[padded.size / 2] / 0.6745
}

fn fit(xs: [F64], ys: [F64], noise: F64) -> Fit {
  count = F64(xs.size)
  mean_x = xs.sum() / count
  mean_y = ys.sum() / count
  points = List.filled_by(xs.size, at => (xs[at] - mean_x, ys[at] - mean_y))
  slope = points.sum(((x, y)) => x * y) / points.sum(((x, _)) => x * x)
  squares = points.sum(((x, y)) => (y - slope * x).powi(2))
  Fit { width: xs[xs.size - 1] - xs[0], slope, variance: (squares + 2.0 * noise * noise) / count }
}

fn Picture.fit_of(self, first: Int, last: Int) -> Fit {
  @fits[first][last] else panic("no segment")
}

// A part's score is the mean of its segments' scores, and a division's is the mean of its parts'.
pub fn Picture.score(self, cuts: [Cut]) -> F64 {
  var by_place = Map<Int, List<F64>>()
  for at, cut in cuts {
    if cut.part.trend is :wildcard { continue }
    by_place.get_or_insert(cut.place, []).push(@score_of_last(cuts[..at + 1]))
  }

  mean(by_place.map((_, scores) => mean(scores)))
}

fn mean(scores: [F64]) -> F64 { scores.sum() / F64(scores.size) }

pub fn Picture.score_of_last(self, cuts: [Cut]) -> F64 {
  cut = cuts[cuts.size - 1]
  line = @fit_of(cut.first, cut.last)
  var score = @score_uncompared(cut.part, cut.first, cut.last)
  for wish in cut.part.comparisons {
    earlier = cuts[..cuts.size - 1].last_where(it => it.part.name == wish.than) else continue
    score *= credit(wish, line, @fit_of(earlier.first, earlier.last))
  }

  score
}

// A segment that changes by less than its part's amount scores 0, apart from a margin for rounding.
fn Picture.score_uncompared(self, part: Part, first: Int, last: Int) -> F64 {
  line = @fit_of(first, last)
  score = score_alone(part.trend, line)
  if part.min_change == 0.0 { return score }

  direction = if part.trend is :rise(_) { 1.0 } else { -1.0 }
  readings = @values[first..last + 1].sorted()
  range = readings[readings.size - 1] - readings[0]
  change = min(direction * line.slope * line.width * @height, range)
  shortfall = (part.min_change - change) / part.min_change
  if shortfall <= 4e-7 { return score }
  if shortfall >= 8e-7 { return 0.0 }
  score * (8e-7 - shortfall) / 4e-7
}

fn credit(wish: Comparison, line: Fit, earlier: Fit) -> F64 {
  (own, other) = (line.slope.abs(), earlier.slope.abs())
  match wish.relation {
    :steeper => credit_for(own, other, wish.times)
    :gentler => credit_for(other, own, wish.times)
    :as_steep => credit_for(own, other, 1.0 / wish.times) * credit_for(other, own, 1.0 / wish.times)
  }
}

fn credit_for(steeper: F64, gentler: F64, factor: F64) -> F64 {
  min(1.0, max(steeper, if factor > 1.0 { 0.0 } else { 0.01 }) / max(factor * gentler, 0.01))
    .powi(4)
}

fn score_alone(trend: Trend, line: Fit) -> F64 {
  Fit { width, slope, variance } = line
  match trend {
    :wildcard => 1.0
    :flat => {
      size(width) * clarity(0.5 * width / (width + 0.15), variance) * max(0.0, 1.0 - slope.powi(2))
    }
    :rise(pace) | :fall(pace) => {
      if (slope > 0.0) != (trend is :rise(_)) or slope == 0.0 { return 0.0 }

      speed = match pace {
        :any_pace => 1.0
        :slow => min(1.0, 3.0 / slope.abs()).powi(2)
        :sharp => min(1.0, slope.abs() / 5.0).powi(2)
      }

      size(slope.abs() * width) * clarity(slope.abs() * width, variance) * speed
    }
  }
}

fn size(extent: F64) -> F64 {
  0.9999 * min(1.0, extent / 0.1) + 0.0001 * extent / (1.0 + extent)
}

fn clarity(height: F64, variance: F64) -> F64 {
  height.powi(2) / (height.powi(2) + 12.0 * variance + 1e-12)
}
