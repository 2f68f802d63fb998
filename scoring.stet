// How well a fitted line satisfies a part of a shape, from 0 to 1.
//
// Every score has to be continuous in the series' values, with no thresholds, or else the rounding
// that comes with adding a constant could make it jump.

import ./chart { Line }
import ./shape { Link, Pace, Trend }

// A rise or a fall counts in full once it covers this share of the chart's height, and a flat once
// it covers this share of its width.
const full_size = 0.1

// Steepness is measured on the chart, whose diagonal has 1.
const steepest_slow = 3.0
const gentlest_sharp = 5.0

// This share of a score goes on growing with size, so that all of a straight stretch beats a piece
// of it.
const size_bonus = 1e-4

// Below this steepness, a line is too level to be called steeper than another.
const least_steepness = 0.01

// A move may be short of its amount by this share, since rounding alone can do that to one that
// just reaches it. Its score then fades to 0 over as much again, so that it never jumps.
const amount_margin = 4e-7

// Keeps a divisor away from 0.
const tiny = 1e-12

inline fn score(trend: Trend, line: Line) -> F64 {
  match trend {
    :rise(pace) => climb_score(line.slope, line, pace)
    :fall(pace) => climb_score(-line.slope, line, pace)
    :flat => flat_score(line)
    :wildcard => 1.0
  }
}

// Scores many lines at once. Each trend has a loop of its own,
// so that it can be vectorized.
pub simd fn score_all(trend: Trend, lines: [Line], edit scores: [F64]) {
  require scores.size == lines.size

  match trend {
    :rise(:any_pace) => score_each(:rise(:any_pace), lines, edit scores)
    :rise(:slow) => score_each(:rise(:slow), lines, edit scores)
    :rise(:sharp) => score_each(:rise(:sharp), lines, edit scores)
    :fall(:any_pace) => score_each(:fall(:any_pace), lines, edit scores)
    :fall(:slow) => score_each(:fall(:slow), lines, edit scores)
    :fall(:sharp) => score_each(:fall(:sharp), lines, edit scores)
    :flat => score_each(:flat, lines, edit scores)
    :wildcard => score_each(:wildcard, lines, edit scores)
  }
}

inline fn score_each(trend: Trend, lines: [Line], edit scores: [F64]) {
  require scores.size == lines.size

  for at in 0..lines.size { scores[at] = score(trend, lines[at]) }
}

inline fn climb_score(slope: F64, line: Line, pace: Pace) -> F64 {
  steepness = greater(slope, 0.0)
  change = steepness * line.duration
  size_score(change) * clarity(change, line.scatter) * pace_score(steepness, pace)
}

// A longer flat may wander more, but never as much as half of the chart's height.
inline fn flat_score(line: Line) -> F64 {
  // The slope is squared so that it doesn't pay to move a breakpoint just to cancel a little noise.
  levelness = greater(1.0 - line.slope * line.slope, 0.0)
  leeway = 0.5 * line.duration / (line.duration + 0.15)
  size_score(line.duration) * clarity(leeway, line.scatter) * levelness
}

inline fn size_score(size: F64) -> F64 {
  (1.0 - size_bonus) * lesser(size * (1.0 / full_size), 1.0) + size_bonus * size / (1.0 + size)
}

// How far a height stands out from the scatter. For a line's own change, this is close to its R².
inline fn clarity(height: F64, scatter: F64) -> F64 {
  height * height / (height * height + scatter + tiny)
}

inline fn pace_score(steepness: F64, pace: Pace) -> F64 {
  ratio = match pace {
    :any_pace => 1.0
    :slow => steepest_slow / greater(steepness, steepest_slow)
    :sharp => lesser(steepness * (1.0 / gentlest_sharp), 1.0)
  }

  ratio * ratio
}

// Takes away the scores of the segments that change by less than `amount`, in the chart's heights.
pub fn count_amount(amount: F64, lines: [Line], edit scores: [F64]) {
  require scores.size == lines.size

  for at, line in lines { scores[at] *= amount_credit(change_of(line) / amount) }
}

// How far a segment moves. Its direction needn't be looked at, since a line that goes the wrong way
// has 0 already.
inline fn change_of(line: Line) -> F64 {
  // A line can overshoot its readings, but a move can't.
  claim if line.value_range >= 0.0 { result <= line.value_range }

  lesser(line.slope.abs() * line.duration, line.value_range)
}

// What a score is multiplied by, if its segment's change is this share of the amount.
inline fn amount_credit(share: F64) -> F64 {
  claim 0.0 <= result <= 1.0
  claim if share >= 1.0 { result == 1.0 }
  claim if share <= 0.999999 { result == 0.0 }

  lesser(greater(2.0 + (share - 1.0) * (1.0 / amount_margin), 0.0), 1.0)
}

// What a part's score is multiplied by for one comparison. It's 1 if the comparison is met.
pub inline fn credit(link: Link, own: F64, other: F64) -> F64 {
  match link.relation {
    :steeper => steeper_credit(own, other, link.times)
    :gentler => steeper_credit(other, own, link.times)
    :as_steep => steeper_credit(lesser(own, other), greater(own, other), 1.0 / link.times)
  }
}

// The most credit that can come of being compared with a steepness from `low` to `high`.
pub inline fn most_credit(link: Link, own: F64, low: F64, high: F64) -> F64 {
  kindest = match link.relation {
    :steeper => low
    :gentler => high
    :as_steep => lesser(greater(own, low), high)
  }

  credit(link, own, kindest)
}

// The credit for `steep` being at least `times` times `gentle`.
inline fn steeper_credit(steep: F64, gentle: F64, times: F64) -> F64 {
  // A factor of 1 or less allows equal slopes, so there a level line is steep enough for another.
  counted = if times <= 1.0 { greater(steep, least_steepness) } else { steep }
  fourth_power(lesser(counted / greater(times * gentle, least_steepness), 1.0))
}

// The most credit that can be lost by being compared with the steepness `other` and not `instead`.
pub inline fn most_credit_lost(link: Link, other: F64, instead: F64) -> F64 {
  (low, high) = match link.relation {
    :steeper => (instead, other)
    :gentler => (other, instead)
    :as_steep => (lesser(other, instead), greater(other, instead))
  }

  if low < high { 1.0 - fourth_power(low / high) } else { 0.0 }
}

// Whether every line from the one steepness to the other meets an `as_steep` link with one of them.
pub inline fn leave_no_gap(link: Link, gentler: F64, steeper: F64) -> Bool {
  steeper <= link.times * link.times * greater(gentler, least_steepness)
}

inline fn fourth_power(x: F64) -> F64 { (x * x) * (x * x) }

// These are quicker than `min` and `max`, which also handle NaNs.
inline fn lesser(a: F64, b: F64) -> F64 {
  if a < b { a } else { b }
}

inline fn greater(a: F64, b: F64) -> F64 {
  if a > b { a } else { b }
}
