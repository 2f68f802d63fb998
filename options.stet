// Settings that apply to a whole search.

// Whether a shape describes all of a series, or any stretch of it.
pub type Extent = whole | anywhere

pub data Options {
  // The longest time between two neighboring readings of a segment, even a wildcard's.
  max_gap: Int = Int.max_value(),

  extent: Extent = :whole,

  // The width and height of the chart on which size and steepness are judged. By default they're
  // each series' own span and range.
  time_scale: Int? = none,
  value_scale: F64? = none,

  // The standard deviation of one reading, in the series' own units. By default it's estimated from
  // each series.
  noise: F64? = none,
}

// `scale_too_small` names a series whose range is so many times `value_scale` that its sums would
// overflow.
pub type SearchError =
  | bad_max_gap
  | bad_time_scale
  | bad_value_scale
  | scale_too_small(Text)
  | bad_least_score
  | bad_limit
  | bad_noise

SearchError is Shown {
  fn text(self) -> Text {
    match self {
      :bad_max_gap => "max_gap has to be above 0"
      :bad_time_scale => "time_scale has to be above 0"
      :bad_value_scale => "value_scale has to be finite and above 0"
      :scale_too_small(name) => "the range of series {name} is over 1e100 times value_scale"
      :bad_least_score => "least_score has to be from 0 to 1"
      :bad_limit => "limit has to be at least 1"
      :bad_noise => "noise has to be finite and not negative"
    }
  }
}

pub fn Options.check(self) fails SearchError {
  claim if succeeds and @noise is some(noise) { 0.0 <= noise < F64.infinity() }

  if @max_gap <= 0 { fail :bad_max_gap }
  if @time_scale is some(scale) and scale <= 0 { fail :bad_time_scale }
  if @value_scale is some(scale) and not (scale.is_finite() and scale > 0.0) {
    fail :bad_value_scale
  }

  if @noise is some(noise) and not (noise.is_finite() and noise >= 0.0) { fail :bad_noise }
}

// Checks the settings that only a search for occurrences has.
internal fn check_cutoffs(least_score: F64, limit: Int) fails SearchError {
  if not (0.0 <= least_score <= 1.0) { fail :bad_least_score }
  if limit < 1 { fail :bad_limit }
}
