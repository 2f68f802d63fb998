// Ranks numeric series against a described shape, such as a slow rise, a plateau and then a sharp
// fall, without needing an example curve.

pub module

import ./series
import ./shape

pub type Series = series.Series
pub type SeriesError = series.SeriesError
pub type SeriesProblem = series.SeriesProblem

pub type Pace = shape.Pace
pub type Trend = shape.Trend
pub type Part = shape.Part
pub type Shape = shape.Shape
pub type ShapeError = shape.ShapeError

// A stretch that goes up. Its pace may be `:slow` or `:sharp`.
pub fn rise(pace: Pace = :any_pace) -> Part { Part { trend: :rise(pace) } }

// A stretch that goes down. Its pace may be `:slow` or `:sharp`.
pub fn fall(pace: Pace = :any_pace) -> Part { Part { trend: :fall(pace) } }

// A stretch that stays level.
pub fn flat() -> Part { Part { trend: :flat } }

// A stretch that may do anything. Like any other part, it covers at least two readings.
pub fn wildcard() -> Part { Part { trend: :wildcard } }
