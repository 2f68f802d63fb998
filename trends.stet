// Ranks numeric series against a described shape, such as a slow rise, a plateau and then a sharp
// fall, without needing an example curve.

pub module

import ./chart { Chart }
import ./division { Piece }
import ./matches
import ./options as settings
import ./series as readings
import ./shape as shapes

pub type Series = readings.Series
pub type SeriesError = readings.SeriesError
pub type SeriesProblem = readings.SeriesProblem

pub type Pace = shapes.Pace
pub type Trend = shapes.Trend
pub type Part = shapes.Part
pub type Shape = shapes.Shape
pub type ShapeError = shapes.ShapeError

pub type Extent = settings.Extent
pub type Options = settings.Options
pub type SearchError = settings.SearchError

pub type Segment = matches.Segment
pub type Match = matches.Match

// A stretch that goes up. Its pace may be `:slow` or `:sharp`.
pub fn rise(pace: Pace = :any_pace) -> Part { Part { trend: :rise(pace) } }

// A stretch that goes down. Its pace may be `:slow` or `:sharp`.
pub fn fall(pace: Pace = :any_pace) -> Part { Part { trend: :fall(pace) } }

// A stretch that stays level.
pub fn flat() -> Part { Part { trend: :flat } }

// A stretch that may do anything. Like any other part, it covers at least two readings.
pub fn wildcard() -> Part { Part { trend: :wildcard } }

// Finds the division of one series that best satisfies the shape, or none if the series can't fit.
pub fn best_match(shape: Shape, series: Series, options: Options = Options {}) -> Match?
    fails SearchError {
  options.check()
  if series.size() < 2 { return none }

  chart = Chart.new(series, options)
  pieces = try division.best_division(shape, chart, options.extent)
  Match {
    score: division.mean_score(shape.parts, pieces),
    segments: pieces.map(piece => segment_of(piece, shape, chart)),
  }
}

fn segment_of(piece: Piece, shape: Shape, chart: Chart) -> Segment {
  line = chart.fitted(piece.first, piece.last)
  Segment {
    part: piece.part,
    name: shape.parts[piece.part].name,
    first: piece.first,
    last: piece.last,
    start: chart.times[piece.first],
    end: chart.times[piece.last],
    slope: line.slope,
    start_value: line.start_value,
    end_value: line.end_value,
    score: piece.score,
  }
}
