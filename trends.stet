// Ranks numeric series against a described shape, such as a slow rise, a plateau and then a sharp
// fall, without needing an example curve.

pub module

import ./chart { Chart }
import ./division { Piece }
import ./matches
import ./options as settings
import ./series as readings
import ./shape as shapes

pub type Series = readings.Series
pub type SeriesError = readings.SeriesError
pub type SeriesProblem = readings.SeriesProblem

pub type Pace = shapes.Pace
pub type Trend = shapes.Trend
pub type Part = shapes.Part
pub type Shape = shapes.Shape
pub type ShapeError = shapes.ShapeError

pub type Extent = settings.Extent
pub type Options = settings.Options
pub type SearchError = settings.SearchError

pub type Segment = matches.Segment
pub type Match = matches.Match

// A stretch that goes up. Its pace may be `:slow` or `:sharp`.
pub fn rise(pace: Pace = :any_pace) -> Part { Part { trend: :rise(pace) } }

// A stretch that goes down. Its pace may be `:slow` or `:sharp`.
pub fn fall(pace: Pace = :any_pace) -> Part { Part { trend: :fall(pace) } }

// A stretch that stays level.
pub fn flat() -> Part { Part { trend: :flat } }

// A stretch that may do anything. Like any other part, it covers at least two readings.
pub fn wildcard() -> Part { Part { trend: :wildcard } }

// Matches each series against the shape, and returns the matches from best to worst. Those that tie
// stay in the order given. A series that can't fit is left out.
pub fn search(shape: Shape, all_series: [Series], options: Options = Options {}) -> List<Match>
    fails SearchError {
  options.check()

  var found = List<Match>()
  for index, series in all_series {
    if match_series(shape, series, index, options) is some(best) { found.push(best) }
  }

  found.sort_with((a, b) => a.score > b.score)
  found
}

// Searches just one series, and returns none if it can't fit.
pub fn best_match(shape: Shape, series: Series, options: Options = Options {}) -> Match?
    fails SearchError {
  options.check()
  match_series(shape, series, 0, options)
}

fn match_series(shape: Shape, series: Series, index: Size, options: Options) -> Match? {
  if series.size() < 2 { return none }

  chart = Chart.new(series, options)
  pieces = try division.best_division(shape, chart, options.extent)
  Match {
    index,
    name: series.name,
    score: division.mean_score(shape.parts, pieces),
    segments: pieces.map(piece => segment_of(piece, shape, chart)),
  }
}

fn segment_of(piece: Piece, shape: Shape, chart: Chart) -> Segment {
  line = chart.fitted(piece.first, piece.last)
  Segment {
    part: piece.part,
    name: shape.parts[piece.part].name,
    first: piece.first,
    last: piece.last,
    start: chart.times[piece.first],
    end: chart.times[piece.last],
    slope: line.slope,
    start_value: line.start_value,
    end_value: line.end_value,
    score: piece.score,
  }
}
