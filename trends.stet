// Ranks numeric series against a described shape, such as a slow rise, a plateau and then a sharp
// fall, without needing an example curve.

pub module

import ./candidates { Piece }
import ./chart { Chart }
import ./matches
import ./picking
import ./options as settings
import ./plan { Plan }
import ./rules
import ./searching
import ./series as readings
import ./shape as shapes

pub type Series = readings.Series
pub type SeriesError = readings.SeriesError
pub type SeriesProblem = readings.SeriesProblem

pub type Pace = shapes.Pace
pub type Trend = shapes.Trend
pub type Relation = shapes.Relation
pub type Comparison = shapes.Comparison
pub type Part = shapes.Part
pub type Group = shapes.Group
pub type Shape = shapes.Shape
pub type ShapeError = shapes.ShapeError

pub type Extent = settings.Extent
pub type Options = settings.Options
pub type SearchError = settings.SearchError

pub type Segment = matches.Segment
pub type Match = matches.Match
pub type Occurrence = matches.Occurrence

// A stretch that goes up. Its pace may be `:slow` or `:sharp`.
pub fn rise(pace: Pace = :any_pace) -> Part {
  claim asks_only(result, :rise(pace))

  Part { trend: :rise(pace) }
}

// A stretch that goes down. Its pace may be `:slow` or `:sharp`.
pub fn fall(pace: Pace = :any_pace) -> Part {
  claim asks_only(result, :fall(pace))

  Part { trend: :fall(pace) }
}

// A stretch that stays level.
pub fn flat() -> Part {
  claim asks_only(result, :flat)

  Part { trend: :flat }
}

// A stretch that may do anything. Like any other part, it covers at least two readings.
pub fn wildcard() -> Part {
  claim asks_only(result, :wildcard)

  Part { trend: :wildcard }
}

// Whether a part has this trend, and no name, limit, amount, comparison or mark.
spec fn asks_only(part: Part, trend: Trend) -> Bool {
  part.trend == trend
    and part.name is none
    and part.min_duration == 0
    and part.max_duration == Int.max_value()
    and part.min_change == 0.0
    and part.comparisons.is_empty()
    and not part.is_context
}

// Parts that come once, in order.
pub fn once(parts: [Part]) -> Group {
  claim identical(result.parts[..], parts) and result.min_rounds == 1 and result.max_rounds == 1

  repeat(parts, 1, 1)
}

// Parts that come in order, several times over. With `at_least: 0`, they're optional.
pub fn repeat(parts: [Part], at_least: Int, at_most: Int = Int.max_value()) -> Group {
  claim identical(result.parts[..], parts)
  claim result.min_rounds == at_least and result.max_rounds == at_most

  Group { parts, min_rounds: at_least, max_rounds: at_most }
}

// Matches each series against the shape, and returns the matches from best to worst. Those that tie
// stay in the order given. A series that can't fit is left out.
pub fn search(shape: Shape, all_series: [Series], options: Options = Options {}) -> List<Match>
    fails SearchError {
  claim if succeeds {
    every best in result {
      best.index < all_series.size
        and rules.are_obeyed(best.segments, shape, all_series[best.index], options)
    }
  }

  // Better series come first, and those that tie stay in the order given.
  claim if succeeds {
    every j in 0..result.size {
      every i in 0..j { ranks_above(result[i], result[j]) }
    }
  }

  // Each match is the one that `best_match` finds for its series, with the same options.
  claim if succeeds {
    every best in result {
      identical(best_match(shape, all_series[best.index], options), Match { ..best, index: 0 })
    }
  }

  // A series is left out only if `best_match` finds nothing in it.
  claim if succeeds {
    every index, series in all_series {
      best_match(shape, series, options) is none or any best in result { best.index == index }
    }
  }

  // Bad options are refused even if there are no series.
  claim if succeeds { options.check() succeeds }

  // It fails only where `best_match` would.
  claim if options.check() succeeds
      and every series in all_series { best_match(shape, series, options) succeeds } {
    succeeds
  }

  options.check()

  var found = List<Match>()
  for index, series in all_series {
    // What's been found so far. Without this, the proof takes a long search.
    invariant every best in found {
      best.index < index and identical(best_match(shape, all_series[best.index], options), Match {
        ..best,
        index: 0,
      })
    }

    invariant every j in 0..found.size {
      every i in 0..j { found[i].index < found[j].index }
    }

    invariant every earlier in 0..index {
      best_match(shape, all_series[earlier], options) is none
        or any best in found { best.index == earlier }
    }

    if best_match(shape, series, options) is some(best) { found.push(Match { ..best, index }) }
  }

  found.sort_with((a, b) => a.score > b.score)
  found
}

spec fn ranks_above(a: Match, b: Match) -> Bool {
  a.score > b.score or (a.score == b.score and a.index < b.index)
}

// Searches just one series, and returns none if it can't fit.
pub fn best_match(shape: Shape, series: Series, options: Options = Options {}) -> Match?
    fails SearchError {
  claim if succeeds and result is some(best) {
    best.index == 0
      and best.name == series.name
      and rules.are_obeyed(best.segments, shape, series, options)
  }

  options.check()
  if series.size() < 2 { return none }

  chart = Chart.new(series, options)
  plan = try Plan.new(shape, series.size(), options.extent)
  best = try searching.best_division(plan, chart)
  segments = segments_of(best.pieces, shape, chart)
  if not rules.are_obeyed(segments, shape, series, options) {
    panic("the search found a match that breaks the shape's rules")
  }

  Match { index: 0, name: series.name, score: best.score, segments }
}

// Finds the shape's occurrences in each series, as `occurrences_in` does, and returns them from
// best to worst. Those that tie come in the order of their series, and then of their cores.
pub fn occurrences(
  shape: Shape,
  all_series: [Series],
  least_score: F64,
  options: Options = Options {},
  limit: Int = Int.max_value(),
) -> List<Occurrence> fails SearchError {
  claim if succeeds {
    0.0 <= least_score <= 1.0 and limit >= 1 and options.check() succeeds
  }

  // Better ones come first. Those that tie go by their series, and then by their cores' starts.
  claim if succeeds {
    every j in 0..result.size {
      every i in 0..j { comes_before(result[i], result[j]) }
    }
  }

  // Each is one that `occurrences_in` finds in its series, with the same settings.
  claim if succeeds {
    every listed in result {
      listed.index < all_series.size
        and any own in occurrences_in(
          shape,
          all_series[listed.index],
          least_score,
          options,
          limit,
        ) {
          identical(listed, Occurrence { ..own, index: listed.index })
        }
    }
  }

  // None of those is left out.
  claim if succeeds {
    every index, series in all_series {
      every own in occurrences_in(shape, series, least_score, options, limit) {
        any listed in result { identical(listed, Occurrence { ..own, index }) }
      }
    }
  }

  // Even if there are no series.
  options.check()
  settings.check_cutoffs(least_score, limit)

  var found = List<Occurrence>()
  for index, series in all_series {
    // The sort is stable, so those that tie have to be in order already.
    invariant every j in 0..found.size {
      every i in 0..j {
        found[i].index < found[j].index
          or (found[i].index == found[j].index and comes_before(found[i], found[j]))
      }
    }

    invariant every listed in found {
      listed.index < index
        and any own in occurrences_in(
          shape,
          all_series[listed.index],
          least_score,
          options,
          limit,
        ) {
          identical(listed, Occurrence { ..own, index: listed.index })
        }
    }

    invariant every earlier in 0..index {
      every own in occurrences_in(shape, all_series[earlier], least_score, options, limit) {
        any listed in found { identical(listed, Occurrence { ..own, index: earlier }) }
      }
    }

    in_series = occurrences_in(shape, series, least_score, options, limit)
    found.append(in_series.map(own => Occurrence { ..own, index }))
  }

  found.sort_with((a, b) => a.score > b.score)
  found
}

spec fn comes_before(a: Occurrence, b: Occurrence) -> Bool {
  a.score > b.score or (a.score == b.score and (a.index, a.core_start) < (b.index, b.core_start))
}

// Finds the shape's occurrences in one series, from best to worst. Each is the best division of any
// stretch whose core overlaps no earlier core. They stop below `least_score`, or when there are
// `limit` of them. `options.extent` makes no difference.
pub fn occurrences_in(
  shape: Shape,
  series: Series,
  least_score: F64,
  options: Options = Options {},
  limit: Int = Int.max_value(),
) -> List<Occurrence> fails SearchError {
  claim if succeeds {
    0.0 <= least_score <= 1.0 and limit >= 1 and result.size <= limit
  }

  claim if succeeds {
    every it in result {
      it.index == 0
        and it.name == series.name
        and it.score >= least_score
        and rules.is_occurrence(it, shape, series, options)
    }
  }

  claim if succeeds {
    every j in 0..result.size {
      every i in 0..j { comes_before(result[i], result[j]) }
    }
  }

  // No moment is inside two cores, so no event is counted twice.
  claim if succeeds {
    every j in 0..result.size {
      every i in 0..j {
        max(result[i].core_start, result[j].core_start)
          >= min(result[i].core_end, result[j].core_end)
      }
    }
  }

  options.check()
  settings.check_cutoffs(least_score, limit)
  if series.size() < 2 { return [] }

  chart = Chart.new(series, options)
  var found = picking.pick(shape, chart, least_score, limit).map(picked => Occurrence {
    index: 0,
    name: series.name,
    score: picked.score,
    segments: segments_of(picked.pieces, shape, chart),
    core_start: series.times[picked.core(shape).first],
    core_end: series.times[picked.core(shape).last],
  })

  found.sort_with((a, b) => a.core_start < b.core_start)
  if not (rules.are_apart(found)
      and found.all(it => rules.is_occurrence(it, shape, series, options))) {
    panic("the search found occurrences that break the rules")
  }

  found.sort_with((a, b) => a.score > b.score)
  found
}

fn segments_of(pieces: [Piece], shape: Shape, chart: Chart) -> List<Segment> {
  var segments = List<Segment>(), rounds = List.filled(shape.parts.size, Size(0))
  for piece in pieces {
    line = chart.fitted(piece.first, piece.last)
    segments.push(Segment {
      part: piece.part,
      name: shape.parts[piece.part].name,
      round: rounds[piece.part],
      first: piece.first,
      last: piece.last,
      start: chart.times[piece.first],
      end: chart.times[piece.last],
      slope: line.slope,
      start_value: line.start_value,
      end_value: line.end_value,
      score: piece.score,
    })

    rounds[piece.part] += 1
  }

  segments
}
