// Finds the division of a series that best satisfies a shape, by dynamic programming.

import ./candidates { Candidates, Ends }
import ./chart { Chart }
import ./options { Extent }
import ./shape { Part, Shape }

// The total of a division that can't be completed.
const impossible = -F64.infinity()

// The readings from `first` to `last`, matched with one of the shape's parts.
pub data Piece { part: Size, first: Size, last: Size, score: F64 }

// Returns none if the series can't fit.
pub fn best_division(shape: Shape, chart: Chart, extent: Extent) -> List<Piece>? {
  outlook = Outlook.new(shape.parts, chart, extent)
  starts = outlook.from[0].first_items(if extent is :whole { 1 } else { chart.times.size })
  var first = try starts.find_max_by(total => total)
  if starts[first] == impossible { return none }

  var pieces = List<Piece>(), candidates = Candidates.new(shape.parts)
  for at, part in shape.parts {
    candidates.load(chart, shape.parts, first)
    Ends { low, high } = candidates.ends[at]
    var last = low, best = impossible
    for end in low..high {
      gain = if part.is_scored() { candidates.score(at, end) } else { 0.0 }
      total = gain + outlook.from[at + 1][end]
      if total > best { (last, best) = (end, total) }
    }

    score = if part.is_scored() { candidates.score(at, last) } else { 1.0 }
    pieces.push(Piece { part: at, first, last, score })
    first = last
  }

  pieces
}

// The mean score of the pieces that aren't wildcards.
pub fn mean_score(parts: [Part], pieces: [Piece]) -> F64 {
  scored = pieces.filter(piece => parts[piece.part].is_scored())
  scored.sum(piece => piece.score) / F64(scored.size)
}

// `from[part][at]` is the best total that the parts from `part` on can get from the reading `at`
// on.
type Outlook { from: List<List<F64>> }

fn Outlook.new(parts: [Part], chart: Chart, extent: Extent) -> Outlook {
  size = chart.times.size
  var from = List.filled(parts.size + 1, List.filled(size, impossible))
  from[parts.size][if extent is :whole { size - 1 } else { 0 }..].fill(0.0)

  var candidates = Candidates.new(parts)
  for first in reverse 0..size - 1 {
    candidates.load(chart, parts, first)
    for at, part in parts {
      Ends { low, high } = candidates.ends[at]
      if low >= high { continue }

      rest = from[at + 1][low..high]
      best = if part.is_scored() { best_sum(candidates.scores_of(at), rest) } else { best_of(rest) }
      from[at][first] = best
    }
  }

  Outlook { from }
}

fn best_of(totals: [F64]) -> F64 { totals.max() else impossible }

// The greatest of `scores[k] + rest[k]`.
simd fn best_sum(scores: [F64], rest: [F64]) -> F64 {
  require scores.size == rest.size

  var lanes = [impossible; 8], at: Size = 0
  while at + 8 <= scores.size {
    for k in 0..8 {
      total = scores[at + k] + rest[at + k]
      lanes[k] = if total > lanes[k] { total } else { lanes[k] }
    }

    at += 8
  }

  var best = impossible
  for total in lanes { best = max(best, total) }
  for k in at..scores.size { best = max(best, scores[k] + rest[k]) }
  best
}
