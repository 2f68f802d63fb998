// The segments that may start at one reading, with their lines and scores.

import ./chart { Chart, Line }
import ./memory { Memory }
import ./plan { Band }
import ./scoring
import ./series { are_increasing }
import ./shape { Link, Part }

// A segment may end at the readings from `low` up to, but not including, `high`.
pub data Ends { low: Size, high: Size }

// The readings from `first` to `last`, matched with one of the shape's parts.
pub data Piece { part: Size, first: Size, last: Size, score: F64, steepness: F64 }

// One of these is reused for each starting point in turn, so that its lists are only allocated
// once.
pub type Candidates {
  first: Size,
  lines: List<Line>,
  pub readonly ends: List<Ends>,  // For each part.
  scores: List<List<F64>>,        // For each scored part, and each of its ends.
}

pub fn Candidates.new(parts: [Part]) -> Candidates {
  Candidates {
    first: 0,
    lines: [],
    ends: List.filled(parts.size, Ends { low: 0, high: 0 }),
    scores: List.filled(parts.size, List<F64>()),
  }
}

// Works out the candidates that start at the reading `first`.
pub fn Candidates.load(edit self, chart: Chart, parts: [Part], first: Size) {
  // A part's candidates are all the segments that obey its limits and bridge no gap, however long,
  // as long as they're context or in the room for the core.
  claim @first == first and @ends.size == parts.size
  claim every at, part in parts {
    every last in 0..chart.times.size {
      (@ends[at].low <= last < @ends[at].high)
        == (first < last <= chart.reach[first]
          and lasts_as_allowed(chart.times, first, last, part)
          and (part.is_context or (chart.room.first <= first and last <= chart.room.last)))
    }
  }

  @first = first
  @ends.clear()
  var last = first
  for part in parts {
    ends = allowed_ends(chart.times[..chart.reach_from(first, part.is_context) + 1], first, part)
    if part.is_scored() and ends.low < ends.high { last = max(last, ends.high - 1) }
    @ends.push(ends)
  }

  chart.fit_from(first, last, edit @lines)
  for at, part in parts {
    Ends { low, high } = @ends[at]
    @scores[at].clear()
    if part.is_scored() and low < high {
      @scores[at].grow_to(high - low, 0.0)
      lines = @lines[low - first - 1..high - first - 1]
      scoring.score_all(part.trend, lines, edit @scores[at])
      if part.min_change > 0.0 {
        scoring.count_amount(chart.height(part.min_change), lines, edit @scores[at])
      }
    }
  }
}

// Lowers the scores to the most that they can come to within these bands. That's minus infinity for
// a candidate that's ruled out.
pub fn Candidates.narrow(edit self, bands: [Band], links: [Link]) {
  for link in links {
    Band { low, high, .. } = bands.first_where(band => band.part == link.other) else continue
    for at in 0..@scores[link.part].size {
      own = @steepness(@ends[link.part].low + at)
      @scores[link.part][at] *= scoring.most_credit(link, own, low, high)
    }
  }

  for band in bands {
    for at in 0..@scores[band.part].size {
      own = @steepness(@ends[band.part].low + at)
      if band.rules_out(band.part, own) { @scores[band.part][at] = -F64.infinity() }
    }
  }
}

fn Candidates.steepness(self, last: Size) -> F64 { @lines[last - @first - 1].slope.abs() }

// A scored part's score at each of its ends.
pub fn Candidates.scores_of(self, part: Size) -> [F64] { @scores[part] }

// A candidate's score before any comparisons. A wildcard has no list of scores, and always gets 1.
pub fn Candidates.score(self, part: Size, last: Size) -> F64 {
  if @scores[part].is_empty() { 1.0 } else { @scores[part][last - @ends[part].low] }
}

// A candidate as the next piece of a division that has this memory.
pub fn Candidates.piece(self, part: Size, last: Size, memory: Memory, links: [Link]) -> Piece {
  // No comparison reads a wildcard's steepness, so its line may not have been fitted.
  steepness = if @scores[part].is_empty() { 0.0 } else { @steepness(last) }
  score = @score(part, last) * memory.credit(links, part, steepness)
  Piece { part, first: @first, last, score, steepness }
}

// `times` has to stop before the next gap that's too long.
fn allowed_ends(times: [Int], first: Size, part: Part) -> Ends {
  // No segment that obeys the limits is overlooked, and no other is tried.
  claim if are_increasing(times) {
    every last in 0..times.size {
      (result.low <= last < result.high)
        == (last > first and lasts_as_allowed(times, first, last, part))
    }
  }

  claim result.high <= times.size

  later = times[first + 1..]
  Ends {
    low: first + 1 + later.partition_point(time => time - times[first] < part.min_duration),
    high: first + 1 + later.partition_point(time => time - times[first] <= part.max_duration),
  }
}

spec fn lasts_as_allowed(times: [Int], first: Int, last: Int, part: Part) -> Bool {
  part.min_duration <= times[last] - times[first] <= part.max_duration
}
