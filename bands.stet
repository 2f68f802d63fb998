// Runs the search in frontier.stet, and splits it when too many segments compete.
//
// If thousands of a part's segments tie, and none can stand in for another, a frontier would have
// to keep them all. So the search stops, and starts again on the gentler half and on the steeper
// half. Knowing a band of steepness lets the outlook count the comparisons with that part, so most
// bands are ruled out without being searched.

import ./candidates { Piece }
import ./chart { Chart }
import ./crowds { Pivot }
import ./frontier
import ./outlook { Outlook }
import ./plan { Band, Plan }
import ./stages { Effort }

// It's quicker to carry this many of a part's segments than to start again, which costs more on a
// longer series. It's about 300 for a year of days.
fn usual_crowd(plan: Plan) -> Size { 16 * plan.size.isqrt() }

// Returns the division with the best total that this effort finds, if that's above `bar`. A rough
// search tells no steepnesses apart, so it never meets a crowd, and is never split.
pub fn beat(bar: F64, outlook: Outlook, plan: Plan, chart: Chart, effort: Effort) -> List<Piece>? {
  beat_in_bands(bar, outlook, plan, chart, effort, usual_crowd(plan))
}

// `crowd` only changes the speed.
fn beat_in_bands(
  bar: F64,
  outlook: Outlook,
  plan: Plan,
  chart: Chart,
  effort: Effort,
  crowd: Size,
) -> List<Piece>? {
  var best = frontier.beat(bar, outlook, plan, chart, effort, crowd)

  // Wide bands go first, since they soon give the narrow ones a good total to beat.
  var waiting = Deque<List<Band>>()
  for half in halves([], best.pivot) { waiting.push_back(half) }

  while waiting.pop_front() is some(bands) {
    narrowed = Plan { ..copy plan, bands }
    closer = Outlook.new(narrowed, chart, outlook.target)
    for band_effort in Effort.all {
      // Without a margin, rounding would have every band searched wherever they tie.
      if not closer.opening.any(total => total > best.bar + plan.rounding()) { break }

      found = frontier.beat(best.bar, closer, narrowed, chart, band_effort, crowd)
      for half in halves(bands, found.pivot) { waiting.push_back(half) }
      if found.pieces is not none { best = found }
    }
  }

  best.pieces
}

// What's left to search, if the search within these bands had to stop.
fn halves(bands: [Band], pivot: Pivot?) -> List<List<Band>> {
  Pivot { part, steepness } = pivot else return []
  whole = bands.first_where(band => band.part == part) else Band { part }
  others = bands.filter(band => band.part != part)
  [others + [Band { ..whole, high: steepness }], others + [Band { ..whole, low: steepness }]]
}
