// Where every search for a best division starts. trends.stet calls this once for a match, and
// picking.stet calls it for each room that may hold an occurrence.
//
// A score is a mean, but what can be searched for directly is a total. So one of two methods finds
// the best mean by asking for a few best totals:
// - unweighted.stet, if every segment counts the same.
// - shares.stet, if a segment's weight depends on how many rounds its part takes.
//
// To find a best total, they both use:
// - plan.stet, which lays the shape out as a graph of steps.
// - candidates.stet, which lists the segments from one reading, with lines from chart.stet and
//   scores from scoring.stet.
// - outlook.stet, which goes backward through the series, and finds the most that the rest of the
//   shape could add from each reading.
// - stages.stet, which orders the ways of going forward, and division.stet, which runs one.
//
// Only a shape with comparisons needs more than the greedy stage:
// - frontier.stet carries partial divisions forward, each with a memory (memory.stet) of the
//   segments that later ones will be compared with.
// - trails.stet drops those that can't win, and waitlist.stet holds those that are in a wildcard.
// - crowds.stet notices when too many compete, and bands.stet then splits the search by steepness.

import ./chart { Chart }
import ./division { Division, Method }
import ./plan { Plan }
import ./shape { Shape }
import ./shares { Branching }
import ./unweighted { Passes }

// Returns none if the series can't fit, and may if the best scores less than `floor`.
pub fn best_division(plan: Plan, chart: Chart, floor: F64 = 0.0) -> Division? {
  if shares.need_weights(plan.shape) {
    finish_above(floor, try Branching.new(plan, chart), plan.shape)
  } else {
    finish_above(floor, try Passes.new(plan, chart), plan.shape)
  }
}

// Comparisons are slow to settle, so it's worth first seeing whether the floor is within reach.
// That's all that the floor is used for. As a total to beat, it could change which of two divisions
// that tie is found.
fn finish_above(floor: F64, take method: any Method, shape: Shape) -> Division? {
  if shape.has_comparisons() and method.draft_score() < floor and not method.could_reach(floor) {
    return none
  }

  method.finish()
}
