// The best that the rest of a shape can do from each reading on, worked out from the series' end.
// It ignores comparisons, except as far as the plan's bands settle them.
//
// A division's total is the sum of its scores, less a `target` for each one, with its steps'
// weights and bonuses. So where there are no bonuses, it's above 0 just if the weighted mean score
// is above the target.

import ./candidates { Candidates, Ends }
import ./chart { Chart }
import ./plan { Plan, Step }
import ./window { Window }

// The total of a division that can't be completed.
pub const impossible = -F64.infinity()

pub data Outlook {
  target: F64,
  opening: List<F64>,  // The best total of a division that starts at each reading.
  // `after[step][at]` is the best total to come once the step ends at `at`.
  after: List<List<F64>>,
  // `best_ends[step][at]` is where a wildcard that starts at `at` does best to end, if it can end.
  // It's empty for any other step.
  best_ends: List<List<Size?>>,
}

pub fn Outlook.new(plan: Plan, chart: Chart, target: F64) -> Outlook {
  var opening = List.filled(plan.size, impossible)
  var after = List.filled_by(plan.steps.size, step => {
    List.filled_by(plan.size, at => if plan.can_end(step, at) { 0.0 } else { impossible })
  })

  var best_ends = plan.steps.map(step => {
    List<Size?>.filled(if plan.shape.parts[step.part].is_scored() { 0 } else { plan.size }, none)
  })

  var candidates = Candidates.new(plan.shape.parts)
  var windows = List.filled(plan.steps.size, Window.new(plan.size))
  var from_here = List.filled(plan.steps.size, impossible)
  for first in reverse 0..plan.size - 1 {
    candidates.load(chart, plan.shape.parts, first)
    candidates.narrow(plan.bands, plan.shape.links)
    for at, step in plan.steps {
      Ends { low, high } = candidates.ends[step.part]
      if plan.shape.parts[step.part].is_scored() {
        best = best_sum(step.weight, candidates.scores_of(step.part), after[at][low..high])
        from_here[at] = best - step.weight * target + step.bonus
      } else {
        // A wildcard may have any number of ends, but most are those it had from the next reading.
        best_ends[at][first] = windows[at].slide_to(after[at], low, high)
        from_here[at] = best_ends[at][first].map(last => after[at][last]) else impossible
      }
    }

    for at, step in plan.steps {
      for next in step.next { after[at][first] = max(after[at][first], from_here[next]) }
    }

    if plan.can_start(first) and first <= chart.room.last_start {
      for step in plan.starts { opening[first] = max(opening[first], from_here[step]) }
    }
  }

  Outlook { target, opening, after, best_ends }
}

// What a segment with this score adds to a division's total at this step.
pub fn Outlook.gain(self, plan: Plan, step: Size, score: F64) -> F64 {
  Step { part, weight, bonus, .. } = plan.steps[step]
  if plan.shape.parts[part].is_scored() { weight * (score - @target) + bonus } else { 0.0 }
}

// The greatest of `weight * scores[k] + rest[k]`.
simd fn best_sum(weight: F64, scores: [F64], rest: [F64]) -> F64 {
  require scores.size == rest.size

  var lanes = [impossible; 8], at: Size = 0
  while at + 8 <= scores.size {
    for k in 0..8 {
      total = weight * scores[at + k] + rest[at + k]
      lanes[k] = if total > lanes[k] { total } else { lanes[k] }
    }

    at += 8
  }

  var best = impossible
  for total in lanes { best = max(best, total) }
  for k in at..scores.size { best = max(best, weight * scores[k] + rest[k]) }
  best
}
