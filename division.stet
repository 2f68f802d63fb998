// Finds the division of a series that best satisfies a shape.

import ./candidates { Candidates, Ends, Piece }
import ./chart { Chart }
import ./frontier
import ./memory { Memory }
import ./outlook { Outlook, impossible }
import ./plan { Plan }
import ./shape { Part }

// `score` is the mean score of the pieces that aren't wildcards.
pub data Division { pieces: List<Piece>, score: F64 }

fn Division.new(parts: [Part], take pieces: List<Piece>) -> Division {
  scored = pieces.filter(piece => parts[piece.part].is_scored())
  Division { score: scored.sum(piece => piece.score) / F64(scored.size), pieces }
}

// Without comparisons, `greedy` finds the best total. With them, only `exact` is sure to, and it's
// the quicker for having a good total to beat.
type Method = greedy | rough | exact

// Returns none if the series can't fit.
pub fn best_division(plan: Plan, chart: Chart) -> Division? {
  var outlook = Outlook.new(plan, chart, 1.0)
  var best = Division.new(plan.shape.parts, try follow(outlook, plan, chart))
  for method in Method.all {
    if method is not :greedy and plan.shape.links.is_empty() { break }

    // If the number of pieces can vary, the best total needn't have the best mean. But a division
    // with a better mean has a total above 0 when the target is the best mean so far. This is
    // Dinkelbach's method, and it takes a few passes.
    loop {
      if plan.count_varies and outlook.target != best.score {
        outlook = Outlook.new(plan, chart, best.score)
      }

      bar = best.pieces.sum(piece => outlook.gain(plan.shape.parts[piece.part], piece.score))
      pieces = match method {
        :greedy => follow(outlook, plan, chart)
        :rough | :exact => frontier.beat(bar, outlook, plan, chart, method is :exact)
      }

      next = Division.new(plan.shape.parts, pieces else break)
      if not (next.score > best.score) { break }
      best = next
      if not plan.count_varies { break }
    }
  }

  best
}

// Goes through the series, taking the piece with the best outlook each time.
fn follow(outlook: Outlook, plan: Plan, chart: Chart) -> List<Piece>? {
  var first = try outlook.opening.find_max_by(total => total)
  if outlook.opening[first] == impossible { return none }

  parts = plan.shape.parts
  links = plan.shape.links
  var pieces = List<Piece>(), candidates = Candidates.new(parts), memory = Memory.new(links)
  var choices = plan.starts[..], can_end = false
  loop {
    candidates.load(chart, parts, first)
    var best = if can_end { 0.0 } else { impossible }, chosen: (Size, Piece)? = none
    for step in choices {
      part = plan.steps[step].part
      Ends { low, high } = if parts[part].is_scored() {
        candidates.ends[part]
      } else {
        last = outlook.best_ends[step][first] else continue
        Ends { low: last, high: last + 1 }
      }

      for last in low..high {
        piece = candidates.piece(part, last, memory, links)
        total = outlook.gain(parts[part], piece.score) + outlook.after[step][last]
        if total > best { (best, chosen) = (total, (step, piece)) }
      }
    }

    (step, piece) = chosen else return pieces
    pieces.push(piece)
    memory.record(copy memory, links, piece.part, piece.steepness)
    first = piece.last
    choices = plan.steps[step].next
    can_end = plan.can_end(step, first)
  }
}
