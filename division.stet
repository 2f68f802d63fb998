// Finds the division of a series that best satisfies a shape.

import ./candidates { Candidates, Ends }
import ./chart { Chart }
import ./outlook { Outlook, impossible }
import ./plan { Plan }
import ./shape { Part }

// The readings from `first` to `last`, matched with one of the shape's parts.
pub data Piece { part: Size, first: Size, last: Size, score: F64 }

// `score` is the mean score of the pieces that aren't wildcards.
pub data Division { pieces: List<Piece>, score: F64 }

fn Division.new(parts: [Part], take pieces: List<Piece>) -> Division {
  scored = pieces.filter(piece => parts[piece.part].is_scored())
  Division { score: scored.sum(piece => piece.score) / F64(scored.size), pieces }
}

// Returns none if the series can't fit.
pub fn best_division(plan: Plan, chart: Chart) -> Division? {
  var best = try follow(Outlook.new(plan, chart, 1.0), plan, chart)

  // If the number of pieces can vary, the best total needn't have the best mean. But a division
  // with a better mean has a total above 0 when the target is the best mean so far. This is
  // Dinkelbach's method, and it takes a few passes.
  while plan.count_varies {
    outlook = Outlook.new(plan, chart, best.score)
    next =
      follow(outlook, plan, chart) else panic("whether a series fits doesn't depend on the target")
    if not (next.score > best.score) { break }
    best = next
  }

  best
}

// Goes through the series, taking the piece with the best outlook each time.
fn follow(outlook: Outlook, plan: Plan, chart: Chart) -> Division? {
  var first = try outlook.opening.find_max_by(total => total)
  if outlook.opening[first] == impossible { return none }

  var pieces = List<Piece>(), candidates = Candidates.new(plan.parts)
  var choices = plan.starts[..], can_end = false
  loop {
    candidates.load(chart, plan.parts, first)
    var best = if can_end { 0.0 } else { impossible }, chosen: (Size, Piece)? = none
    for step in choices {
      part = plan.steps[step].part
      Ends { low, high } = candidates.ends[part]
      for last in low..high {
        score = candidates.score(part, last)
        gain = if plan.parts[part].is_scored() { score - outlook.target } else { 0.0 }
        total = gain + outlook.after[step][last]
        if total > best {
          (best, chosen) = (total, (step, Piece { part, first, last, score }))
        }
      }
    }

    (step, piece) = chosen else return Division.new(plan.parts, pieces)
    pieces.push(piece)
    first = piece.last
    choices = plan.steps[step].next
    can_end = plan.can_end(step, first)
  }
}
