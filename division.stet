// A division of a series, its score, and the ways to find the best one in a plan.

import ./bands
import ./candidates { Candidates, Ends, Piece }
import ./chart { Chart, Stretch }
import ./frontier
import ./memory { Memory }
import ./outlook { Outlook, impossible }
import ./plan { Plan }
import ./shape { Part, Shape }

// `score` is the mean score of the parts that have pieces and aren't wildcards.
pub data Division { pieces: List<Piece>, score: F64 }

fn Division.new(parts: [Part], take pieces: List<Piece>) -> Division {
  scored = pieces.filter(piece => parts[piece.part].is_scored())
  var rounds = List.filled(parts.size, 0.0)
  for piece in scored { rounds[piece.part] += 1.0 }

  // A part's pieces divide one share among them. Where all take as many rounds, each weighs just 1.
  most = rounds.max() else panic("a shape has parts")
  total = scored.sum(piece => most / rounds[piece.part] * piece.score)
  Division { score: total / scored.sum(piece => most / rounds[piece.part]), pieces }
}

// What the pieces that aren't context cover.
pub fn Division.core(self, shape: Shape) -> Stretch {
  own = @pieces.filter(piece => not shape.parts[piece.part].is_context)
  Stretch { first: own[0].first, last: own[own.size - 1].last }
}

// Without comparisons, `greedy` finds the best total. With them, only `exact` is sure to, and it's
// the quicker for having a good total to beat.
pub type Method = greedy | rough | exact

// Looks for a division with a high total. `greedy` ignores `bar`, and the others return none unless
// they beat it.
pub fn Method.find(self, bar: F64, outlook: Outlook, plan: Plan, chart: Chart) -> Division? {
  crowd = bands.usual_crowd(plan)
  pieces = match self {
    :greedy => follow(outlook, plan, chart)
    :rough => frontier.beat(bar, outlook, plan, chart, is_exact: false, crowd).pieces
    :exact => bands.beat(bar, outlook, plan, chart, crowd)
  }

  Division.new(plan.shape.parts, try pieces)
}

// A division to start from, or none if the series can't fit.
pub fn any_division(plan: Plan, chart: Chart) -> Division? {
  Method.greedy.find(impossible, Outlook.new(plan, chart, 1.0), plan, chart)
}

// The best division, for a shape in which every scored part that comes takes as many rounds, so
// that its score is just the mean over its pieces. Returns none if the series can't fit, and
// may if the best scores less than `floor`.
pub fn best_unweighted(plan: Plan, chart: Chart, floor: F64) -> Division? {
  var outlook = Outlook.new(plan, chart, 1.0)
  var best = Division.new(plan.shape.parts, try follow(outlook, plan, chart))
  for method in Method.all {
    if method is not :greedy and plan.shape.links.is_empty() { break }

    // The floor is never the bar, or else it could change which of two that tie is found.
    if method is :rough and best.score < floor and not could_reach(floor, plan, chart) {
      return none
    }

    // If the number of pieces can vary, the best total needn't have the best mean. But a division
    // with a better mean has a total above 0 when the target is the best mean so far. This is
    // Dinkelbach's method, and it takes a few passes.
    loop {
      if plan.count_varies and outlook.target != best.score {
        outlook = Outlook.new(plan, chart, best.score)
      }

      scored = best.pieces.filter(piece => plan.shape.parts[piece.part].is_scored())
      bar = scored.sum(piece => piece.score - outlook.target)
      next = method.find(bar, outlook, plan, chart) else break
      if not (next.score > best.score) { break }
      best = next
      if not plan.count_varies { break }
    }
  }

  best
}

// Whether any division would have this score, if it met its comparisons.
fn could_reach(score: F64, plan: Plan, chart: Chart) -> Bool {
  Outlook.new(plan, chart, score).opening.any(total => total >= 0.0)
}

// Goes through the series, taking the piece with the best outlook each time.
fn follow(outlook: Outlook, plan: Plan, chart: Chart) -> List<Piece>? {
  var first = try outlook.opening.find_max_by(total => total)
  if outlook.opening[first] == impossible { return none }

  parts = plan.shape.parts
  links = plan.shape.links
  var pieces = List<Piece>(), candidates = Candidates.new(parts), memory = Memory.new(links)
  var choices = plan.starts[..], can_end = false
  loop {
    candidates.load(chart, parts, first)
    var best = if can_end { 0.0 } else { impossible }, chosen: (Size, Piece)? = none
    for step in choices {
      part = plan.steps[step].part
      Ends { low, high } = if parts[part].is_scored() {
        candidates.ends[part]
      } else {
        last = outlook.best_ends[step][first] else continue
        Ends { low: last, high: last + 1 }
      }

      for last in low..high {
        piece = candidates.piece(part, last, memory, links)
        total = outlook.gain(plan, step, piece.score) + outlook.after[step][last]
        if total > best { (best, chosen) = (total, (step, piece)) }
      }
    }

    (step, piece) = chosen else return pieces
    pieces.push(piece)
    memory.record(copy memory, links, piece.part, piece.steepness)
    first = piece.last
    choices = plan.steps[step].next
    can_end = plan.can_end(step, first)
  }
}
