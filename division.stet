// A division of a series, its score, and how each stage of a search finds one.

import ./bands
import ./candidates { Candidates, Ends, Piece }
import ./chart { Chart, Stretch }
import ./memory { Memory }
import ./outlook { Outlook, impossible }
import ./plan { Plan }
import ./shape { Part, Shape }
import ./stages { Stage }

// `score` is the mean score of the parts that have pieces and aren't wildcards.
pub data Division { pieces: List<Piece>, score: F64 }

fn Division.new(parts: [Part], take pieces: List<Piece>) -> Division {
  scored = pieces.filter(piece => parts[piece.part].is_scored())
  var rounds = List.filled(parts.size, 0.0)
  for piece in scored { rounds[piece.part] += 1.0 }

  // A part's pieces divide one share among them. Where all take as many rounds, each weighs just 1.
  most = rounds.max() else panic("a shape has parts")
  total = scored.sum(piece => most / rounds[piece.part] * piece.score)
  Division { score: total / scored.sum(piece => most / rounds[piece.part]), pieces }
}

// What the pieces that aren't context cover.
pub fn Division.core(self, shape: Shape) -> Stretch {
  own = @pieces.filter(piece => not shape.parts[piece.part].is_context)
  Stretch { first: own[0].first, last: own[own.size - 1].last }
}

// A search for the best division that has made a quick draft, and has the slow work still to do.
pub trait Method {
  draft_score(self) -> F64

  // False only if no division beats this score.
  could_reach(self, score: F64) -> Bool

  finish(take self) -> Division
}

// Looks for a division with a high total. `greedy` ignores `bar`, and the others return none unless
// they beat it.
pub fn find(stage: Stage, bar: F64, outlook: Outlook, plan: Plan, chart: Chart) -> Division? {
  match stage {
    :greedy => greedy(outlook, plan, chart)
    :frontier(effort) =>
      Division.new(plan.shape.parts, try bands.beat(bar, outlook, plan, chart, effort))
  }
}

// Goes through the series, taking the piece with the best outlook each time. Returns none if the
// series can't fit.
pub fn greedy(outlook: Outlook, plan: Plan, chart: Chart) -> Division? {
  var first = try outlook.opening.find_max_by(total => total)
  if outlook.opening[first] == impossible { return none }

  parts = plan.shape.parts
  links = plan.shape.links
  var pieces = List<Piece>(), candidates = Candidates.new(parts), memory = Memory.new(links)
  var choices = plan.starts[..], can_end = false
  loop {
    candidates.load(chart, parts, first)
    var best = if can_end { 0.0 } else { impossible }, chosen: (Size, Piece)? = none
    for step in choices {
      part = plan.steps[step].part
      Ends { low, high } = if parts[part].is_scored() {
        candidates.ends[part]
      } else {
        last = outlook.best_ends[step][first] else continue
        Ends { low: last, high: last + 1 }
      }

      for last in low..high {
        piece = candidates.piece(part, last, memory, links)
        total = outlook.gain(plan, step, piece.score) + outlook.after[step][last]
        if total > best { (best, chosen) = (total, (step, piece)) }
      }
    }

    (step, piece) = chosen else return Division.new(parts, pieces)
    pieces.push(piece)
    memory.record(copy memory, links, piece.part, piece.steepness)
    first = piece.last
    choices = plan.steps[step].next
    can_end = plan.can_end(step, first)
  }
}
