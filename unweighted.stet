// Finds the best division when every scored part that comes takes as many rounds, so that a score
// is just the mean over the pieces.
//
// If the number of pieces can vary, the best total needn't have the best mean. But a division with
// a better mean has a total above 0 when the target is the best mean so far. This is Dinkelbach's
// method, and it takes a few passes.

import ./chart { Chart }
import ./division { Division, Method }
import ./outlook { Outlook }
import ./plan { Plan }
import ./stages { Stage }

pub type Passes {
  plan: read Plan,
  chart: read Chart,
  outlook: Outlook,  // The latest, which is used again until the target changes.
  best: Division,
}

// Makes a draft, which is the best that the first stage can do. Returns none if the series can't
// fit.
pub fn Passes.new(plan: Plan, chart: Chart) -> Passes? {
  outlook = Outlook.new(plan, chart, 1.0)
  best = try division.greedy(outlook, plan, chart)
  var passes = Passes { plan, chart, outlook, best }
  passes.improve(stages.in_order(plan.shape)[0])
  passes
}

pub Passes is Method {
  fn draft_score(self) -> F64 { @best.score }

  // The outlook takes every comparison to be met.
  fn could_reach(self, score: F64) -> Bool {
    Outlook.new(@plan, @chart, score).opening.any(total => total >= 0.0)
  }

  fn finish(take self) -> Division {
    for stage in stages.in_order(@plan.shape)[1..] { @improve(stage) }
    @best
  }
}

// Makes passes with one stage until it finds nothing better.
fn Passes.improve(edit self, stage: Stage) {
  loop {
    if @plan.count_varies and @outlook.target != @best.score {
      @outlook = Outlook.new(@plan, @chart, @best.score)
    }

    scored = @best.pieces.filter(piece => @plan.shape.parts[piece.part].is_scored())
    bar = scored.sum(piece => piece.score - @outlook.target)
    next = division.find(stage, bar, @outlook, @plan, @chart) else return
    if not (next.score > @best.score) { return }
    @best = next
    if not @plan.count_varies { return }
  }
}
