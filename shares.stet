// Finds the best division when each part has an equal share of the score, however many rounds it
// takes.
//
// A segment's weight is then 1 over its block's number of rounds, which isn't known until the block
// ends. So this is a branch and bound on those numbers. A branch allows each block a range of them,
// and its plan rates each division at its true worth or higher. If none rates above the best score
// so far, the branch is dropped. Otherwise a range is split, which makes the ratings closer, and
// they're exact once each range is one number.
//
// If a block has `rounds` rounds with the score `mean`, a lane whose weight is `1 / assumed` rates
// it at `guess + (mean - guess) * rounds / assumed`. That's at least `mean` when `assumed` is one
// end of the range or the other, so each end gets a lane. Any guess will do, but a good one makes
// even a wide range's ratings close, so that most numbers are never tried.

import ./chart { Chart }
import ./division { Division, Method }
import ./outlook { Outlook }
import ./plan { Lane, Plan, rounds_that_fit }
import ./shape { Block, Shape }
import ./stages

// A block with its rounds narrowed to a range, and a guess at its mean score. A branch has one of
// these for each block.
data Range { block: Block, guess: F64 }

// What a division has of one block, leaving out wildcards.
data Tally { parts: F64, rounds: F64, mean: F64 }

// `root` is the branch that allows every number of rounds.
pub type Branching { plan: read Plan, chart: read Chart, draft: Division, root: List<Range> }

// Whether a repeat has to share the score with another group.
pub fn need_weights(shape: Shape) -> Bool {
  scored = shape.distinct_blocks().filter(block => is_scored(block, shape))
  scored.size > 1 and scored.any(block => block.max_rounds > 1)
}

// Returns none if the series can't fit.
pub fn Branching.new(plan: Plan, chart: Chart) -> Branching? {
  draft = try division.greedy(Outlook.new(plan, chart, 1.0), plan, chart)
  root = plan.shape.distinct_blocks().map(block => {
    max_rounds = min(block.max_rounds, max(rounds_that_fit(block, plan.size), 1))
    Range { block: Block { ..block, max_rounds }, guess: draft.score }.guessing_from(draft, plan)
  })

  Branching { plan, chart, draft, root }
}

pub Branching is Method {
  fn draft_score(self) -> F64 { @draft.score }
  fn could_reach(self, score: F64) -> Bool { contender(@root, score, @plan, @chart) is not none }
  fn finish(take self) -> Division { best_within(@root, @draft, @plan, @chart) }
}

fn best_within(take root: List<Range>, take draft: Division, plan: Plan, chart: Chart) -> Division {
  var best = draft, branches: List<List<Range>> = [root]
  while branches.pop() is some(branch) {
    found = contender(branch, best.score, plan, chart) else continue
    excesses = branch.map(range => range.excess(found, plan.shape))
    worst = excesses.find_max_by(excess => excess) else panic("a shape has a block")
    var next = branch.map(range => range.guessing_from(found, plan))
    if found.score > best.score { best = found }

    // If nothing was overrated, the best score has gone up, and the branch is tried against that.
    if excesses[worst] > 0.0 {
      (fewer, more) = split(next[worst].block)
      next[worst].block = more
      branches.push(next)
      next[worst].block = fewer
    }

    branches.push(next)
  }

  best
}

// Returns a division that the branch rates above the target, if there is one.
fn contender(branch: [Range], target: F64, full_plan: Plan, chart: Chart) -> Division? {
  shape = full_plan.shape
  lanes_by_block = branch.map(range => range.lanes(shape, target))
  plan = Plan.of_lanes(shape, full_plan.size, full_plan.extent, lanes_by_block)
  outlook = Outlook.new(plan, chart, target)

  // Without a margin, rounding would have every number of rounds tried wherever they tie.
  margin = 2.0 * plan.rounding() * F64(shape.parts.size)
  if not outlook.opening.any(total => total > margin) { return none }

  for stage in stages.in_order(shape) {
    found = division.find(stage, margin, outlook, plan, chart) else continue
    parts = branch.sum(range => tally(range.block, found, shape)?.parts else 0.0)
    excess = branch.sum(range => range.excess(found, shape))
    if parts * (found.score - target) + excess > margin { return found }
  }

  none
}

fn Range.lanes(self, shape: Shape, target: F64) -> List<Lane> {
  (fewest, most) = (max(@block.min_rounds, 1), @block.max_rounds)
  if fewest == most or not is_scored(@block, shape) {
    return [Lane { block: @block, weight: 1.0 / F64(most) }]
  }

  lead = @guess - target
  [fewest, most].map(assumed => Lane { block: @block, weight: 1.0 / F64(assumed), lead })
}

// How much the better of its lanes overrates a division, summed over the block's parts.
fn Range.excess(self, found: Division, shape: Shape) -> F64 {
  Tally { parts, rounds, mean } = tally(@block, found, shape) else return 0.0
  assumed = if mean > @guess { max(@block.min_rounds, 1) } else { @block.max_rounds }
  parts * (mean - @guess) * (rounds / F64(assumed) - 1.0)
}

// Guesses the mean that a division has. It errs high, since a guess that's low by a rounding error
// would be multiplied by the number of rounds.
fn Range.guessing_from(self, found: Division, plan: Plan) -> Range {
  Tally { mean, .. } = tally(@block, found, plan.shape) else return self
  Range { ..self, guess: mean + plan.rounding() }
}

// Splits a block's range of rounds. A wide one is split near its low end, since a plan grows with
// the rounds that it has to count.
fn split(block: Block) -> (Block, Block) {
  require max(block.min_rounds, 1) < block.max_rounds

  // Each number of rounds is in just one of the two, and both are narrower.
  claim result.0 == Block { ..block, max_rounds: result.1.min_rounds - 1 }
  claim result.1 == Block { ..block, min_rounds: result.1.min_rounds }
  claim max(block.min_rounds, 1) < result.1.min_rounds <= block.max_rounds

  fewest = max(block.min_rounds, 1)
  middle = fewest + min((block.max_rounds - fewest) / 2, fewest - 1)
  (Block { ..block, max_rounds: middle }, Block { ..block, min_rounds: middle + 1 })
}

fn is_scored(block: Block, shape: Shape) -> Bool {
  shape.parts[block.first..block.last + 1].any(part => part.is_scored())
}

// Returns none if the block takes no rounds, or is all wildcards.
fn tally(block: Block, found: Division, shape: Shape) -> Tally? {
  own = found.pieces.filter(piece => {
    block.first <= piece.part <= block.last and shape.parts[piece.part].is_scored()
  })

  part = (try own.first()).part
  (count, rounds) = (F64(own.size), F64(own.count(piece => piece.part == part)))
  Tally { parts: count / rounds, rounds, mean: own.sum(piece => piece.score) / count }
}
