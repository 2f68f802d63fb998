// A shape laid out as a graph of steps, for a series of a given size. Each path through the graph
// is an order in which the parts may come.

import ./options { Extent }
import ./shape { Block, Shape }

// One way through a block, whose segments' gains are multiplied by `weight`. `lead` is a guess at a
// segment's gain. It's taken off before the weight is applied, and given back once for each part.
internal data Lane { block: Block, weight: F64 = 1.0, lead: F64 = 0.0 }

// One of the shape's parts in one round, with the steps that may follow it. `bonus` is what its
// lane's lead comes to in that round.
pub data Step { part: Size, next: List<Size>, is_final: Bool, weight: F64, bonus: F64 }

// Keeps a part that comes just once to a steepness from `low` up to, but not including, `high`.
internal data Band { part: Size, low: F64 = 0.0, high: F64 = F64.infinity() }

internal fn Band.rules_out(self, part: Size, steepness: F64) -> Bool {
  part == @part and not (@low <= steepness < @high)
}

pub data Plan {
  shape: read Shape,
  size: Size,  // The number of readings.
  extent: Extent,
  lanes: List<Lane>,
  steps: List<Step>,
  starts: List<Size>,
  count_varies: Bool,      // Whether two paths may have different numbers of steps.
  bands: List<Band> = [],  // At most one for each part.
}

// A plan in which every segment counts the same. Returns none if some group needs more readings
// than there are.
pub fn Plan.new(shape: Shape, size: Size, extent: Extent) -> Plan? {
  require size >= 2

  claim (result is none)
    == any block in shape.blocks { block.min_rounds * (block.last + 1 - block.first) > size - 1 }

  if shape.blocks.any(block => block.min_rounds > rounds_that_fit(block, size)) { return none }

  Plan.of_lanes(shape, size, extent, shape.distinct_blocks().map(block => [Lane { block }]))
}

// The most rounds of a block that this many readings could hold.
internal fn rounds_that_fit(block: Block, size: Size) -> Int {
  (size - 1) / (block.last + 1 - block.first)
}

// A path takes one lane from each block in turn.
internal fn Plan.of_lanes(
  shape: Shape,
  size: Size,
  extent: Extent,
  lanes_by_block: [List<Lane>],
) -> Plan {
  // The graph is built from its end, so `ahead` is the steps that can begin what's been laid out,
  // and `is_final` says whether all of that is optional.
  var steps = List<Step>(), ahead = List<Size>(), is_final = true
  for choices in reverse lanes_by_block {
    var entries = List<Size>()
    for lane in choices {
      entries.push(steps.size)
      lane.lay_out(edit steps, size, ahead, is_final)
    }

    if choices.all(lane => lane.block.min_rounds > 0) { (ahead, is_final) = ([], false) }
    ahead.extend(entries)
  }

  lanes = lanes_by_block.flat_map(choices => choices)
  count_varies = lanes.any(lane => lane.block.min_rounds != lane.block.max_rounds)
  Plan { shape, size, extent, lanes, steps, starts: ahead, count_varies }
}

// Adds the steps of a lane that leads on to those in `ahead`, or may end a match if `is_final`.
fn Lane.lay_out(self, edit steps: List<Step>, size: Size, ahead: [Size], is_final: Bool) {
  Lane { block, weight, lead } = self

  // A limit that the series is too short to reach needn't be counted, so the last round loops. That
  // can't be the round that gives the lead back.
  loops = block.max_rounds >= rounds_that_fit(block, size)
  rounds = if loops {
    max(block.min_rounds, if lead == 0.0 { 1 } else { 2 })
  } else {
    block.max_rounds
  }

  for round in 0..rounds {
    start = steps.size
    bonus = (if round == 0 { lead } else { 0.0 }) - weight * lead
    for part in block.first..block.last {
      steps.push(Step { part, next: [steps.size + 1], is_final: false, weight, bonus })
    }

    is_enough = round + 1 >= block.min_rounds
    var next = if is_enough { copy ahead } else { List<Size>() }
    if round + 1 < rounds { next.push(steps.size + 1) } else if loops { next.push(start) }

    steps.push(Step { part: block.last, next, is_final: is_final and is_enough, weight, bonus })
  }
}

// Whether a match may start at this reading.
pub fn Plan.can_start(self, at: Size) -> Bool { at == 0 or @extent is :anywhere }

// Whether a match may end with this step, at this reading.
pub fn Plan.can_end(self, step: Size, at: Size) -> Bool {
  @steps[step].is_final and (at == @size - 1 or @extent is :anywhere)
}

// How far rounding can move a mean of as many scores as there are readings.
pub fn Plan.rounding(self) -> F64 { F64.epsilon() * F64(@size) }
