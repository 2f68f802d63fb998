// A shape laid out as a graph of steps, for a series of a given size. Each path through the graph
// is an order in which the parts may come.

import ./options { Extent }
import ./shape { Shape }

// One of the shape's parts in one round, with the steps that may follow it.
pub data Step { part: Size, next: List<Size>, is_final: Bool }

pub data Plan {
  shape: read Shape,
  size: Size,  // The number of readings.
  extent: Extent,
  steps: List<Step>,
  starts: List<Size>,
  count_varies: Bool,  // Whether two paths may have different numbers of steps.
}

// Returns none if some group needs more readings than there are.
pub fn Plan.new(shape: Shape, size: Size, extent: Extent) -> Plan? {
  require size >= 2

  claim (result is none)
    == any block in shape.blocks { block.min_rounds * (block.last + 1 - block.first) > size - 1 }

  // The graph is built from its end, so `ahead` is the steps that can begin what's been laid out,
  // and `is_final` says whether all of that is optional.
  var steps = List<Step>(), ahead = List<Size>(), is_final = true
  for at, block in reverse shape.blocks {
    if at != block.first { continue }

    length = block.last + 1 - block.first
    room = (size - 1) / length
    if block.min_rounds > room { return none }

    // A limit that the series is too short to reach needn't be counted, so the last round loops.
    loops = block.max_rounds >= room
    rounds = if loops { max(block.min_rounds, 1) } else { block.max_rounds }
    entry = steps.size
    for round in 0..rounds {
      for part in block.first..block.last {
        steps.push(Step { part, next: [steps.size + 1], is_final: false })
      }

      is_enough = round + 1 >= block.min_rounds
      var next = if is_enough { copy ahead } else { List<Size>() }
      if round + 1 < rounds {
        next.push(steps.size + 1)
      } else if loops {
        next.push(entry + round * length)
      }

      steps.push(Step { part: block.last, next, is_final: is_final and is_enough })
    }

    if block.min_rounds > 0 { (ahead, is_final) = ([], false) }
    ahead.push(entry)
  }

  count_varies = shape.blocks.any(block => block.min_rounds != block.max_rounds)
  Plan { shape, size, extent, steps, starts: ahead, count_varies }
}

// Whether a match may start at this reading.
pub fn Plan.can_start(self, at: Size) -> Bool { at == 0 or @extent is :anywhere }

// Whether a match may end with this step, at this reading.
pub fn Plan.can_end(self, step: Size, at: Size) -> Bool {
  @steps[step].is_final and (at == @size - 1 or @extent is :anywhere)
}
