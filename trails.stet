// The partial divisions that compete in frontier.stet, and the two ways that one gives way to
// others:
// - It's outdone, if another is so far ahead that no comparison could close the gap.
// - It's flanked. If a segment is still to be as steep as an earlier one, two others are a little
//   gentler and a little steeper, and one or the other suits it at least as well. This is what
//   thins out ties, such as all the segments that fall short of an amount.

import ./candidates { Piece }
import ./memory { Memory }
import ./plan { Plan }
import ./shape { Link }
import ./stages { Effort }

// Where a trail is kept: `frontiers[step][at][index]`.
pub data Address { step: Size, at: Size, index: Size }

// The last piece of a partial division, and the way back to the rest.
pub data Trail { total: F64, memory: Memory, piece: Piece, previous: Address? }

// What decides among trails whose last pieces are of the same part.
pub data Contest {
  links: [Link],
  uses: List<F64>,       // Each link's `weighted_uses`.
  flanking_link: Size?,  // The link by which two of them may flank a third, if there is one.
}

pub fn Contest.new(plan: Plan, part: Size, effort: Effort) -> Contest {
  links = plan.shape.links
  match effort {
    // This acts as if no memory will be read again. Then none is a handicap, and the trail with the
    // highest total outdoes all the others.
    :rough => Contest { links, uses: List.filled(links.size, 0.0), flanking_link: none }
    :exact => Contest {
      links,
      uses: links.map(link => weighted_uses(plan, link, part)),
      flanking_link: memory.flanking_link(plan.shape, part),
    }
  }
}

// How often a link may still read the memory after a segment of `part`, times the weight of the
// score that it lowers.
fn weighted_uses(plan: Plan, link: Link, part: Size) -> F64 {
  lanes = plan.lanes.filter(lane => lane.block.first <= link.part <= lane.block.last)
  uses = memory.most_uses(plan.shape, link, part)
  lanes.map(lane => lane.weight * F64(min(uses, lane.block.max_rounds))).max()
    else panic("every part has a lane")
}

// Puts a trail on a frontier. It takes the trail's fields, so that the memory is only copied if the
// trail is kept.
pub inline fn Contest.admit(
  self,
  edit frontier: List<Trail>,
  total: F64,
  own: Memory,
  piece: Piece,
  previous: Address?,
) {
  // No trail is turned away or pushed out unless one that stays is too far ahead of it.
  claim if @uses.size == @links.size
      and own.is_for(@links)
      and every trail in old frontier { trail.memory.is_for(@links) } {
    is_covered(total, own, frontier, @links, @uses)
      and are_covered(old frontier, frontier, @links, @uses)
  }

  // Only the trails with the most similar memories are looked at here. `thinned` does the rest.
  place = frontier.partition_point(rival => rival.memory.sorts_before(own, @uses))
  for rival in frontier[max(place - 1, 0)..min(place + 1, frontier.size)] {
    if rival.total - rival.memory.handicap(own, @links, @uses) >= total { return }
  }

  trail = Trail { total, memory: own, piece, previous }
  var low = place, high = place
  while low > 0 and @outdoes(trail, frontier[low - 1]) { low -= 1 }

  while high < frontier.size and @outdoes(trail, frontier[high]) {
    invariant place <= high <= frontier.size and every at in low..high {
      total - own.handicap(frontier[at].memory, @links, @uses) >= frontier[at].total
    }

    high += 1
  }

  if low == high {
    frontier.insert(low, trail)
  } else {
    frontier[low] = trail
    frontier.remove_range(low + 1, high)

    // The new trail stands in for those that were removed, and the ones before it haven't moved.
    prove identical(frontier[low].total, total) and identical(frontier[low].memory, own)
    prove every at in 0..low { identical(frontier[at], (old frontier)[at]) }
  }
}

// Whether the trail does at least as well as the rival, however the two go on.
pub fn Contest.outdoes(self, trail: Trail, rival: Trail) -> Bool {
  trail.total >= rival.total
    and trail.total - trail.memory.handicap(rival.memory, @links, @uses) >= rival.total
}

// Whether each of the trails is on the frontier, or else couldn't overtake one that is.
spec fn are_covered(trails: [Trail], frontier: [Trail], links: [Link], uses: [F64]) -> Bool {
  every trail in trails { is_covered(trail.total, trail.memory, frontier, links, uses) }
}

spec fn is_covered(total: F64, own: Memory, frontier: [Trail], links: [Link], uses: [F64]) -> Bool {
  any leader in frontier {
    (identical(leader.total, total) and identical(leader.memory, own))
      or leader.total - leader.memory.handicap(own, links, uses) >= total
  }
}

// The trails that no other outdoes, with the highest total first.
pub fn Contest.thinned(self, take trails: List<Trail>) -> List<Trail> {
  claim if @uses.size == @links.size and every trail in old trails { trail.memory.is_for(@links) } {
    are_covered(old trails, result, @links, @uses)
  }

  trails.sort_by(trail => -trail.total)
  var kept = List<Trail>()
  for trail in take trails {
    if not kept.any(leader => @outdoes(leader, trail)) { kept.push(trail) }
  }

  kept
}

// Drops each trail that's flanked by the ones beside it, so they should be sorted by memory.
pub fn Contest.drop_flanked(self, edit trails: List<Trail>) {
  link = @flanking_link else return
  for next in take replace(edit trails, []) {
    while trails.size >= 2
        and trails[trails.size - 1].is_flanked(trails[trails.size - 2], next, @links, link) {
      _ = trails.pop()
    }

    trails.push(next)
  }
}

// Whether one of the other two does at least as well as this trail, however they go on. Each has to
// reach as far, since a wildcard that's still waiting to stop may have less time left.
fn Trail.is_flanked(self, gentler: Trail, steeper: Trail, links: [Link], link: Size) -> Bool {
  @piece.last <= min(gentler.piece.last, steeper.piece.last)
    and @total <= min(gentler.total, steeper.total)
    and @memory.is_flanked(gentler.memory, steeper.memory, links, link)
}
