// Watches the search in frontier.stet for a crowd, so that bands.stet can split it.
//
// A crowd is too many steepnesses of one part, remembered by the trails that compete in one place.
// Only a part that comes just once counts, since a band can't narrow any other.

import ./shape { Shape }
import ./trails { Contest, Trail }

// A steepness that about half of a crowd is below.
pub data Pivot { part: Size, steepness: F64 }

pub type Lookout {
  crowd: Size,  // More steepnesses than this are a crowd.
  // Counting them is slow, so it waits for a place that has more trails than this.
  count_above: Int,
  pub readonly pivot: Pivot? = none,  // Set once there has been a crowd.
}

pub fn Lookout.new(crowd: Size) -> Lookout { Lookout { crowd, count_above: crowd } }

// Looks at the trails that compete in one place.
pub inline fn Lookout.watch(edit self, rivals: [Trail], contest: Contest, shape: Shape) {
  if rivals.size > @count_above { @count(rivals, contest, shape) }
}

fn Lookout.count(edit self, rivals: [Trail], contest: Contest, shape: Shape) {
  @count_above = 2 * rivals.size
  for at, link in shape.links {
    block = shape.blocks[link.other]
    if contest.uses[at] == 0.0 or block.min_rounds != 1 or block.max_rounds != 1 { continue }

    var remembered = rivals.filter_map(trail => trail.memory.steepness_for(at)).sorted()
    remembered.dedup()
    if remembered.size > @crowd {
      @pivot = Pivot { part: link.other, steepness: remembered[remembered.size / 2] }
    }
  }
}
