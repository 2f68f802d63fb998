// What a partial division has to remember for the comparisons that are still to come.

import ./scoring
import ./shape { Link, Shape }

// For each of the shape's links, the steepness of the latest segment of the part that it compares
// with.
pub type Memory { steepness: List<F64?> }

pub fn Memory.new(links: [Link]) -> Memory { Memory { steepness: List.filled(links.size, none) } }

pub spec fn Memory.is_for(self, links: [Link]) -> Bool { @steepness.size == links.size }

pub fn Memory.steepness_for(self, link: Size) -> F64? { @steepness[link] }

// What a part's score is multiplied by, if its segment has the steepness `own`.
pub fn Memory.credit(self, links: [Link], part: Size, own: F64) -> F64 {
  var product = 1.0
  for at, link in links {
    if link.part == part and @steepness[at] is some(other) {
      product *= scoring.credit(link, own, other)
    }
  }

  product
}

// Becomes `earlier` with one more segment. It takes `earlier` so as to reuse its own list.
pub fn Memory.record(edit self, earlier: Memory, links: [Link], part: Size, own: F64) {
  for at, link in links {
    @steepness[at] = if link.other == part { some(own) } else { earlier.steepness[at] }
  }
}

// The most that the rest of a division can lose by having this memory and not `instead`. `uses`
// says how many more times each link may read it, with each time counted by its weight.
pub fn Memory.handicap(self, instead: Memory, links: [Link], uses: [F64]) -> F64 {
  var total = 0.0
  for at, link in links {
    if uses[at] == 0.0 { continue }
    mine = @steepness[at] else continue
    lost = if instead.steepness[at] is some(theirs) {
      scoring.most_credit_lost(link, mine, theirs)
    } else {
      1.0
    }

    total += uses[at] * lost
  }

  total
}

// Whether the rest of a division does at least as well with one of the other two memories, whatever
// it is. `link` has to be the position that `flanking_link` gives.
pub fn Memory.is_flanked(
  self,
  gentler: Memory,
  steeper: Memory,
  links: [Link],
  link: Size,
) -> Bool {
  gentler.steepness[link] is some(low)
    and @steepness[link] is some(own)
    and steeper.steepness[link] is some(high)
    and low <= own <= high
    and scoring.leave_no_gap(links[link], low, high)
}

// An order that puts similar memories together, and ignores what won't be read again.
pub fn Memory.sorts_before(self, other: Memory, uses: [F64]) -> Bool {
  for at, count in uses {
    if count == 0.0 { continue }
    (mine, theirs) = (@steepness[at] else -1.0, other.steepness[at] else -1.0)
    if mine != theirs { return mine < theirs }
  }

  false
}

// The most times that a link can read what's remembered after a segment of `part`, before that's
// replaced. It's 0 while nothing can have been remembered. It may be too high, which only costs
// time.
pub fn most_uses(shape: Shape, link: Link, part: Size) -> Int {
  block = shape.blocks[link.part]
  if part < block.first and link.other >= block.first or part > block.last { return 0 }

  // This round's segment is compared with one from the round before.
  if link.other >= link.part { return Int(part >= link.other or part < link.part) }

  if part < link.other { return 0 }
  if link.other < block.first and block.max_rounds > 1 {
    block.max_rounds
  } else {
    Int(part < link.part)
  }
}

// The position of the link by which two memories may flank a third, after a segment of `part`. It
// has to be an `as_steep` link that reads them at most once, and the only link that reads them at
// all, since two uses might each need a different flank.
pub fn flanking_link(shape: Shape, part: Size) -> Size? {
  uses = shape.links.map(link => most_uses(shape, link, part))
  link = try uses.find(1)
  if shape.links[link].relation is :as_steep and uses.count(it => it > 0) == 1 {
    link
  } else {
    none
  }
}
