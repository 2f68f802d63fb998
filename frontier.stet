// The search for a shape with comparisons.
//
// A comparison makes a segment's score depend on an earlier segment, so it's no longer enough to
// know the best way to reach each step at each reading. This goes through the series and keeps a
// frontier of partial divisions there instead. It drops one only if it can't win:
// - Comparisons only lower scores, so the outlook, which assumes the best of them, is a limit on
//   what's to come.
// - Another on the same frontier may be so far ahead that no comparison could close the gap.
// - Two others may flank it. If a segment is still to be as steep as an earlier one, they're a
//   little gentler and a little steeper, and one or the other suits it at least as well. This is
//   what thins out ties, such as all the segments that fall short of an amount.

import ./candidates { Candidates, Ends, Piece }
import ./chart { Chart }
import ./memory { Memory }
import ./outlook { Outlook }
import ./plan { Plan }
import ./shape { Link }
import ./stages { Effort }

// Where a trail is kept: `frontiers[step][at][index]`.
data Address { step: Size, at: Size, index: Size }

// The last piece of a partial division, and the way back to the rest.
data Trail { total: F64, memory: Memory, piece: Piece, previous: Address? }

// A trail whose last piece is a wildcard, which may stop at any of these ends.
data Waiter { trail: Trail, ends: Ends }

// A steepness that about half of a part's competing segments are below.
pub data Cut { part: Size, steepness: F64 }

// The best division that beat the bar, if any did, and the total to beat now. If there's a `cut`,
// the search stopped early, and there may be a better one.
pub data Outcome { pieces: List<Piece>?, bar: F64, cut: Cut? }

type Search {
  plan: read Plan,
  outlook: read Outlook,
  uses: List<List<F64>>,               // The `weighted_uses` of each part and each link.
  soles: List<Size?>,                  // The `sole_likeness` of each part.
  frontiers: List<List<List<Trail>>>,  // Each is sorted by memory until it's extended.
  // For each wildcard's step, the waiters that can't stop yet, in order, and those that can. They
  // compete once here, which is far quicker than on the frontier at each of their ends.
  queued: List<Deque<Waiter>>,
  ready: List<List<Waiter>>,
  bar: F64,  // The total to beat.
  winner: Trail? = none,
  crowd: Size,
  tolerated: Int,  // How many may compete in one place before the next look for a cut.
  cut: Cut? = none,
  scratch: Memory,
}

// Looks for the division with the best total above `bar`. It stops if more than `crowd` segments
// of a part that comes just once compete in one place.
pub fn beat(
  bar: F64,
  outlook: Outlook,
  plan: Plan,
  chart: Chart,
  effort: Effort,
  crowd: Size,
) -> Outcome {
  shape = plan.shape
  var search = Search {
    plan,
    outlook,
    uses: List.filled_by(shape.parts.size, part => {
      shape.links.map(link => if effort is :exact { weighted_uses(plan, link, part) } else { 0.0 })
    }),
    soles: List.filled_by(shape.parts.size, part => memory.sole_likeness(shape, part)),
    frontiers: List.filled(plan.steps.size, List.filled(plan.size, List<Trail>())),
    queued: List.filled(plan.steps.size, Deque<Waiter>()),
    ready: List.filled(plan.steps.size, List<Waiter>()),
    bar,
    crowd,
    tolerated: crowd,
    scratch: Memory.new(shape.links),
  }

  var candidates = Candidates.new(shape.parts)
  for first in 0..plan.size - 1 {
    can_open = outlook.opening[first] > search.bar
    if can_open or search.frontiers.any(row => not row[first].is_empty()) {
      candidates.load(chart, shape.parts, first)
      if can_open { search.open(first, candidates) }
      for step in 0..plan.steps.size { search.extend(step, first, candidates) }
    }

    for step in 0..plan.steps.size { search.stop_waiters(step, first + 1) }
    if search.cut is not none { break }
  }

  Outcome { pieces: search.pieces(), bar: search.bar, cut: search.cut }
}

// How often a link may still read the memory after a segment of `part`, times the weight of the
// score that it lowers.
fn weighted_uses(plan: Plan, link: Link, part: Size) -> F64 {
  lanes = plan.lanes.filter(lane => lane.block.first <= link.part <= lane.block.last)
  uses = memory.most_uses(plan.shape, link, part)
  lanes.map(lane => lane.weight * F64(min(uses, lane.block.max_rounds))).max()
    else panic("every part has a lane")
}

// Starts divisions with each of the candidates, which start at the reading `at`.
fn Search.open(edit self, at: Size, candidates: Candidates) {
  links = @plan.shape.links
  blank = Memory.new(links)
  for step in @plan.starts {
    part = @plan.steps[step].part
    if not @plan.shape.parts[part].is_scored() {
      @queue(step, at, candidates, 0.0, blank, none)
      continue
    }

    Ends { low, high } = candidates.ends[part]
    for last in low..high {
      @offer(step, candidates.piece(part, last, blank, links), 0.0, blank, none)
    }
  }
}

// Adds each of the candidates to each trail that has finished `step` at the reading `at`.
fn Search.extend(edit self, step: Size, at: Size, candidates: Candidates) {
  if @frontiers[step][at].is_empty() { return }

  links = @plan.shape.links
  var trails = replace(edit @frontiers[step][at], [])
  if @soles[@plan.steps[step].part] is some(sole) {
    trails = unflanked(trails, (a, b, c) => b.is_flanked(a, c, links, sole))
  }

  trails = thinned(trails, links, @uses[@plan.steps[step].part])
  for next in @plan.steps[step].next {
    part = @plan.steps[next].part
    if not @plan.shape.parts[part].is_scored() {
      for index, trail in trails {
        @queue(next, at, candidates, trail.total, trail.memory, Address { step, at, index })
      }

      continue
    }

    Ends { low, high } = candidates.ends[part]
    for last in low..high {
      hope = @outlook.gain(@plan, next, candidates.score(part, last)) + @outlook.after[next][last]
      for index, trail in trails {
        if trail.total + hope <= @bar { break }
        piece = candidates.piece(part, last, trail.memory, links)
        @offer(next, piece, trail.total, trail.memory, Address { step, at, index })
      }
    }
  }

  @frontiers[step][at] = trails
}

// Starts a wildcard after a partial division, unless that can't win wherever the wildcard stops.
fn Search.queue(
  edit self,
  step: Size,
  at: Size,
  candidates: Candidates,
  total: F64,
  earlier: Memory,
  previous: Address?,
) {
  last = @outlook.best_ends[step][at] else return
  if total + @outlook.after[step][last] <= @bar { return }

  part = @plan.steps[step].part
  piece = candidates.piece(part, last, earlier, @plan.shape.links)
  trail = Trail { total, memory: earlier, piece, previous }
  @queued[step].push_back(Waiter { trail, ends: candidates.ends[part] })
}

// Offers each waiter that may stop at the reading `last`. It goes on waiting too.
fn Search.stop_waiters(edit self, step: Size, last: Size) {
  if @queued[step].is_empty() and @ready[step].is_empty() { return }

  part = @plan.steps[step].part
  (links, uses) = (@plan.shape.links, @uses[part])
  var ready = replace(edit @ready[step], [])
  while @queued[step].first() is some(next) and next.ends.low <= last {
    waiter = @queued[step].pop_front() else panic("there's a first")
    join(edit ready, waiter, links, uses)
  }

  ready.retain(waiter => last < waiter.ends.high)
  if @soles[part] is some(sole) {
    ready.sort_with((a, b) => a.trail.memory.sorts_before(b.trail.memory, uses))
    ready = unflanked(ready, (a, b, c) => {
      b.ends.high <= min(a.ends.high, c.ends.high)
        and b.trail.is_flanked(a.trail, c.trail, links, sole)
    })
  }

  if ready.size > @tolerated {
    @look_for_cut(part, ready.map(waiter => waiter.trail.memory))
  }

  for waiter in ready {
    trail = waiter.trail
    @offer(step, Piece { ..trail.piece, last }, trail.total, trail.memory, trail.previous)
  }

  @ready[step] = ready
}

// Sets the cut, if these memories have a crowd of steepnesses for a part that a band could narrow.
// They're all from just after a segment of `part`.
fn Search.look_for_cut(edit self, part: Size, memories: [Memory]) {
  @tolerated = 2 * memories.size
  for at, link in @plan.shape.links {
    block = @plan.shape.blocks[link.other]
    if @uses[part][at] == 0.0 or block.min_rounds != 1 or block.max_rounds != 1 { continue }

    var remembered = memories.filter_map(it => it.steepness_for(at)).sorted()
    remembered.dedup()
    if remembered.size > @crowd {
      @cut = Cut { part: link.other, steepness: remembered[remembered.size / 2] }
    }
  }
}

// Adds a waiter to those that can stop.
fn join(edit ready: List<Waiter>, take waiter: Waiter, links: [Link], uses: [F64]) {
  // No waiter is turned away or pushed out, except by one that's too far ahead and can wait as
  // long.
  claim if uses.size == links.size
      and (old waiter).trail.memory.is_for(links)
      and every rival in old ready { rival.trail.memory.is_for(links) } {
    is_stood_for(old waiter, ready, links, uses)
      and every rival in old ready { is_stood_for(rival, ready, links, uses) }
  }

  if ready.any(rival => rival.outlasts(waiter, links, uses)) { return }

  ready.retain(rival => not waiter.outlasts(rival, links, uses))
  ready.push(waiter)
}

// Whether this waiter outdoes the rival, and can wait as long.
fn Waiter.outlasts(self, rival: Waiter, links: [Link], uses: [F64]) -> Bool {
  @ends.high >= rival.ends.high and @trail.outdoes(rival.trail, links, uses)
}

spec fn is_stood_for(waiter: Waiter, ready: [Waiter], links: [Link], uses: [F64]) -> Bool {
  any leader in ready {
    identical(leader, waiter)
      or (leader.ends.high >= waiter.ends.high
        and leader.trail.total - leader.trail.memory.handicap(waiter.trail.memory, links, uses)
          >= waiter.trail.total)
  }
}

// Adds a piece to a partial division, and keeps the result unless it can't win.
fn Search.offer(
  edit self,
  step: Size,
  piece: Piece,
  so_far: F64,
  earlier: Memory,
  previous: Address?,
) {
  links = @plan.shape.links
  Piece { part, last, .. } = piece
  total = so_far + @outlook.gain(@plan, step, piece.score)
  if total + @outlook.after[step][last] <= @bar { return }
  if @plan.bands.any(band => band.rules_out(part, piece.steepness)) { return }

  @scratch.record(earlier, links, part, piece.steepness)
  if total > @bar and @plan.can_end(step, last) {
    (@bar, @winner) = (total, some(Trail { total, memory: @scratch, piece, previous }))
  }

  admit(edit @frontiers[step][last], total, @scratch, piece, previous, links, @uses[part])
  if @frontiers[step][last].size > @tolerated {
    @look_for_cut(part, @frontiers[step][last].map(trail => trail.memory))
  }
}

// Puts a trail on a frontier. It takes the trail's fields, so that the memory is only copied if the
// trail is kept.
inline fn admit(
  edit frontier: List<Trail>,
  total: F64,
  own: Memory,
  piece: Piece,
  previous: Address?,
  links: [Link],
  uses: [F64],
) {
  // No trail is turned away or pushed out unless one that stays is too far ahead of it.
  claim if uses.size == links.size
      and own.is_for(links)
      and every trail in old frontier { trail.memory.is_for(links) } {
    is_covered(total, own, frontier, links, uses)
      and are_covered(old frontier, frontier, links, uses)
  }

  // Only the trails with the most similar memories are looked at here. `thinned` does the rest.
  place = frontier.partition_point(rival => rival.memory.sorts_before(own, uses))
  for rival in frontier[max(place - 1, 0)..min(place + 1, frontier.size)] {
    if rival.total - rival.memory.handicap(own, links, uses) >= total { return }
  }

  trail = Trail { total, memory: own, piece, previous }
  var low = place, high = place
  while low > 0 and trail.outdoes(frontier[low - 1], links, uses) { low -= 1 }

  while high < frontier.size and trail.outdoes(frontier[high], links, uses) {
    invariant place <= high <= frontier.size and every at in low..high {
      total - own.handicap(frontier[at].memory, links, uses) >= frontier[at].total
    }

    high += 1
  }

  if low == high {
    frontier.insert(low, trail)
  } else {
    frontier[low] = trail
    frontier.remove_range(low + 1, high)

    // The new trail stands in for those that were removed, and the ones before it haven't moved.
    prove identical(frontier[low].total, total) and identical(frontier[low].memory, own)
    prove every at in 0..low { identical(frontier[at], (old frontier)[at]) }
  }
}

// Whether this trail does at least as well as the rival, however the two go on.
fn Trail.outdoes(self, rival: Trail, links: [Link], uses: [F64]) -> Bool {
  @total >= rival.total and @total - @memory.handicap(rival.memory, links, uses) >= rival.total
}

// Whether each of the trails is on the frontier, or else couldn't overtake one that is.
spec fn are_covered(trails: [Trail], frontier: [Trail], links: [Link], uses: [F64]) -> Bool {
  every trail in trails { is_covered(trail.total, trail.memory, frontier, links, uses) }
}

spec fn is_covered(total: F64, own: Memory, frontier: [Trail], links: [Link], uses: [F64]) -> Bool {
  any leader in frontier {
    (identical(leader.total, total) and identical(leader.memory, own))
      or leader.total - leader.memory.handicap(own, links, uses) >= total
  }
}

// The trails that no other outdoes, with the highest total first.
fn thinned(take trails: List<Trail>, links: [Link], uses: [F64]) -> List<Trail> {
  claim if uses.size == links.size and every trail in old trails { trail.memory.is_for(links) } {
    are_covered(old trails, result, links, uses)
  }

  trails.sort_by(trail => -trail.total)
  var kept = List<Trail>()
  for trail in take trails {
    if not kept.any(leader => leader.outdoes(trail, links, uses)) { kept.push(trail) }
  }

  kept
}

// Whether one of the other two does at least as well as this trail, however they go on.
fn Trail.is_flanked(self, gentler: Trail, steeper: Trail, links: [Link], sole: Size) -> Bool {
  @total <= min(gentler.total, steeper.total)
    and @memory.is_flanked(gentler.memory, steeper.memory, links, sole)
}

// Leaves out each item that's flanked by the ones beside it. `flanks` is given the three in order.
fn unflanked<T: Owned>(take items: List<T>, flanks: fn(T, T, T) -> Bool) -> List<T> {
  var kept = List<T>()
  for next in take items {
    while kept.size >= 2 and flanks(kept[kept.size - 2], kept[kept.size - 1], next) {
      _ = kept.pop()
    }

    kept.push(next)
  }

  kept
}

fn Search.pieces(self) -> List<Piece>? {
  winner = try @winner
  var pieces: List<Piece> = [winner.piece], previous = winner.previous
  while previous is some(address) {
    trail = @frontiers[address.step][address.at][address.index]
    pieces.push(trail.piece)
    previous = trail.previous
  }

  pieces.reversed()
}
