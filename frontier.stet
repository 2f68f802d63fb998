// The search for a shape with comparisons.
//
// A comparison makes a segment's score depend on an earlier segment, so it's no longer enough to
// know the best way to reach each step at each reading. This goes through the series and keeps a
// frontier of partial divisions there instead. It drops one only if it can't win:
// - Comparisons only lower scores, so the outlook, which assumes the best of them, is a limit on
//   what's to come.
// - Others on the same frontier may be sure to do as well (trails.stet).

import ./candidates { Candidates, Ends, Piece }
import ./chart { Chart }
import ./memory { Memory }
import ./outlook { Outlook }
import ./plan { Plan }
import ./shape { Link }
import ./stages { Effort }
import ./trails { Address, Contest, Trail }

// A trail whose last piece is a wildcard, which may stop anywhere from the reading `earliest` to
// that piece's last.
data Waiter { trail: Trail, earliest: Size }

// A steepness that about half of a part's competing segments are below.
pub data Cut { part: Size, steepness: F64 }

// The best division that beat the bar, if any did, and the total to beat now. If there's a `cut`,
// the search stopped early, and there may be a better one.
pub data Outcome { pieces: List<Piece>?, bar: F64, cut: Cut? }

type Search {
  plan: read Plan,
  outlook: read Outlook,
  contests: List<Contest>,             // For each part.
  frontiers: List<List<List<Trail>>>,  // Each is sorted by memory until it's extended.
  // For each wildcard's step, the waiters that can't stop yet, in order, and those that can. They
  // compete once here, which is far quicker than on the frontier at each of their ends.
  queued: List<Deque<Waiter>>,
  ready: List<List<Trail>>,
  bar: F64,  // The total to beat.
  winner: Trail? = none,
  crowd: Size,
  tolerated: Int,  // How many may compete in one place before the next look for a cut.
  cut: Cut? = none,
  scratch: Memory,
}

// Looks for the division with the best total above `bar`. It stops if more than `crowd` segments
// of a part that comes just once compete in one place.
pub fn beat(
  bar: F64,
  outlook: Outlook,
  plan: Plan,
  chart: Chart,
  effort: Effort,
  crowd: Size,
) -> Outcome {
  shape = plan.shape
  var search = Search {
    plan,
    outlook,
    contests: List.filled_by(shape.parts.size, part => Contest.new(plan, part, effort)),
    frontiers: List.filled(plan.steps.size, List.filled(plan.size, List<Trail>())),
    queued: List.filled(plan.steps.size, Deque<Waiter>()),
    ready: List.filled(plan.steps.size, List<Trail>()),
    bar,
    crowd,
    tolerated: crowd,
    scratch: Memory.new(shape.links),
  }

  var candidates = Candidates.new(shape.parts)
  for first in 0..plan.size - 1 {
    can_open = outlook.opening[first] > search.bar
    if can_open or search.frontiers.any(row => not row[first].is_empty()) {
      candidates.load(chart, shape.parts, first)
      if can_open { search.open(first, candidates) }
      for step in 0..plan.steps.size { search.extend(step, first, candidates) }
    }

    for step in 0..plan.steps.size { search.stop_waiters(step, first + 1) }
    if search.cut is not none { break }
  }

  Outcome { pieces: search.pieces(), bar: search.bar, cut: search.cut }
}

// Starts divisions with each of the candidates, which start at the reading `at`.
fn Search.open(edit self, at: Size, candidates: Candidates) {
  links = @plan.shape.links
  blank = Memory.new(links)
  for step in @plan.starts {
    part = @plan.steps[step].part
    if not @plan.shape.parts[part].is_scored() {
      @queue(step, at, candidates, 0.0, blank, none)
      continue
    }

    Ends { low, high } = candidates.ends[part]
    for last in low..high {
      @offer(step, candidates.piece(part, last, blank, links), 0.0, blank, none)
    }
  }
}

// Adds each of the candidates to each trail that has finished `step` at the reading `at`.
fn Search.extend(edit self, step: Size, at: Size, candidates: Candidates) {
  if @frontiers[step][at].is_empty() { return }

  links = @plan.shape.links
  contest = @contests[@plan.steps[step].part]
  var rivals = replace(edit @frontiers[step][at], [])
  contest.drop_flanked(edit rivals)
  rivals = contest.thinned(rivals)
  for next in @plan.steps[step].next {
    part = @plan.steps[next].part
    if not @plan.shape.parts[part].is_scored() {
      for index, trail in rivals {
        @queue(next, at, candidates, trail.total, trail.memory, Address { step, at, index })
      }

      continue
    }

    Ends { low, high } = candidates.ends[part]
    for last in low..high {
      hope = @outlook.gain(@plan, next, candidates.score(part, last)) + @outlook.after[next][last]
      for index, trail in rivals {
        if trail.total + hope <= @bar { break }
        piece = candidates.piece(part, last, trail.memory, links)
        @offer(next, piece, trail.total, trail.memory, Address { step, at, index })
      }
    }
  }

  @frontiers[step][at] = rivals
}

// Starts a wildcard after a partial division, unless that can't win wherever the wildcard stops.
fn Search.queue(
  edit self,
  step: Size,
  at: Size,
  candidates: Candidates,
  total: F64,
  earlier: Memory,
  previous: Address?,
) {
  last = @outlook.best_ends[step][at] else return
  if total + @outlook.after[step][last] <= @bar { return }

  part = @plan.steps[step].part
  Ends { low, high } = candidates.ends[part]
  piece = candidates.piece(part, high - 1, earlier, @plan.shape.links)
  trail = Trail { total, memory: earlier, piece, previous }
  @queued[step].push_back(Waiter { trail, earliest: low })
}

// Offers each waiter that may stop at the reading `last`. It goes on waiting too.
fn Search.stop_waiters(edit self, step: Size, last: Size) {
  if @queued[step].is_empty() and @ready[step].is_empty() { return }

  part = @plan.steps[step].part
  contest = @contests[part]
  var ready = replace(edit @ready[step], [])
  while @queued[step].first() is some(next) and next.earliest <= last {
    waiter = @queued[step].pop_front() else panic("there's a first")
    join(edit ready, take waiter.trail, contest)
  }

  ready.retain(trail => last <= trail.piece.last)
  contest.drop_flanked(edit ready)
  if ready.size > @tolerated { @look_for_cut(part, ready.map(trail => trail.memory)) }

  for trail in ready {
    @offer(step, Piece { ..trail.piece, last }, trail.total, trail.memory, trail.previous)
  }

  @ready[step] = ready
}

// Sets the cut, if these memories have a crowd of steepnesses for a part that a band could narrow.
// They're all from just after a segment of `part`.
fn Search.look_for_cut(edit self, part: Size, memories: [Memory]) {
  @tolerated = 2 * memories.size
  for at, link in @plan.shape.links {
    block = @plan.shape.blocks[link.other]
    if @contests[part].uses[at] == 0.0 or block.min_rounds != 1 or block.max_rounds != 1 {
      continue
    }

    var remembered = memories.filter_map(it => it.steepness_for(at)).sorted()
    remembered.dedup()
    if remembered.size > @crowd {
      @cut = Cut { part: link.other, steepness: remembered[remembered.size / 2] }
    }
  }
}

// Adds a waiter to those that can stop.
fn join(edit ready: List<Trail>, take waiter: Trail, contest: Contest) {
  spec links = contest.links
  spec uses = contest.uses

  // No waiter is turned away or pushed out, except by one that's too far ahead and can wait as
  // long.
  claim if uses.size == links.size
      and (old waiter).memory.is_for(links)
      and every rival in old ready { rival.memory.is_for(links) } {
    is_stood_for(old waiter, ready, links, uses)
      and every rival in old ready { is_stood_for(rival, ready, links, uses) }
  }

  if ready.any(rival => outlasts(rival, waiter, contest)) { return }

  ready.retain(rival => not outlasts(waiter, rival, contest))
  ready.push(waiter)
}

// Whether the waiter outdoes the rival, and can wait as long.
fn outlasts(waiter: Trail, rival: Trail, contest: Contest) -> Bool {
  waiter.piece.last >= rival.piece.last and contest.outdoes(waiter, rival)
}

spec fn is_stood_for(waiter: Trail, ready: [Trail], links: [Link], uses: [F64]) -> Bool {
  any leader in ready {
    identical(leader, waiter)
      or (leader.piece.last >= waiter.piece.last
        and leader.total - leader.memory.handicap(waiter.memory, links, uses) >= waiter.total)
  }
}

// Adds a piece to a partial division, and keeps the result unless it can't win.
fn Search.offer(
  edit self,
  step: Size,
  piece: Piece,
  so_far: F64,
  earlier: Memory,
  previous: Address?,
) {
  links = @plan.shape.links
  Piece { part, last, .. } = piece
  total = so_far + @outlook.gain(@plan, step, piece.score)
  if total + @outlook.after[step][last] <= @bar { return }
  if @plan.bands.any(band => band.rules_out(part, piece.steepness)) { return }

  @scratch.record(earlier, links, part, piece.steepness)
  if total > @bar and @plan.can_end(step, last) {
    (@bar, @winner) = (total, some(Trail { total, memory: @scratch, piece, previous }))
  }

  @contests[part].admit(edit @frontiers[step][last], total, @scratch, piece, previous)
  if @frontiers[step][last].size > @tolerated {
    @look_for_cut(part, @frontiers[step][last].map(trail => trail.memory))
  }
}

fn Search.pieces(self) -> List<Piece>? {
  winner = try @winner
  var pieces: List<Piece> = [winner.piece], previous = winner.previous
  while previous is some(address) {
    trail = @frontiers[address.step][address.at][address.index]
    pieces.push(trail.piece)
    previous = trail.previous
  }

  pieces.reversed()
}
