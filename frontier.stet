// The search for a shape with comparisons.
//
// A comparison makes a segment's score depend on an earlier segment, so it's no longer enough to
// know the best way to reach each step at each reading. This goes through the series and keeps a
// frontier of partial divisions there instead. It drops one only if it can't win:
// - Comparisons only lower scores, so the outlook, which assumes the best of them, is a limit on
//   what's to come.
// - Others on the same frontier may be sure to do as well (trails.stet).

import ./candidates { Candidates, Ends, Piece }
import ./chart { Chart }
import ./crowds { Lookout, Pivot }
import ./memory { Memory }
import ./outlook { Outlook }
import ./plan { Plan }
import ./stages { Effort }
import ./trails { Address, Contest, Trail }
import ./waitlist { Waitlist }

// The best division that beat the bar, if any did, and the total to beat now. If there's a `pivot`,
// the search stopped early, and there may be a better one.
pub data Outcome { pieces: List<Piece>?, bar: F64, pivot: Pivot? }

// One pass through the series.
type Sweep {
  plan: read Plan,
  outlook: read Outlook,
  contests: List<Contest>,             // For each part.
  frontiers: List<List<List<Trail>>>,  // Each is sorted by memory until it's extended.
  waitlists: List<Waitlist>,           // For each step, though only a wildcard's is used.
  lookout: Lookout,
  bar: F64,  // The total to beat.
  winner: Trail? = none,
  scratch: Memory,  // The memory of the trail that's being offered.
}

// Looks for the division with the best total above `bar`. It stops if it meets a crowd of more
// than `crowd` steepnesses (crowds.stet).
pub fn beat(
  bar: F64,
  outlook: Outlook,
  plan: Plan,
  chart: Chart,
  effort: Effort,
  crowd: Size,
) -> Outcome {
  shape = plan.shape
  var sweep = Sweep {
    plan,
    outlook,
    contests: List.filled_by(shape.parts.size, part => Contest.new(plan, part, effort)),
    frontiers: List.filled(plan.steps.size, List.filled(plan.size, List<Trail>())),
    waitlists: List.filled(plan.steps.size, Waitlist.new()),
    lookout: Lookout.new(crowd),
    bar,
    scratch: Memory.new(shape.links),
  }

  var candidates = Candidates.new(shape.parts)
  for first in 0..plan.size - 1 {
    can_open = outlook.opening[first] > sweep.bar
    if can_open or sweep.frontiers.any(row => not row[first].is_empty()) {
      candidates.load(chart, shape.parts, first)
      if can_open { sweep.open(first, candidates) }
      for step in 0..plan.steps.size { sweep.extend(step, first, candidates) }
    }

    for step in 0..plan.steps.size { sweep.stop_waiters(step, first + 1) }
    if sweep.lookout.pivot is not none { break }
  }

  Outcome { pieces: sweep.pieces(), bar: sweep.bar, pivot: sweep.lookout.pivot }
}

// Starts divisions with each of the candidates, which start at the reading `at`.
fn Sweep.open(edit self, at: Size, candidates: Candidates) {
  links = @plan.shape.links
  blank = Memory.new(links)
  for step in @plan.starts {
    part = @plan.steps[step].part
    if not @plan.shape.parts[part].is_scored() {
      @queue(step, at, candidates, 0.0, blank, none)
      continue
    }

    Ends { low, high } = candidates.ends[part]
    for last in low..high {
      @offer(step, candidates.piece(part, last, blank, links), 0.0, blank, none)
    }
  }
}

// Adds each of the candidates to each trail that has finished `step` at the reading `at`.
fn Sweep.extend(edit self, step: Size, at: Size, candidates: Candidates) {
  if @frontiers[step][at].is_empty() { return }

  links = @plan.shape.links
  contest = @contests[@plan.steps[step].part]
  var rivals = replace(edit @frontiers[step][at], [])
  contest.drop_flanked(edit rivals)
  rivals = contest.thinned(rivals)
  for next in @plan.steps[step].next {
    part = @plan.steps[next].part
    if not @plan.shape.parts[part].is_scored() {
      for index, trail in rivals {
        @queue(next, at, candidates, trail.total, trail.memory, Address { step, at, index })
      }

      continue
    }

    Ends { low, high } = candidates.ends[part]
    for last in low..high {
      hope = @outlook.gain(@plan, next, candidates.score(part, last)) + @outlook.after[next][last]
      for index, trail in rivals {
        if trail.total + hope <= @bar { break }
        piece = candidates.piece(part, last, trail.memory, links)
        @offer(next, piece, trail.total, trail.memory, Address { step, at, index })
      }
    }
  }

  @frontiers[step][at] = rivals
}

// Starts a wildcard after a partial division, unless that can't win wherever the wildcard stops.
fn Sweep.queue(
  edit self,
  step: Size,
  at: Size,
  candidates: Candidates,
  total: F64,
  earlier: Memory,
  previous: Address?,
) {
  last = @outlook.best_ends[step][at] else return
  if total + @outlook.after[step][last] <= @bar { return }

  part = @plan.steps[step].part
  Ends { low, high } = candidates.ends[part]
  piece = candidates.piece(part, high - 1, earlier, @plan.shape.links)
  @waitlists[step].add(Trail { total, memory: earlier, piece, previous }, low)
}

// Offers each waiter that may stop at the reading `last`. It goes on waiting too.
fn Sweep.stop_waiters(edit self, step: Size, last: Size) {
  if @waitlists[step].is_empty() { return }

  contest = @contests[@plan.steps[step].part]
  var waiting = replace(edit @waitlists[step], Waitlist.new())
  waiting.advance_to(last, contest)
  @lookout.watch(waiting.ready, contest, @plan.shape)
  for trail in waiting.ready {
    @offer(step, Piece { ..trail.piece, last }, trail.total, trail.memory, trail.previous)
  }

  @waitlists[step] = waiting
}

// Adds a piece to a partial division, and keeps the result unless it can't win.
fn Sweep.offer(
  edit self,
  step: Size,
  piece: Piece,
  so_far: F64,
  earlier: Memory,
  previous: Address?,
) {
  links = @plan.shape.links
  Piece { part, last, .. } = piece
  total = so_far + @outlook.gain(@plan, step, piece.score)
  if total + @outlook.after[step][last] <= @bar { return }
  if @plan.bands.any(band => band.rules_out(part, piece.steepness)) { return }

  @scratch.record(earlier, links, part, piece.steepness)
  if total > @bar and @plan.can_end(step, last) {
    (@bar, @winner) = (total, some(Trail { total, memory: @scratch, piece, previous }))
  }

  @contests[part].admit(edit @frontiers[step][last], total, @scratch, piece, previous)
  @lookout.watch(@frontiers[step][last], @contests[part], @plan.shape)
}

fn Sweep.pieces(self) -> List<Piece>? {
  winner = try @winner
  var pieces: List<Piece> = [winner.piece], previous = winner.previous
  while previous is some(address) {
    trail = @frontiers[address.step][address.at][address.index]
    pieces.push(trail.piece)
    previous = trail.previous
  }

  pieces.reversed()
}
