// The trails that are partway through one wildcard. They compete once here, which is far quicker
// than on the frontier at each reading where they may stop.

import ./shape { Link }
import ./trails { Contest, Trail }

// A trail whose last piece is a wildcard, which may stop anywhere from the reading `earliest` to
// that piece's last.
data Waiter { trail: Trail, earliest: Size }

pub type Waitlist {
  queued: Deque<Waiter> = Deque(),       // Those that can't stop yet, in order.
  pub readonly ready: List<Trail> = [],  // Those that can.
}

pub fn Waitlist.new() -> Waitlist { Waitlist {} }

pub fn Waitlist.is_empty(self) -> Bool { @queued.is_empty() and @ready.is_empty() }

// `earliest` can't be before that of a trail that was added sooner.
pub fn Waitlist.add(edit self, take trail: Trail, earliest: Size) {
  @queued.push_back(Waiter { trail, earliest })
}

// Leaves in `ready` the trails that may stop at the reading `at`, and could still win.
pub fn Waitlist.advance_to(edit self, at: Size, contest: Contest) {
  while @queued.first() is some(next) and next.earliest <= at {
    waiter = @queued.pop_front() else panic("there's a first")
    join(edit @ready, take waiter.trail, contest)
  }

  @ready.retain(trail => at <= trail.piece.last)
  if contest.flanking_link is not none {
    @ready.sort_with((a, b) => a.memory.sorts_before(b.memory, contest.uses))
    contest.drop_flanked(edit @ready)
  }
}

// Adds a waiter to those that can stop.
fn join(edit ready: List<Trail>, take waiter: Trail, contest: Contest) {
  spec links = contest.links
  spec uses = contest.uses

  // No waiter is turned away or pushed out, except by one that's too far ahead and can wait as
  // long.
  claim if uses.size == links.size
      and (old waiter).memory.is_for(links)
      and every rival in old ready { rival.memory.is_for(links) } {
    is_stood_for(old waiter, ready, links, uses)
      and every rival in old ready { is_stood_for(rival, ready, links, uses) }
  }

  if ready.any(rival => outlasts(rival, waiter, contest)) { return }

  ready.retain(rival => not outlasts(waiter, rival, contest))
  ready.push(waiter)
}

// Whether the waiter outdoes the rival, and can wait as long.
fn outlasts(waiter: Trail, rival: Trail, contest: Contest) -> Bool {
  waiter.piece.last >= rival.piece.last and contest.outdoes(waiter, rival)
}

spec fn is_stood_for(waiter: Trail, ready: [Trail], links: [Link], uses: [F64]) -> Bool {
  any leader in ready {
    identical(leader, waiter)
      or (leader.piece.last >= waiter.piece.last
        and leader.total - leader.memory.handicap(waiter.memory, links, uses) >= waiter.total)
  }
}
