// Makes the wildcards at a division's ends as short as they can be. They have no score, so a search
// may leave them any length, but an occurrence mustn't use up more of a series than it needs.
//
// It isn't enough to shorten each in turn. Some may be optional, and with uneven times, one may
// have to be longer so that the next can keep its limits. So this goes outward a reading at a time,
// along every path through the plan's wildcards, until one of them is complete.

import ./candidates { Piece }
import ./chart { Stretch }
import ./plan { Plan }

table Side | direction: Int {
  before   | -1
  after    | 1
}

// A path has got through `step` at the reading `at`. `previous` is the position of its stop before
// that, and the first stop is the outermost scored piece.
data Stop { step: Size, at: Size, previous: Size? }

// Wildcards that aren't context stay in the stretch `clear`, as they have to be already. The result
// lies within the original, so it bridges no gap that that didn't.
pub fn trimmed(pieces: [Piece], plan: Plan, times: [Int], clear: Stretch) -> List<Piece> {
  parts = plan.shape.parts
  opens = pieces.find_where(it => parts[it.part].is_scored()) else panic("one is scored")
  closes = pieces.find_last_where(it => parts[it.part].is_scored()) else panic("one is scored")
  Side.before.shortest(pieces[opens], plan, times, clear)
    + pieces[opens..closes + 1]
    + Side.after.shortest(pieces[closes], plan, times, clear).reversed()
}

// The shortest run of wildcards that can stand on this side of a piece, outermost first.
fn Side.shortest(self, piece: Piece, plan: Plan, times: [Int], clear: Stretch) -> List<Piece> {
  outward = @outward_wildcards(plan)
  var stops: List<Stop> = [@stop_at(piece, plan)]
  var at = stops[0].at, queued: Size = 0

  // For each step, the positions of the stops that it may start from, innermost first.
  var queues = List.filled(plan.steps.size, Deque<Size>())
  loop {
    for index in queued..stops.size {
      if @may_end(stops[index].step, plan) { return path_to(stops[index], stops, plan) }
      for step in outward[stops[index].step] { queues[step].push_back(index) }
    }

    queued = stops.size
    at += @direction
    for step in 0..queues.size {
      part = plan.shape.parts[plan.steps[step].part]
      while queues[step].first() is some(previous) {
        duration = (times[at] - times[stops[previous].at]).abs()
        if duration <= part.max_duration {
          may_stop = part.is_context or clear.first <= at <= clear.last
          if may_stop and duration >= part.min_duration { stops.push(Stop { step, at, previous }) }
          break
        }

        queues[step].pop_front()
      }
    }
  }
}

// A division's first scored piece is in its group's first round. Its last has had enough rounds, so
// what may follow it is what may follow the group's last round.
fn Side.stop_at(self, piece: Piece, plan: Plan) -> Stop {
  (step, at) = match self {
    :before => (plan.steps.find_where(it => it.part == piece.part), piece.first)
    :after => (plan.steps.find_last_where(it => it.part == piece.part), piece.last)
  }

  Stop { step: step else panic("every part has a step"), at, previous: none }
}

fn Side.may_end(self, step: Size, plan: Plan) -> Bool {
  match self {
    :before => plan.starts.has(step)
    :after => plan.steps[step].is_final
  }
}

// For each step, the wildcards' steps that may stand next to it on this side.
fn Side.outward_wildcards(self, plan: Plan) -> List<List<Size>> {
  var outward = List.filled(plan.steps.size, List<Size>())
  for earlier, step in plan.steps {
    for later in step.next {
      (inner, outer) = if self is :after { (earlier, later) } else { (later, earlier) }
      if not plan.shape.parts[plan.steps[outer].part].is_scored() { outward[inner].push(outer) }
    }
  }

  outward
}

fn path_to(end: Stop, stops: [Stop], plan: Plan) -> List<Piece> {
  var pieces = List<Piece>(), stop = end
  while stop.previous is some(previous) {
    (first, last) = (min(stop.at, stops[previous].at), max(stop.at, stops[previous].at))
    pieces.push(Piece { part: plan.steps[stop.step].part, first, last, score: 1.0, steepness: 0.0 })
    stop = stops[previous]
  }

  pieces
}
