// Picks a shape's occurrences in one series, best first.
//
// A room is a stretch that's clear of the cores taken so far, and it offers the best division whose
// core lies in it. The best offer is taken, and what's left of its room is searched again.
//
// If the shape's length has a limit, the first rooms are short, so that each occurrence costs just
// a few short searches. They overlap, so that every core lies in one. An offer may then lose its
// place to another room's. Until that's noticed, it still scores at least as much as its room's
// best, so an offer that comes first and has a clear core is the best of all.

import ./candidates { Piece }
import ./chart { Chart, Room, Stretch }
import ./division { Division }
import ./plan { Plan }
import ./searching
import ./shape { Block, Shape }
import ./trimming

// Far more than rounding can move a score. A division that's just below the least score may tie
// with one that reaches it, and hide it, so the picking goes on for this much further.
const slack = 1e-6

data Offer { room: Room, best: Division }

type Picker {
  shape: read Shape,
  plan: read Plan,  // For the whole series.
  chart: read Chart,
  floor: F64,  // No offer scores less.
  offers: Heap<Offer> = Heap(),
  is_taken: List<Bool>,  // Whether a core covers the step from each reading to the next.
}

pub fn pick(shape: Shape, chart: Chart, least_score: F64, limit: Int) -> List<Division> {
  claim result.size <= max(limit, 0) and every picked in result { picked.score >= least_score }

  size = chart.times.size
  plan = Plan.new(shape, size, :anywhere) else return []
  var picker = Picker {
    shape,
    plan,
    chart,
    floor: least_score - slack,
    is_taken: List.filled(size - 1, false),
  }

  for room in first_rooms(shape, chart) { picker.search(room) }

  var picked = List<Division>()
  while picked.size < limit {
    next = picker.take_best() else break
    if next.score >= least_score { picked.push(next) }
  }

  picked
}

// Rooms that between them hold a best division, whichever cores are taken. Each starts just after
// the last start of the one before, so that they don't both search for the divisions that lie where
// they overlap.
fn first_rooms(shape: Shape, chart: Chart) -> List<Room> {
  (opens, closes) = shape.core_parts()
  longest_core = longest(shape, opens, closes + 1)

  // Rooms that were closer than this would mostly search the same context.
  spacing = longest(shape, 0, shape.parts.size)
  var rooms = List<Room>(), first: Size = 0
  while first < chart.times.size {
    last_start = chart.latest_within(first, spacing)
    last = chart.latest_within(last_start, longest_core)
    if first < last { rooms.push(Room { first, last, last_start }) }
    first = last_start + 1
  }

  rooms
}

fn Picker.take_best(edit self) -> Division? {
  loop {
    Offer { room, best } = try @offers.pop(comes_first)
    taken = if @is_clear(best.core(@shape)) { some(@take_core(best)) } else { none }
    for rest in @clear_stretches(room.first, room.last) {
      if rest.first <= room.last_start {
        @search(Room { ..room, first: rest.first, last: rest.last })
      }
    }

    if taken is not none { return taken }
  }
}

fn Picker.is_clear(self, core: Stretch) -> Bool { not @is_taken[core.first..core.last].has(true) }

fn Picker.take_core(edit self, found: Division) -> Division {
  taken = @trimmed(found)
  core = taken.core(@shape)
  for at in core.first..core.last { @is_taken[at] = true }
  taken
}

// The division with its end wildcards at their shortest. Its core has to be clear, and stays so.
fn Picker.trimmed(self, found: Division) -> Division {
  Division { pieces, score } = found
  core = found.core(@shape)
  stretches = @clear_stretches(pieces[0].first, pieces[pieces.size - 1].last)
  clear = stretches.first_where(it => it.last >= core.last) else panic("the core is clear")
  Division { pieces: trimming.trimmed(pieces, @plan, @chart.times, clear), score }
}

// Ties are settled by the rooms, so that the order doesn't depend on what else is on offer.
fn comes_first(a: Offer, b: Offer) -> Bool {
  (-a.best.score, a.room.first) < (-b.best.score, b.room.first)
}

// The stretches between two readings that no core covers.
fn Picker.clear_stretches(self, from: Size, to: Size) -> List<Stretch> {
  var clear = List<Stretch>(), first = from
  for last in from..=to {
    if last < to and not @is_taken[last] { continue }
    if first < last { clear.push(Stretch { first, last }) }
    first = last + 1
  }

  clear
}

// Adds a room's offer, if it has one.
fn Picker.search(edit self, room: Room) {
  view = with_context(room, @shape, @chart)
  plan = Plan.new(@shape, view.last + 1 - view.first, :anywhere) else return
  found = searching.best_division(plan, @chart.section(view, room), @floor) else return
  if found.score < @floor { return }

  pieces = found.pieces.map(piece => {
    Piece { ..piece, first: view.first + piece.first, last: view.first + piece.last }
  })

  @offers.push(Offer { room, best: Division { pieces, score: found.score } }, comes_first)
}

// A room, and as much on each side as the shape's context could cover.
fn with_context(room: Room, shape: Shape, chart: Chart) -> Stretch {
  (opens, closes) = shape.core_parts()
  Stretch {
    first: chart.earliest_within(room.first, longest(shape, 0, opens)),
    last: chart.latest_within(room.last, longest(shape, closes + 1, shape.parts.size)),
  }
}

// The longest that the parts from `from` up to `until` need to last, over all of their rounds. It
// stops at the greatest Int, since no series lasts longer.
fn longest(shape: Shape, from: Size, until: Size) -> Int {
  var total = 0
  for at in from..until {
    rounds = rounds_needed(shape.blocks[at], shape)
    total = total.saturating_add(shape.parts[at].max_duration.saturating_mul(rounds))
  }

  total
}

// If a shape is just one repeat, a division with twice the fewest rounds can be cut into two. No
// segment scores less for that, so one of them is as good as the whole.
fn rounds_needed(block: Block, shape: Shape) -> Int {
  is_alone = block.first == 0 and block.last == shape.parts.size - 1
  if is_alone { min(block.max_rounds, 2 * block.min_rounds - 1) } else { block.max_rounds }
}
