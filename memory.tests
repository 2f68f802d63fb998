import random
import ./shape { Relation }
import ./trends { Group, fall, once, repeat, rise }

test "a link never reads a memory more often than `most_uses` says" {
  names = ["a", "b", "c", "d", "e"]
  (asker, asked) = (each(0..5), each(0..5))
  parts = List.filled_by(5, at => {
    if at == asker {
      rise().named(names[at]).steeper_than(names[asked])
    } else {
      fall().named(names[at])
    }
  })

  groups = [repeat(parts[..2], 1, 2), once(parts[2..3]), repeat(parts[3..], 1, 3)]
  shape = Shape.new(groups) catch :compares_with_later(_) { return }
  order: List<Size> = [0, 1, 0, 1, 2, 3, 4, 3, 4, 3, 4]
  for at, part in order {
    if not order[..at + 1].has(asked) { continue }  // There's nothing to read yet.

    later = order[at + 1..]
    replaced = later.find(asked) else (later.size - 1)
    uses = later[..replaced + 1].count(next => next == asker)
    expect uses <= most_uses(shape, shape.links[0], part)
  }
}

test "a repeat reads an earlier part's memory once in every round" {
  rounds = each(2, 7, 1000)
  later = repeat([fall().steeper_than("up")], 1, rounds)
  shape = Shape.new([once([rise().named("up")]), later])
  expect most_uses(shape, shape.links[0], 0) >= rounds
  expect most_uses(shape, shape.links[0], 1) >= rounds - 1
}

// Parts 0 and 1 are remembered. Part 2 compares with both, and part 3 with the second.
test "the rest of a division can't lose more than a memory's handicap" (seed: Int) {
  var rng = random.new(seed)
  links = [(2, 0), (2, 1), (3, 1)].map(((part, other)) => {
    relation = Relation.all[rng.below(Relation.all.size)]
    least = if relation is :as_steep { 1.0 } else { 0.5 }
    Link { part, other, relation, times: least + 2.0 * rng.float() }
  })

  memories = List.filled_by(2, _ => {
    var memory = Memory.new(links)
    for part in 0..2 {
      if rng.chance(0.9) { memory.record(copy memory, links, part, 1.0 + rng.float()) }
    }

    memory
  })

  var lost = 0.0, uses = List.filled(links.size, 0.0)
  for _ in 0..1 + rng.below(6) {
    (part, own) = (2 + rng.below(2), 0.5 + 3.0 * rng.float())
    lost += memories[1].credit(links, part, own) - memories[0].credit(links, part, own)
    for at, link in links {
      if link.part == part { uses[at] += 1.0 }
    }

    expect lost <= memories[0].handicap(memories[1], links, uses) + 1e-12
  }
}

test "a memory that's flanked never gives more credit than both of its flanks" (seed: Int) {
  var rng = random.new(seed)
  links = [
    Link { part: 1, other: 0, relation: :as_steep, times: each(1.0, 1.25, 1.0 + rng.float()) },
  ]
  unit = each(0.004, 1.0)
  for _ in 0..50 {
    [gentler, middle, steeper] = List.filled_by(3, _ => {
      var memory = Memory.new(links)
      if rng.chance(0.9) {
        memory.record(copy memory, links, 0, unit * 4.0 * rng.float())
      }

      memory
    }) else panic("there are three")

    if not middle.is_flanked(gentler, steeper, links, 0) { continue }
    for step in 0..100 {
      own = unit * 0.05 * F64(step)
      expect middle.credit(links, 1, own)
        <= max(gentler.credit(links, 1, own), steeper.credit(links, 1, own)) + 1e-12
    }
  }
}

test "memories may be flanked by a link only if nothing else will read them" {
  (up, down) = (rise().named("up"), fall().as_steep_as("up"))
  (groups, expected) = each<(List<Group>, Size?)>(
    ([once([up, down])], 0),
    ([repeat([up, down], 1)], 0),
    ([once([up, fall().steeper_than("up")])], none),
    ([once([up, down, down])], none),
    ([once([up, down.gentler_than("up")])], none),
    ([once([up]), repeat([down], 1, 2)], none),
  )

  expect flanking_link(Shape.new(groups), 0) == expected
}
