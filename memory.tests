import ./trends { fall, once, repeat, rise }

test "a link never reads a memory more often than `most_uses` says" {
  names = ["a", "b", "c", "d", "e"]
  (asker, asked) = (each(0..5), each(0..5))
  parts = List.filled_by(5, at => {
    if at == asker {
      rise().named(names[at]).steeper_than(names[asked])
    } else {
      fall().named(names[at])
    }
  })

  groups = [repeat(parts[..2], 1, 2), once(parts[2..3]), repeat(parts[3..], 1, 3)]
  shape = Shape.new(groups) catch :compares_with_later(_) { return }
  order: List<Size> = [0, 1, 0, 1, 2, 3, 4, 3, 4, 3, 4]
  for at, part in order {
    if not order[..at + 1].has(asked) { continue }  // There's nothing to read yet.

    later = order[at + 1..]
    replaced = later.find(asked) else (later.size - 1)
    uses = later[..replaced + 1].count(next => next == asker)
    expect uses <= most_uses(shape, shape.links[0], part)
  }
}
