// Once its rises, falls and flats have limits, a search takes time in proportion to the number of
// readings. These series are long enough that one which took quadratic time would run out of steps.

import trends {
  Group, Options, Part, Series, Shape, fall, flat, occurrences_in, once, repeat, rise, wildcard,
}
import ./helpers { match_of, summaries }
import ./samples { tall_and_short_tank, with_noise }

fn sawtooth(size: Size, start: Int = 0) -> Series {
  Series.evenly_spaced("a", List.filled_by(size, at => F64((start + at) % 4)))
}

test "a long series can be divided into many rises with wildcards between them" {
  shape = Shape.new([repeat([rise().at_most(3), wildcard()], 1), once([flat().at_most(3)])])

  // Any number of rounds is as good here, and nothing is flat.
  expect match_of(shape, sawtooth(100_000)).score.to_fixed(2) == "0.50"

  // This one starts with a drop, so the first rise is poor, and every further round helps.
  expect match_of(shape, sawtooth(100_000, start: 3)).segments.size > 50_000
}

test "a wildcard is quick wherever it stands, and whatever its limits" {
  size = 200_000
  rest = each(wildcard(), wildcard().at_most(size / 2), wildcard().lasting(size / 8, size / 2))
  (up, down, level) = (rise().at_most(3), fall().at_most(3), flat().at_most(3))
  (groups, expected) = each<(List<Group>, Str)>(
    ([once([up, rest, down])], "1.00"),
    ([repeat([up, rest], 1), once([level])], "0.50"),
    ([once([level]), repeat([up, down], 1), once([rest])], "0.67"),
  )

  found = match_of(Shape.new(groups), sawtooth(size), Options { extent: :anywhere })
  expect found.score.to_fixed(2) == expected
}

test "numbers of rounds that tie aren't tried one by one" {
  (up, down) = (rise().at_most(3), fall().at_most(3))
  (groups, expected) = each<(List<Group>, Str)>(
    ([repeat([up, down], 1), repeat([up, down], 1)], "1.00"),
    ([repeat([up.named("up"), down.gentler_than("up", 99.0)], 1), once([up])], "0.67"),
  )

  found = match_of(Shape.new(groups), sawtooth(20_000), Options { extent: :anywhere })
  expect found.score.to_fixed(2) == expected
}

// No fall here is much steeper than a rise, so a great many divisions come close to the best.
fn even_peaks(size: Size) -> Series {
  clean = Series.evenly_spaced("a", List.filled_by(size, at => F64(min(at % 8, 8 - at % 8))))
  with_noise(clean, 0.05, 1)
}

test "a comparison can reach across a wildcard in a long series" {
  up = rise().named("up").at_most(6)
  shape = Shape.of([up, wildcard(), fall().steeper_than("up", 3.0).at_most(6)])
  expect match_of(shape, even_peaks(30_000), Options { extent: :anywhere }).score > 0.5
}

test "a wildcard is quick in a shape with a comparison" {
  size = 30_000
  rest = each(wildcard(), wildcard().at_most(size / 2), wildcard().lasting(size / 8, size / 2))
  up = rise().named("up").at_most(6)
  down = fall().gentler_than("up", 3.0).at_most(6)
  parts: List<Part> =
    each([rest, up, down], [up, rest, down], [up, down, rest], [up, rest, rest, down])
  expect match_of(Shape.of(parts), even_peaks(size), Options { extent: :anywhere }).score > 0.5
}

test "each occurrence costs just a few short searches, in whichever order they're taken" {
  count = 5000
  growth = each(0.0, 1e-4, -1e-4)
  values = List.filled_by(8 * count + 1, at => {
    F64(min(at % 8, 8 - at % 8)) * (1.0 + growth * F64(at / 8))
  })

  (up, down) = (rise().at_most(4), fall().at_most(4))
  shape = Shape.of([each(up, up.as_context()), down])
  found = occurrences_in(shape, Series.evenly_spaced("a", values), 0.85)
  expect found.map(it => it.core_end).sorted() == List.filled_by(count, at => 8 * at + 8)
}

test "a repeat by itself needs no limit on its rounds for its occurrences to be quick" {
  shape = Shape.new([repeat([rise().at_most(3), fall().at_most(1)], 2)])
  found = occurrences_in(shape, sawtooth(40_001), 0.85)
  expect 10_000 / 3 <= found.size <= 10_000 / 2
}

test "an amount keeps small events out quickly, in a shape with a comparison" {
  up = rise().named("up").at_most(100).by_at_least(0.8)
  down = fall().at_most(100)
  compared = each(
    down.as_steep_as("up"),
    down.as_steep_as("up", 1.0),
    down.steeper_than("up", 0.8).gentler_than("up", 0.8),
  )

  shape = Shape.of([up, flat().at_most(100), compared])
  found = occurrences_in(shape, tall_and_short_tank(500), 0.85, Options { time_scale: 200 })
  expect summaries(found)
    == List.filled_by(250, at => "1.00 at {[20, 70, 130, 180].map(time => 400 * at + time)}")
}

test "an amount keeps small events out quickly in a repeat, by itself or beside another part" {
  (up, level) = (rise().named("up").at_most(100).by_at_least(0.8), flat().at_most(100))
  events = repeat([up, level, fall().at_most(100).as_steep_as("up")], 1, 2)
  shape = Shape.new(each<List<Group>>([events], [events, once([level.as_context()])]))
  found = occurrences_in(shape, tall_and_short_tank(100), 0.85, Options { time_scale: 200 })
  expect found.map(it => (it.core_start, it.core_end)).sorted()
    == List.filled_by(50, at => (400 * at + 20, 400 * at + 180))
}
