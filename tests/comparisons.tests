import trends { Series, Shape, fall, flat, once, repeat, rise, search }
import ./helpers { match_of, through }

// A peak that takes `up` to rise and `down` to fall.
fn peak(up: Int, down: Int) -> Series {
  through([(0, 0.0), (up, 1.0), (up + down, 0.0)], "{up}/{down}")
}

// Steps of the same height with flats between, whose rises take these times.
fn stairs(name: Str, durations: [Int]) -> Series {
  var corners: List<(Int, F64)> = [(0, 0.0)], time = 0
  for at, duration in durations {
    time += duration + 10
    corners.extend([(time - 10, F64(at + 1)), (time, F64(at + 1))])
  }

  through(corners, name)
}

test "a comparison decides among series of the same outline" {
  all_series = [peak(30, 10), peak(20, 20), peak(10, 30)]
  (second, expected) = each(
    (fall().steeper_than("up"), 0),
    (fall().as_steep_as("up"), 1),
    (fall().gentler_than("up"), 2),
  )

  found = search(Shape.of([rise().named("up"), second]), all_series)
  expect found.size == 3 and found[0].index == expected
  expect found[0].score > 0.999 and found[1].score < 0.99
}

test "a comparison that's missed lowers the score of the part that asks for it" {
  up = rise().named("up").lasting(20, 20)
  expect match_of(Shape.of([up, fall().steeper_than("up", 2.0)]), peak(20, 10)).score > 0.999

  found = match_of(Shape.of([up, fall().steeper_than("up", 4.0)]), peak(20, 10))
  expect found.segments.map(segment => segment.score.round_to(2)) == [1.0, 0.06]
}

test "each round can be compared with the one before" {
  shape = Shape.new([repeat([rise().named("step").steeper_than("step"), flat()], 3, 3)])
  found = search(shape, [stairs("slowing", [4, 8, 16]), stairs("quickening", [16, 8, 4])])
  expect found[0].name == "quickening" and found[0].score > 0.999
  expect found[0].breakpoints() == [0, 16, 26, 34, 44, 48, 58]
  expect found[1].score < 0.95
}

test "a comparison with an optional part that's absent is skipped" {
  shape = Shape.new([repeat([fall().named("dip")], 0, 1), once([rise().gentler_than("dip", 9.0)])])
  expect match_of(shape, through([(0, 0.0), (9, 1.0)])).score > 0.999
}
