// A group takes as many rounds as suits it, within its limits.

import trends { Series, Shape, best_match, fall, flat, once, repeat, rise }
import ./helpers { match_of }
import ./samples { through, with_noise }

// Peaks that each take 10, and then a level stretch of 20.
fn peaks(count: Size) -> Series {
  corners = List.filled_by(2 * count + 1, at => (5 * at, F64(at % 2)))
  through(corners + [(10 * count + 20, 0.0)])
}

fn peaks_then_flat(at_least: Int, at_most: Int = Int.max_value()) -> Shape {
  Shape.new([repeat([rise(), fall()], at_least, at_most), once([flat()])])
}

test "each round of a repeat has its own segments" {
  found = match_of(peaks_then_flat(2, 2), peaks(2))
  expect found.breakpoints() == [0, 5, 10, 15, 20, 40]
  expect found.segments.map(segment => (segment.part, segment.round))
    == [(0, 0), (1, 0), (0, 1), (1, 1), (2, 0)]
}

test "a repeat finds how many rounds there are" {
  count = each(1..6)
  found = match_of(peaks_then_flat(1, each(5, Int.max_value())), with_noise(peaks(count), 0.02, 1))
  expect found.segments.size == 2 * count + 1 and found.score > 0.9
}

test "the limits on rounds win over the series" {
  expect match_of(peaks_then_flat(1, 2), peaks(4)).segments.size <= 5
  expect match_of(peaks_then_flat(3), peaks(1)).segments.size >= 7
}

test "an optional group is used only where it helps" {
  expect match_of(peaks_then_flat(0, 1), peaks(0)).breakpoints() == [0, 20]
  expect match_of(peaks_then_flat(0, 1), peaks(1)).breakpoints() == [0, 5, 10, 30]
}

test "a series that's too short for the rounds can't fit" {
  expect best_match(peaks_then_flat(14), peaks(1)) is not none
  expect best_match(peaks_then_flat(each(15, Int.max_value())), peaks(1)) is none
}

test "a repeat with no maximum may have any number of rounds" {
  shape = Shape.new([repeat([rise().at_most(1), fall().at_most(1)], 1)])
  zigzag = Series.evenly_spaced("a", List.filled_by(4001, at => F64(at % 2)))
  expect match_of(shape, zigzag).segments.size == 4000
}

test "the limits on rounds are exact, however high they are" {
  (least, most) = each((1, 3), (4, 4), (25, 40), (300, 301), (70, Int.max_value()))
  shape = Shape.new([repeat([rise().at_most(1), fall().at_most(1)], least, most)])

  // Each part takes one step, so the series' length settles the number of rounds.
  top = min(most, 500)
  for rounds in [least - 1, least, top, top + 1] {
    zigzag = Series.evenly_spaced("a", List.filled_by(2 * rounds + 1, at => F64(at % 2)))
    expect (best_match(shape, zigzag) is not none) == (least <= rounds <= most)
  }
}
