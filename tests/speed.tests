// Once its rises, falls and flats have limits, a search takes time in proportion to the number of
// readings. These series are long enough that one which took quadratic time would run out of steps.

import trends { Series, Shape, flat, once, repeat, rise, wildcard }
import ./helpers { match_of }

fn sawtooth(size: Size) -> Series {
  Series.evenly_spaced("a", List.filled_by(size, at => F64(at % 4)))
}

test "a long series can be divided into many rises with wildcards between them" {
  shape = Shape.new([repeat([rise().at_most(3), wildcard()], 1), once([flat().at_most(3)])])
  expect match_of(shape, sawtooth(100_000)).segments.size > 50_000
}
