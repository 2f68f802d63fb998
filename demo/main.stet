// Looks through some made-up daily sales for a slow rise, a plateau and then a sharp fall.

import random
import trends { Options, Series, Shape, fall, flat, rise }

const bars = ["▁", "▂", "▃", "▄", "▅", "▆", "▇", "█"]

// Sixty days of a curve, with a little noise. The days in `closed` have no reading.
fn sales(name: Str, curve: fn(F64) -> F64, closed: [Int] = []) -> Series {
  var rng = random.new(name.size)
  days = List.filled_by(60, day => day).filter(day => not closed.has(day))
  Series.new(name, days, days.map(day => 100.0 + curve(F64(day)) + 0.7 * rng.normal()))
}

fn sparkline(values: [F64]) -> Text {
  low = values.min() else return ""
  high = values.max() else return ""
  values.map(value => bars[(8.0 * (value - low) / (high - low)).to_int_clamped(0, 7)]).join("")
}

fn fad(day: F64) -> F64 { min(min(day, 30.0), 5.0 * (59.0 - day)) }

fn main() {
  products = [
    sales("kettles", day => day / 2.0),
    sales("umbrellas", day => 10.0 * (day / 5.0).sin()),
    sales("yo-yos", fad),
    sales("fans", day => fad(59.0 - day)),
    sales("kites", fad, closed: [40, 41, 42, 43, 44]),
  ]

  shape = Shape.of([
    rise(:slow).named("growth"),
    flat().at_least(10).named("plateau"),
    fall(:sharp).steeper_than("growth", 2.0).named("crash"),
  ])

  // Kites are left out, since nobody knows what they did for five days.
  for found in trends.search(shape, products, Options { max_gap: 3 }) {
    picture = sparkline(products[found.index].values)
    Console.print("{found.score.to_fixed(2)} {found.name.pad_end(9)} {picture}")
    for segment in found.segments {
      name = (segment.name else "").pad_end(7)
      Console.print("     {segment.score.to_fixed(2)} {name} days {segment.start} to {segment.end}")
    }
  }
}
