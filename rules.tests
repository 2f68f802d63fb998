import ./trends { fall, flat, once, repeat, rise }

fn series() -> Series {
  Series.new("a", [0, 1, 2, 5, 6, 7, 8, 9], List.filled(8, 0.0))
}

fn segment(first: Size, last: Size, part: Size = 0, round: Size = 0) -> Segment {
  times = series().times
  Segment {
    part,
    name: none,
    round,
    first,
    last,
    start: times[first],
    end: times[last],
    slope: 0.0,
    start_value: 0.0,
    end_value: 0.0,
    score: 0.0,
  }
}

test "segments have to meet, move forward and cover the series" {
  whole = Options {}
  anywhere = Options { extent: :anywhere }
  expect are_consecutive([segment(0, 3), segment(3, 7)], series(), whole)
  expect are_consecutive([segment(1, 6)], series(), anywhere)
  expect not are_consecutive([each(segment(1, 7), segment(0, 6))], series(), whole)
  expect not are_consecutive([], series(), anywhere)
  expect not are_consecutive([segment(0, 3), segment(each(2, 4), 7)], series(), anywhere)
  expect not are_consecutive([segment(3, 3)], series(), anywhere)
  expect not are_consecutive([Segment { ..segment(0, 7), end: 8 }], series(), anywhere)
}

test "just the described orders are accepted" {
  shape = Shape.new([repeat([flat()], 0, 1), repeat([rise(), fall()], 2, 3), once([flat()])])
  allowed: List<List<Size>> = [
    [1, 2, 1, 2, 3],
    [0, 1, 2, 1, 2, 3],
    [1, 2, 1, 2, 1, 2, 3],
    [0, 1, 2, 1, 2, 1, 2, 3],
  ]

  // This tries each allowed order, and each that differs from one by a stretch left out or doubled.
  for order in allowed {
    for from in 0..=order.size {
      for to in 0..=order.size {
        parts = order[..from] + order[to..]
        segments = List.filled_by(parts.size, at => {
          segment(0, 1, parts[at], parts[..at].count(part => part == parts[at]))
        })

        expect follow_order(segments, shape) == allowed.has(parts)
      }
    }
  }
}

test "durations and gaps are measured in time, with inclusive limits" {
  expect obey_durations([segment(1, 3)], Shape.of([rise().lasting(4, 4)]))
  expect not obey_durations([segment(1, 3)], Shape.of([
    each(rise().at_most(3), rise().at_least(5)),
  ]))
  expect bridge_no_gap([segment(0, 7)], series(), 3)
  expect bridge_no_gap([segment(0, 2), segment(3, 7)], series(), 1)
  expect not bridge_no_gap([segment(0, 2), segment(2, 3)], series(), 2)
}

fn occurrence(core_start: Int, core_end: Int, segments: [Segment] = []) -> Occurrence {
  Occurrence { index: 0, name: "a", score: 0.0, segments, core_start, core_end }
}

test "an occurrence's core is just its segments that aren't context" {
  shape = Shape.of([flat().as_context(), rise(), fall()])
  segments = [segment(1, 2), segment(2, 3, 1), segment(3, 5, 2)]
  (start, end) = (each(0..10), each(0..10))
  expect is_occurrence(occurrence(start, end, segments), shape, series(), Options {})
    == (start == 2 and end == 7)
  expect not is_occurrence(occurrence(2, 7, segments), shape, series(), Options { max_gap: 2 })
}

test "cores may share an end, and nothing more" {
  expect are_apart([occurrence(0, 2), occurrence(2, 5), occurrence(6, 7)])
  expect not are_apart([
    occurrence(0, 5),
    each(occurrence(2, 6), occurrence(1, 2), occurrence(0, 5)),
  ])
}
