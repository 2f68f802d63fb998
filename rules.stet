// The rules that every match has to obey. They're stated from the shape and the series alone, and
// share nothing with the search, which checks each of its answers against them.

import ./matches { Segment }
import ./options { Options }
import ./series { Series }
import ./shape { Shape }

pub fn are_obeyed(segments: [Segment], shape: Shape, series: Series, options: Options) -> Bool {
  are_consecutive(segments, series, options)
    and follow_order(segments, shape)
    and obey_durations(segments, shape)
    and bridge_no_gap(segments, series, options.max_gap)
}

// Each segment runs from a reading to a later one, where the next segment starts. Unless the match
// may be anywhere, they cover the series.
pub fn are_consecutive(segments: [Segment], series: Series, options: Options) -> Bool {
  if segments.is_empty() { return false }

  is_whole = segments[0].first == 0 and segments[segments.size - 1].last == series.size() - 1
  (is_whole or options.extent is :anywhere)
    and segments.all(segment => lies_in(segment, series))
    and every at in 1..segments.size { segments[at].first == segments[at - 1].last }
}

fn lies_in(segment: Segment, series: Series) -> Bool {
  segment.first < segment.last < series.size()
    and segment.start == series.times[segment.first]
    and segment.end == series.times[segment.last]
}

pub fn follow_order(segments: [Segment], shape: Shape) -> Bool {
  not segments.is_empty()
    and segments.all(segment => segment.part < shape.blocks.size)
    and opens_group(segments[0], shape, 0)
    and closes_group(segments[segments.size - 1], shape, shape.blocks.size)
    and every at in 1..segments.size { may_follow(segments[at - 1], segments[at], shape) }
}

fn may_follow(earlier: Segment, later: Segment, shape: Shape) -> Bool {
  block = shape.blocks[earlier.part]
  if earlier.part < block.last {
    later.part == earlier.part + 1 and later.round == earlier.round
  } else if later.part == block.first {
    later.round == earlier.round + 1 and later.round < block.max_rounds
  } else {
    closes_group(earlier, shape, later.part) and opens_group(later, shape, earlier.part + 1)
  }
}

// Whether a segment begins its group's first round, and the parts from `since` up to it are
// optional.
fn opens_group(segment: Segment, shape: Shape, since: Int) -> Bool {
  segment.part == shape.blocks[segment.part].first
    and segment.round == 0
    and are_optional(shape, since, segment.part)
}

// Whether a segment completes enough rounds, and the parts after it and before `until` are
// optional.
fn closes_group(segment: Segment, shape: Shape, until: Int) -> Bool {
  block = shape.blocks[segment.part]
  segment.part == block.last
    and segment.round + 1 >= block.min_rounds
    and are_optional(shape, segment.part + 1, until)
}

fn are_optional(shape: Shape, from: Int, until: Int) -> Bool {
  from <= until and shape.blocks[from..until].all(block => block.min_rounds == 0)
}

pub fn obey_durations(segments: [Segment], shape: Shape) -> Bool {
  segments.all(segment => {
    shape.parts.get(segment.part) is some(part)
      and part.min_duration <= segment.end - segment.start <= part.max_duration
  })
}

pub fn bridge_no_gap(segments: [Segment], series: Series, max_gap: Int) -> Bool {
  segments.all(segment => {
    every at in segment.first..segment.last { series.times[at + 1] - series.times[at] <= max_gap }
  })
}
