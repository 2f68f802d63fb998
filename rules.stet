// The rules that every match has to obey. They're stated from the shape and the series alone, and
// share nothing with the search, which checks each of its answers against them.

import ./matches { Occurrence, Segment }
import ./options { Options }
import ./series { Series }
import ./shape { Block, Shape }

pub fn are_obeyed(segments: [Segment], shape: Shape, series: Series, options: Options) -> Bool {
  // These say again what the check is for, without calling any of its code.
  claim if result { not segments.is_empty() }

  // Each segment starts where the one before it ends.
  claim if result {
    every at in 1..segments.size { segments[at].first == segments[at - 1].last }
  }

  // Unless the match may be anywhere, no reading is left over.
  claim if result and options.extent is :whole {
    segments[0].first == 0 and segments[segments.size - 1].last == series.times.size - 1
  }

  // Each lies between the readings that it says, and keeps its part's limits.
  claim if result {
    every segment in segments {
      segment.first < segment.last < series.times.size
        and segment.start == series.times[segment.first]
        and segment.end == series.times[segment.last]
        and segment.part < shape.parts.size
        and segment.end - segment.start >= shape.parts[segment.part].min_duration
        and segment.end - segment.start <= shape.parts[segment.part].max_duration
    }
  }

  claim if result {
    every segment in segments { has_no_gap(segment, series.times, options.max_gap) }
  }

  claim if result {
    are_in_order(segments, shape.blocks)
      and count_rounds(segments)
      and have_counts(segments, shape.blocks)
  }

  are_consecutive(segments, series, options)
    and follow_order(segments, shape)
    and obey_durations(segments, shape)
    and bridge_no_gap(segments, series, options.max_gap)
}

spec fn has_no_gap(segment: Segment, times: [Int], max_gap: Int) -> Bool {
  every at in 1..times.size {
    if segment.first < at <= segment.last { times[at] - times[at - 1] <= max_gap }
  }
}

// Whether the segments are sorted by group, then by round and then by part, with none twice.
spec fn are_in_order(segments: [Segment], blocks: [Block]) -> Bool {
  (every segment in segments { segment.part < blocks.size }) and every at in 1..segments.size {
    (a, b) = (segments[at - 1], segments[at])
    (blocks[a.part].first, a.round, a.part) < (blocks[b.part].first, b.round, b.part)
  }
}

// Whether each segment's round is the number of earlier segments of its part.
spec fn count_rounds(segments: [Segment]) -> Bool {
  every at, segment in segments {
    count_of(segments[..at + 1], segment.part) == segment.round + 1
  }
}

// Whether each part comes as often as its group allows, and as often as the group's last part.
spec fn have_counts(segments: [Segment], blocks: [Block]) -> Bool {
  every part, block in blocks {
    block.min_rounds <= count_of(segments, part) <= block.max_rounds
      and count_of(segments, part) == count_of(segments, block.last)
  }
}

spec fn count_of(segments: [Segment], part: Int) -> Int {
  segments.count(segment => segment.part == part)
}

// Each segment runs from a reading to a later one, where the next segment starts. Unless the match
// may be anywhere, they cover the series.
pub fn are_consecutive(segments: [Segment], series: Series, options: Options) -> Bool {
  if segments.is_empty() { return false }

  is_whole = segments[0].first == 0 and segments[segments.size - 1].last == series.size() - 1
  (is_whole or options.extent is :anywhere)
    and segments.all(segment => lies_in(segment, series))
    and every at in 1..segments.size { segments[at].first == segments[at - 1].last }
}

fn lies_in(segment: Segment, series: Series) -> Bool {
  segment.first < segment.last < series.size()
    and segment.start == series.times[segment.first]
    and segment.end == series.times[segment.last]
}

pub fn follow_order(segments: [Segment], shape: Shape) -> Bool {
  claim if result { are_in_order(segments, shape.blocks) }
  claim if result { count_rounds(segments) } by {
    prove every at, segment in segments {
      count_of(segments[..at + 1], segment.part) == segment.round + 1
    } by {
      counts_so_far(segments, shape, at)
    }
  }

  claim if result { have_counts(segments, shape.blocks) } by {
    counts_so_far(segments, shape, segments.size - 1)
  }

  not segments.is_empty()
    and segments.all(segment => segment.part < shape.blocks.size)
    and opens_group(segments[0], shape, 0)
    and closes_group(segments[segments.size - 1], shape, shape.blocks.size)
    and every at in 1..segments.size { may_follow(segments[at - 1], segments[at], shape) }
}

fn may_follow(earlier: Segment, later: Segment, shape: Shape) -> Bool {
  block = shape.blocks[earlier.part]
  if earlier.part < block.last {
    later.part == earlier.part + 1 and later.round == earlier.round
  } else if later.part == block.first {
    later.round == earlier.round + 1 and later.round < block.max_rounds
  } else {
    closes_group(earlier, shape, later.part) and opens_group(later, shape, earlier.part + 1)
  }
}

// Whether a segment begins its group's first round, and the parts from `since` up to it are
// optional.
fn opens_group(segment: Segment, shape: Shape, since: Int) -> Bool {
  segment.part == shape.blocks[segment.part].first
    and segment.round == 0
    and are_optional(shape, since, segment.part)
}

// Whether a segment completes enough rounds, and the parts after it and before `until` are
// optional.
fn closes_group(segment: Segment, shape: Shape, until: Int) -> Bool {
  block = shape.blocks[segment.part]
  segment.part == block.last
    and segment.round + 1 >= block.min_rounds
    and are_optional(shape, segment.part + 1, until)
}

fn are_optional(shape: Shape, from: Int, until: Int) -> Bool {
  from <= until and shape.blocks[from..until].all(block => block.min_rounds == 0)
}

pub fn obey_durations(segments: [Segment], shape: Shape) -> Bool {
  segments.all(segment => {
    shape.parts.get(segment.part) is some(part)
      and part.min_duration <= segment.end - segment.start <= part.max_duration
  })
}

pub fn bridge_no_gap(segments: [Segment], series: Series, max_gap: Int) -> Bool {
  claim if result {
    every segment in segments { has_no_gap(segment, series.times, max_gap) }
  }

  segments.all(segment => {
    every at in segment.first..segment.last { series.times[at + 1] - series.times[at] <= max_gap }
  })
}

// An occurrence obeys the rules of a match that may be anywhere, and its core is what it says.
pub fn is_occurrence(found: Occurrence, shape: Shape, series: Series, options: Options) -> Bool {
  are_obeyed(found.segments, shape, series, Options { ..options, extent: :anywhere })
    and found.segments.all(segment => {
      is_inside = found.core_start <= segment.start and segment.end <= found.core_end
      is_inside != shape.parts[segment.part].is_context
    })
    and found.segments.any(segment => segment.start == found.core_start)
    and found.segments.any(segment => segment.end == found.core_end)
}

// Each core ends no later than the next one starts.
pub fn are_apart(found: [Occurrence]) -> Bool {
  claim if result {
    every j in 0..found.size {
      every i in 0..j {
        found[i].core_start < found[i].core_end <= found[j].core_start < found[j].core_end
      }
    }
  }

  for at, later in found {
    if later.core_start >= later.core_end { return false }
    if at > 0 and found[at - 1].core_end > later.core_start { return false }
  }

  true
}

// How often each part has come, up to and including the segment at `at`.
proof fn counts_so_far(segments: [Segment], shape: Shape, at: Int) {
  require 0 <= at < segments.size
  require every segment in segments { segment.part < shape.blocks.size }
  require opens_group(segments[0], shape, 0)
  require every i in 1..segments.size { may_follow(segments[i - 1], segments[i], shape) }
  decreases at

  spec latest = segments[at]
  claim latest.round < shape.blocks[latest.part].max_rounds
  claim every part, block in shape.blocks {
    count = count_of(segments[..at + 1], part)
    if block.last < latest.part {
      block.min_rounds <= count <= block.max_rounds
        and count == count_of(segments[..at + 1], block.last)
    } else if block.first > latest.part {
      count == 0
    } else {
      count == latest.round + (if part <= latest.part { 1 } else { 0 })
    }
  }

  if at > 0 { counts_so_far(segments, shape, at - 1) }
}
