// What a search returns.

// A stretch of a series, matched with one of the shape's parts. It shares its last reading with the
// next segment.
pub data Segment {
  part: Size,   // The part's position in the shape, from 0.
  name: Text?,  // The part's name.
  round: Size,  // Which repetition of the part's group this is, from 0.
  first: Size,  // The positions of the first and last readings.
  last: Size,
  start: Int,  // Their times.
  end: Int,
  slope: F64,        // The fitted line's change for each unit of time.
  start_value: F64,  // Its values at `start` and `end`.
  end_value: F64,
  score: F64,  // From 0 to 1. A wildcard always has 1.
}

// The best division of one series. `score` is the mean of its parts' scores, each of which is the
// mean of that part's segments'. Wildcards are left out, and so are parts that have no segments.
pub data Match {
  index: Size,  // The series' position among those that were searched.
  name: Text,   // The series' name.
  score: F64,
  segments: List<Segment>,
} where 0.0 <= score <= 1.0

// One of the places where a shape is found in a series. It has all that a Match has, and the times
// at which its core starts and ends. The core is all of its segments that aren't context.
pub data Occurrence {
  index: Size,
  name: Text,
  score: F64,
  segments: List<Segment>,
  core_start: Int,
  core_end: Int,
} where 0.0 <= score <= 1.0

// The times at which the segments meet, with the first one's start and the last one's end.
pub fn Match.breakpoints(self) -> List<Int> { breakpoints_of(@segments) }
pub fn Occurrence.breakpoints(self) -> List<Int> { breakpoints_of(@segments) }

fn breakpoints_of(segments: [Segment]) -> List<Int> {
  segments.first_items(1).map(segment => segment.start) + segments.map(segment => segment.end)
}
