// A named series of readings, checked once so that the search can rely on it.

// Times are whole numbers in any unit, such as days or milliseconds. They strictly increase, the
// distance between any two fits in an Int, and every value is finite.
pub type Series {
  pub readonly name: Text,
  pub readonly times: List<Int>,
  pub readonly values: List<F64>,
}
  claim @times.size == @values.size
  claim are_increasing(@times)

internal spec fn are_increasing(times: [Int]) -> Bool {
  every j in 0..times.size {
    every i in 0..j { times[i] < times[j] }
  }
}

pub data SeriesError { name: Text, problem: SeriesProblem }

// `not_finite` and `out_of_order` hold the position of the reading.
pub type SeriesProblem = sizes_differ | not_finite(Int) | out_of_order(Int) | span_overflows

SeriesError is Shown {
  fn text(self) -> Text {
    reason = match @problem {
      :sizes_differ => "there has to be one time for each value"
      :not_finite(at) => "value {at} isn't finite (leave out a reading that's missing)"
      :out_of_order(at) => "time {at} isn't later than the one before it"
      :span_overflows => "the distance from the first time to the last doesn't fit in an Int"
    }

    "series {@name}: {reason}"
  }
}

// Makes a series from readings that may be unevenly spaced. To say that a reading is missing, leave
// out both its time and its value.
pub fn Series.new(name: Str, times: [Int], values: [F64]) -> Series fails SeriesError {
  claim if succeeds {
    result.name == name and result.times == times and identical(result.values[..], values)
  }

  // Just the readings that the type describes are accepted.
  claim succeeds
    == (times.size == values.size
      and values.all(value => value.is_finite())
      and are_increasing(times)
      and (times.is_empty() or times[times.size - 1] - times[0] <= Int.max_value()))

  if times.size != values.size { fail SeriesError { name, problem: :sizes_differ } }
  if values.find_where(value => not value.is_finite()) is some(at) {
    fail SeriesError { name, problem: :not_finite(at) }
  }

  for at in 1..times.size {
    if times[at] <= times[at - 1] { fail SeriesError { name, problem: :out_of_order(at) } }
  }

  if times.size > 0 and times[times.size - 1].checked_sub(times[0]) is none {
    fail SeriesError { name, problem: :span_overflows }
  }

  Series { name, times, values }
}

// Makes a series whose times are 0, 1, 2 and so on.
pub fn Series.evenly_spaced(name: Str, values: [F64]) -> Series fails SeriesError {
  claim succeeds == values.all(value => value.is_finite())
  claim if succeeds {
    result.name == name
      and identical(result.values[..], values)
      and every at, time in result.times { time == at }
  }

  Series.new(name, List.filled_by(values.size, at => at), values)
}

// The number of readings.
pub fn Series.size(self) -> Size { @times.size }
