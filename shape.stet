// The description that a series is matched against.

pub type Pace = any_pace | slow | sharp
pub type Trend = rise(Pace) | fall(Pace) | flat | wildcard

// One part of a shape, which is matched by one segment of a series. A segment's duration is its
// last time minus its first, and both limits on it are inclusive.
pub data Part {
  trend: Trend,
  name: Text? = none,
  min_duration: Int = 0,
  max_duration: Int = Int.max_value(),
}

// Names the part. Its segments carry the name.
pub fn Part.named(self, name: Str) -> Part { Part { ..self, name } }

pub fn Part.at_least(self, duration: Int) -> Part { Part { ..self, min_duration: duration } }

pub fn Part.at_most(self, duration: Int) -> Part { Part { ..self, max_duration: duration } }

pub fn Part.lasting(self, at_least: Int, at_most: Int) -> Part {
  Part { ..self, min_duration: at_least, max_duration: at_most }
}

// A wildcard takes up time, but has no say in a series' score.
pub fn Part.is_scored(self) -> Bool { @trend is not :wildcard }

// A description that has been checked.
pub type Shape { pub readonly parts: List<Part> }

// `bad_duration` holds a position among the shape's parts.
pub type ShapeError = nothing_to_score | bad_duration(Int) | duplicate_name(Text)

ShapeError is Shown {
  fn text(self) -> Text {
    match self {
      :nothing_to_score => "a shape has to require at least one rise, fall or flat"
      :bad_duration(part) =>
        "part {part} needs 0 <= min_duration <= max_duration, and a max above 0"
      :duplicate_name(name) => "two parts are named {name}"
    }
  }
}

// Makes a shape in which each part comes once, in the order given.
pub fn Shape.of(parts: [Part]) -> Shape fails ShapeError {
  check_parts(parts)
  if not parts.any(part => part.is_scored()) { fail :nothing_to_score }

  Shape { parts }
}

fn check_parts(parts: [Part]) fails ShapeError {
  for at, part in parts {
    if part.min_duration < 0 or part.max_duration < max(part.min_duration, 1) {
      fail :bad_duration(at)
    }

    if part.name is some(name) and parts[..at].any(other => other.name == name) {
      fail :duplicate_name(name)
    }
  }
}
