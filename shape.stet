// The description that a series is matched against.

pub type Pace = any_pace | slow | sharp
pub type Trend = rise(Pace) | fall(Pace) | flat | wildcard

// One part of a shape, which is matched by one segment of a series. A segment's duration is its
// last time minus its first, and both limits on it are inclusive.
pub data Part {
  trend: Trend,
  name: Text? = none,
  min_duration: Int = 0,
  max_duration: Int = Int.max_value(),
}

// Names the part. Its segments carry the name.
pub fn Part.named(self, name: Str) -> Part { Part { ..self, name } }

pub fn Part.at_least(self, duration: Int) -> Part { Part { ..self, min_duration: duration } }

pub fn Part.at_most(self, duration: Int) -> Part { Part { ..self, max_duration: duration } }

pub fn Part.lasting(self, at_least: Int, at_most: Int) -> Part {
  Part { ..self, min_duration: at_least, max_duration: at_most }
}

// A wildcard takes up time, but has no say in a series' score.
pub fn Part.is_scored(self) -> Bool { @trend is not :wildcard }

// Parts that come in order, from `min_rounds` to `max_rounds` times over.
pub data Group { parts: List<Part>, min_rounds: Int, max_rounds: Int }

// A group within a shape, where it has the parts from `first` to `last`.
internal data Block { first: Size, last: Size, min_rounds: Int, max_rounds: Int }

// A description that has been checked. `blocks[at]` is the block that holds `parts[at]`.
pub type Shape { pub readonly parts: List<Part>, internal readonly blocks: List<Block> }

// `empty_group` and `bad_rounds` hold a group's position, and `bad_duration` a part's position
// among all of the shape's parts.
pub type ShapeError =
  | nothing_to_score
  | empty_group(Int)
  | bad_rounds(Int)
  | bad_duration(Int)
  | duplicate_name(Text)

ShapeError is Shown {
  fn text(self) -> Text {
    match self {
      :nothing_to_score => "a shape has to require at least one rise, fall or flat"
      :empty_group(group) => "group {group} has no parts"
      :bad_rounds(group) => "group {group} needs 0 <= min_rounds <= max_rounds, and a max above 0"
      :bad_duration(part) =>
        "part {part} needs 0 <= min_duration <= max_duration, and a max above 0"
      :duplicate_name(name) => "two parts are named {name}"
    }
  }
}

// Makes a shape from groups of parts, which follow each other in the order given.
pub fn Shape.new(groups: [Group]) -> Shape fails ShapeError {
  var parts = List<Part>(), blocks = List<Block>()
  for at, group in groups {
    Group { min_rounds, max_rounds, .. } = group
    if group.parts.is_empty() { fail :empty_group(at) }
    if not is_range(min_rounds, max_rounds) { fail :bad_rounds(at) }

    first = parts.size
    parts.extend(group.parts)
    blocks.grow_to(parts.size, Block { first, last: parts.size - 1, min_rounds, max_rounds })
  }

  check_parts(parts)

  // Otherwise a match could be all wildcards, and have no score.
  if not groups.any(group => group.min_rounds > 0 and group.parts.any(part => part.is_scored())) {
    fail :nothing_to_score
  }

  Shape { parts, blocks }
}

// Makes a shape in which each part comes once, in the order given.
pub fn Shape.of(parts: [Part]) -> Shape fails ShapeError {
  Shape.new([Group { parts, min_rounds: 1, max_rounds: 1 }])
}

fn is_range(least: Int, most: Int) -> Bool { 0 <= least <= most and most > 0 }

fn check_parts(parts: [Part]) fails ShapeError {
  for at, part in parts {
    if not is_range(part.min_duration, part.max_duration) { fail :bad_duration(at) }
    if part.name is some(name) and parts[..at].any(other => other.name == name) {
      fail :duplicate_name(name)
    }
  }
}
