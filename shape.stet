// The description that a series is matched against.

pub type Pace = any_pace | slow | sharp
pub type Trend = rise(Pace) | fall(Pace) | flat | wildcard

pub type Relation = steeper | gentler | as_steep

// Asks for a segment to be at least `times` times steeper or gentler than the latest earlier
// segment of the part named `than`, or as steep to within that factor. Steepness ignores direction,
// so a fall can be compared with a rise.
pub data Comparison { relation: Relation, than: Text, times: F64 }

// Slopes that differ by this factor are noticeably different.
const noticeably = 1.25

// One part of a shape, which is matched by one segment of a series. A segment's duration is its
// last time minus its first, and both limits on it are inclusive.
pub data Part {
  trend: Trend,
  name: Text? = none,
  min_duration: Int = 0,
  max_duration: Int = Int.max_value(),
  comparisons: List<Comparison> = [],
  is_context: Bool = false,
  min_change: F64 = 0.0,
}

// Names the part. Its segments carry the name, and comparisons refer to it.
pub fn Part.named(self, name: Str) -> Part {
  claim result.name == name
  claim identical(Part { ..result, name: @name }, self)

  Part { ..self, name }
}

// Marks a part at the start or the end of a shape as context. It's matched and scored like any
// other, but it's outside an occurrence's core, so it may overlap other occurrences.
pub fn Part.as_context(self) -> Part {
  claim result.is_context
  claim identical(Part { ..result, is_context: @is_context }, self)

  Part { ..self, is_context: true }
}

// Sets the lower limit on duration, and keeps the upper one.
pub fn Part.at_least(self, duration: Int) -> Part {
  claim has_limits(result, self, duration, @max_duration)

  Part { ..self, min_duration: duration }
}

// Sets the upper limit on duration, and keeps the lower one.
pub fn Part.at_most(self, duration: Int) -> Part {
  claim has_limits(result, self, @min_duration, duration)

  Part { ..self, max_duration: duration }
}

pub fn Part.lasting(self, at_least: Int, at_most: Int) -> Part {
  claim has_limits(result, self, at_least, at_most)

  Part { ..self, min_duration: at_least, max_duration: at_most }
}

// Whether `part` has these limits, and is otherwise the same as `original`.
spec fn has_limits(part: Part, original: Part, least: Int, most: Int) -> Bool {
  part.min_duration == least
    and part.max_duration == most
    and part.trend == original.trend
    and part.name == original.name
    and part.is_context == original.is_context
    and identical(part.comparisons, original.comparisons)
    and identical(part.min_change, original.min_change)
}

// Sets how far a rise or a fall has to move, in the series' own units. A move is the smaller of its
// fitted line's change, and its highest reading less its lowest. A segment that falls short still
// fits, but scores 0. An amount of 0 asks for nothing.
pub fn Part.by_at_least(self, amount: F64) -> Part {
  claim identical(result.min_change, amount)
  claim identical(Part { ..result, min_change: @min_change }, self)

  Part { ..self, min_change: amount }
}

// Within a repeat, a part may name itself, and then each round is compared with the one before. A
// comparison that's missed lowers the part's score, and one with no earlier segment is skipped.
pub fn Part.steeper_than(self, name: Str, times: F64 = noticeably) -> Part {
  claim also_asks(result, self, [Comparison { relation: :steeper, than: name, times }])

  Part {
    ..self,
    comparisons: @comparisons + [Comparison { relation: :steeper, than: name, times }],
  }
}

pub fn Part.gentler_than(self, name: Str, times: F64 = noticeably) -> Part {
  claim also_asks(result, self, [Comparison { relation: :gentler, than: name, times }])

  Part {
    ..self,
    comparisons: @comparisons + [Comparison { relation: :gentler, than: name, times }],
  }
}

// Asks for the two to differ in steepness by no more than the factor `within`, which is 1 or more.
pub fn Part.as_steep_as(self, name: Str, within: F64 = noticeably) -> Part {
  claim also_asks(result, self, [Comparison { relation: :as_steep, than: name, times: within }])

  Part {
    ..self,
    comparisons: @comparisons + [Comparison { relation: :as_steep, than: name, times: within }],
  }
}

// Whether `part` is `original` with these comparisons after its own.
spec fn also_asks(part: Part, original: Part, added: [Comparison]) -> Bool {
  identical(part.comparisons, original.comparisons + added)
    and identical(Part { ..part, comparisons: original.comparisons }, original)
}

// A wildcard takes up time, but has no say in a series' score.
pub fn Part.is_scored(self) -> Bool { @trend is not :wildcard }

// Parts that come in order, from `min_rounds` to `max_rounds` times over.
pub data Group { parts: List<Part>, min_rounds: Int, max_rounds: Int }

// A group within a shape, where it has the parts from `first` to `last`.
internal data Block { first: Size, last: Size, min_rounds: Int, max_rounds: Int }

// A comparison of the part at `part` with the one at `other`.
internal data Link { part: Size, other: Size, relation: Relation, times: F64 }

// A description that has been checked. `blocks[at]` is the block that holds `parts[at]`.
pub type Shape {
  pub readonly parts: List<Part>,
  internal readonly blocks: List<Block>,
  internal readonly links: List<Link>,
}
  claim @blocks.size == @parts.size and are_well_formed(@blocks)
  // Each comparison has one link, to the one part that has its name, and there are no other links.
  claim are_links_of(@links, @parts) and have_distinct_names(@parts)

// `empty_group` and `bad_rounds` hold a group's position, and the other numbers are a part's
// position among all of the shape's parts.
pub type ShapeError =
  | nothing_to_score
  | empty_group(Int)
  | bad_rounds(Int)
  | bad_duration(Int)
  | duplicate_name(Text)
  | unknown_name(Text)
  | compares_wildcard(Int)
  | compares_with_later(Int)
  | bad_factor(Int)
  | context_inside(Int)
  | context_repeats(Int)
  | only_context_to_score
  | bad_amount(Int)
  | amount_without_direction(Int)

ShapeError is Shown {
  fn text(self) -> Text {
    match self {
      :nothing_to_score => "a shape has to require at least one rise, fall or flat"
      :empty_group(group) => "group {group} has no parts"
      :bad_rounds(group) => "group {group} needs 0 <= min_rounds <= max_rounds, and a max above 0"
      :bad_duration(part) =>
        "part {part} needs 0 <= min_duration <= max_duration, and a max above 0"
      :duplicate_name(name) => "two parts are named {name}"
      :unknown_name(name) => "no part is named {name}"
      :compares_wildcard(part) => "part {part} has a comparison with a wildcard on one side"
      :compares_with_later(part) => "part {part} is compared with a part that never comes before it"
      :bad_factor(part) =>
        "part {part} needs each factor to be finite and above 0, and at least 1 for as_steep_as"
      :context_inside(part) => "part {part} is context, but stands between two parts that aren't"
      :context_repeats(part) => "part {part} is context, but its group may take more than one round"
      :only_context_to_score =>
        "a shape has to require at least one rise, fall or flat outside its context"
      :bad_amount(part) => "part {part} needs its amount to be finite and not negative"
      :amount_without_direction(part) => "part {part} has an amount, but isn't a rise or a fall"
    }
  }
}

// Makes a shape from groups of parts, which follow each other in the order given.
pub fn Shape.new(groups: [Group]) -> Shape fails ShapeError {
  // The shape has just the groups' parts, and each group has a block with its counts.
  claim if succeeds {
    identical(result.parts[..], groups.flat_map(group => group.parts))
      and are_blocks_of(result.blocks, groups)
  }

  var parts = List<Part>(), blocks = List<Block>()
  for at, group in groups {
    invariant blocks.size == parts.size and are_blocks_of(blocks, groups[..at])

    Group { min_rounds, max_rounds, .. } = group
    if group.parts.is_empty() { fail :empty_group(at) }
    if not is_range(min_rounds, max_rounds) { fail :bad_rounds(at) }

    first = parts.size
    parts.extend(group.parts)
    blocks.grow_to(parts.size, Block { first, last: parts.size - 1, min_rounds, max_rounds })
  }

  check_parts(parts)

  // Otherwise a match could be all wildcards, and have no score.
  if not requires_any(groups, part => part.is_scored()) { fail :nothing_to_score }

  check_context(parts, blocks)
  if not requires_any(groups, part => part.is_scored() and not part.is_context) {
    fail :only_context_to_score
  }

  Shape { links: links_of(parts, blocks), parts, blocks }
}

// Whether each group's parts in turn have a block that spans just them, and has the group's counts.
spec fn are_blocks_of(blocks: [Block], groups: [Group]) -> Bool {
  group = groups.last() else return blocks.is_empty()
  first = blocks.size - group.parts.size
  first >= 0
    and are_blocks_of(blocks[..first], groups[..groups.size - 1])
    and every block in blocks[first..] {
      block.first == first
        and block.last == blocks.size - 1
        and block.min_rounds == group.min_rounds
        and block.max_rounds == group.max_rounds
    }
}

// Whether each part lies inside its block, and shares it with the block's other parts.
internal spec fn are_well_formed(blocks: [Block]) -> Bool {
  every at, block in blocks {
    block.first <= at <= block.last < blocks.size
      and 0 <= block.min_rounds <= block.max_rounds
      and block.max_rounds > 0
      and every other in block.first..block.last + 1 { blocks[other] == block }
  }
}

// Makes a shape in which each part comes once, in the order given.
pub fn Shape.of(parts: [Part]) -> Shape fails ShapeError {
  claim if succeeds {
    identical(result.parts[..], parts)
      and every block in result.blocks { block.min_rounds == 1 and block.max_rounds == 1 }
  }

  Shape.new([Group { parts, min_rounds: 1, max_rounds: 1 }])
}

// Each group's block, once.
internal fn Shape.distinct_blocks(self) -> List<Block> {
  var blocks = copy @blocks
  blocks.dedup()
  blocks
}

internal fn Shape.has_comparisons(self) -> Bool { not @links.is_empty() }

// The positions of the first and last parts that aren't context.
internal fn Shape.core_parts(self) -> (Size, Size) {
  (
    @parts.find_where(part => not part.is_context) else panic("a shape has a core"),
    @parts.find_last_where(part => not part.is_context) else panic("a shape has a core"),
  )
}

fn is_range(least: Int, most: Int) -> Bool { 0 <= least <= most and most > 0 }

spec fn have_distinct_names(parts: [Part]) -> Bool {
  every j in 0..parts.size {
    every i in 0..j { parts[j].name is none or parts[i].name != parts[j].name }
  }
}

fn check_parts(parts: [Part]) fails ShapeError {
  claim succeeds
    == (have_distinct_names(parts) and every part in parts {
      0 <= part.min_duration <= part.max_duration
        and part.max_duration > 0
        and 0.0 <= part.min_change < F64.infinity()
        and (part.min_change == 0.0 or part.trend is :rise(_) | :fall(_))
    })

  for at, part in parts {
    if not is_range(part.min_duration, part.max_duration) { fail :bad_duration(at) }
    if not (part.min_change.is_finite() and part.min_change >= 0.0) { fail :bad_amount(at) }
    if part.min_change > 0.0 and part.trend is :flat | :wildcard {
      fail :amount_without_direction(at)
    }

    if part.name is some(name) and parts[..at].any(other => other.name == name) {
      fail :duplicate_name(name)
    }
  }
}

fn requires_any(groups: [Group], is_wanted: fn(Part) -> Bool) -> Bool {
  groups.any(group => group.min_rounds > 0 and group.parts.any(part => is_wanted(part)))
}

// Context anywhere else would leave a hole in an occurrence's core.
fn check_context(parts: [Part], blocks: [Block]) fails ShapeError {
  for at, part in parts {
    if not part.is_context { continue }
    if parts[..at].any(it => not it.is_context) and parts[at + 1..].any(it => not it.is_context) {
      fail :context_inside(at)
    }

    if blocks[at].max_rounds > 1 { fail :context_repeats(at) }
  }
}

fn links_of(parts: [Part], blocks: [Block]) -> List<Link> fails ShapeError {
  claim if succeeds { are_links_of(result, parts) }

  var links = List<Link>()
  for at, part in parts {
    invariant identical(links.map(link => wish_of(link, parts)), wishes(parts, at))

    for done, comparison in part.comparisons {
      invariant identical(
        links.map(link => wish_of(link, parts)),
        wishes(parts, at) + wishes_at(at, part.comparisons[..done]),
      )

      Comparison { relation, than, times } = comparison
      other = parts.find_where(it => it.name == than) else fail :unknown_name(than)
      if not (part.is_scored() and parts[other].is_scored()) { fail :compares_wildcard(at) }
      can_be_met = if relation is :as_steep { times >= 1.0 } else { times > 0.0 }
      if not (times.is_finite() and can_be_met) { fail :bad_factor(at) }

      comes_round_again = other <= blocks[at].last and blocks[at].max_rounds > 1
      if not (other < at or comes_round_again) { fail :compares_with_later(at) }
      links.push(Link { part: at, other, relation, times })
    }
  }

  links
}

spec fn are_links_of(links: [Link], parts: [Part]) -> Bool {
  identical(links.map(link => wish_of(link, parts)), wishes(parts, parts.size))
}

// A comparison, and the position of the part that asks for it.
spec data Wish { part: Int, relation: Relation, than: Text?, times: F64 }

spec fn wish_of(link: Link, parts: [Part]) -> Wish {
  than = if link.other < parts.size { parts[link.other].name } else { none }
  Wish { part: link.part, relation: link.relation, than, times: link.times }
}

// The comparisons of the first `count` parts.
spec fn wishes(parts: [Part], count: Int) -> [Wish] {
  if not (0 < count <= parts.size) { return [] }
  wishes(parts, count - 1) + wishes_at(count - 1, parts[count - 1].comparisons)
}

spec fn wishes_at(part: Int, comparisons: [Comparison]) -> [Wish] {
  comparisons.map(it => Wish { part, relation: it.relation, than: it.than, times: it.times })
}
