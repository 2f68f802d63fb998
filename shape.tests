import ./trends { fall, flat, once, repeat, rise, wildcard }

test "a shape keeps its parts in order, with their limits" {
  shape = Shape.of([rise(:slow).at_least(3), flat().lasting(2, 9), fall().at_most(4).named("drop")])
  expect shape.parts.map(part => part.trend) == [:rise(:slow), :flat, :fall(:any_pace)]
  expect shape.parts.map(part => part.min_duration) == [3, 2, 0]
  expect shape.parts.map(part => part.max_duration) == [Int.max_value(), 9, 4]
  expect shape.parts[2].name == "drop"
}

test "a shape needs something to score" {
  expect Shape.new([]) fails :nothing_to_score
  expect Shape.new([once([wildcard()]), repeat([rise()], 0, 3)]) fails :nothing_to_score
  expect Shape.of([wildcard(), wildcard()]) fails :nothing_to_score
}

test "limits that make no sense are refused" {
  part = each(flat().lasting(5, 4), flat().at_most(0), flat().at_least(-1))
  expect Shape.of([rise(), part]) fails :bad_duration(1)
}

test "a name belongs to one part" {
  expect Shape.of([rise().named("a"), fall().named("a")]) fails :duplicate_name("a")
}

test "a group needs parts, and a count that makes sense" {
  expect Shape.of([]) fails :empty_group(0)
  (least, most) = each((-1, 2), (3, 2), (0, 0))
  expect Shape.new([once([rise()]), repeat([fall()], least, most)]) fails :bad_rounds(1)
}

test "a comparison needs a part that can come earlier" {
  expect Shape.of([rise().steeper_than("a")]) fails :unknown_name("a")

  parts = [rise().steeper_than(each("a", "b")).named("a"), fall().named("b")]
  expect Shape.of(parts) fails :compares_with_later(0)
  expect Shape.new([repeat(parts, 1, 2)]).links.size == 1
  expect Shape.new([
    repeat([rise().steeper_than("b")], 1),
    once([fall().named("b")]),
  ]) fails :compares_with_later(0)
}

test "a comparison needs two lines and a factor" {
  expect Shape.of([wildcard().named("a"), rise().steeper_than("a")]) fails :compares_wildcard(1)
  expect Shape.of([rise().named("a"), wildcard().gentler_than("a")]) fails :compares_wildcard(1)

  times = each(0.0, -2.0, F64.nan(), F64.infinity())
  down = each(
    fall().steeper_than("a", times),
    fall().gentler_than("a", times),
    fall().as_steep_as("a", times),
  )
  expect Shape.of([rise().named("a"), down]) fails :bad_factor(1)
}

test "`as_steep_as` refuses a factor below 1" {
  expect Shape.of([rise().named("a"), fall().as_steep_as("a", 0.1)]) fails :bad_factor(1)
}

test "context can't stand between two parts that aren't context" {
  level = flat().as_context()
  expect Shape.of([rise(), level, fall()]) fails :context_inside(1)
  expect Shape.of([level, wildcard(), level, level, fall()]) fails :context_inside(2)
  expect Shape.new([once([rise(), level]), repeat([fall()], 0, 1)]) fails :context_inside(1)
  expect Shape.of([level, level, rise(), fall(), level, level]).parts.size == 6
}

test "context may be optional, but can't be repeated" {
  level = flat().as_context()
  expect Shape.new([repeat([rise(), level], each(1, 2), 2)]) fails :context_repeats(1)
  expect Shape.new([repeat([level], 0), once([rise()])]) fails :context_repeats(0)
  expect Shape.new([repeat([level], 0, 1), once([rise()])]).parts[0].is_context
}

test "a shape needs something to score outside its context" {
  level = flat().as_context()
  expect Shape.of([level, wildcard()]) fails :only_context_to_score
  expect Shape.of([level]) fails :only_context_to_score
  expect Shape.new([once([level]), repeat([rise()], 0, 1)]) fails :only_context_to_score
}

test "of two amounts, the later one stands" {
  part = fall().by_at_least(each(50.0, 1.0, -1.0)).by_at_least(8.0).lasting(2, 9).named("drop")
  expect Shape.of([part]).parts[0].min_change == 8.0
}

test "an amount has to be finite and not negative" {
  part = each(rise(), fall()).by_at_least(each(-1.0, F64.infinity(), -F64.infinity(), F64.nan()))
  expect Shape.of([part]) fails :bad_amount(0)
  expect Shape.new([once([flat()]), repeat([part], 0, 1)]) fails :bad_amount(1)
}

test "a flat or a wildcard can have no amount but 0" {
  expect Shape.of([flat().by_at_least(5.0)]) fails :amount_without_direction(0)
  expect Shape.of([rise(), wildcard().by_at_least(5.0)]) fails :amount_without_direction(1)

  part = each(flat(), wildcard())
  expect Shape.of([rise(), part.by_at_least(each(-1.0, F64.nan()))]) fails :bad_amount(1)
  expect Shape.of([rise(), part.by_at_least(each(0.0, -0.0))]).parts.size == 2
}
