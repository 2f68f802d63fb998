# trends

This Stet package finds a shape that you can describe in words, such as a slow rise, a plateau and then a sharp fall, in numeric series. You don't need an example curve. It divides each series into the segments that best fit your description, and ranks the series by how well they fit. Each result has its breakpoints, its fitted lines and a score for every part. It can also find every occurrence of a shape in one long record.

## A first search
Add the package to your project with `stet add DIR local/trends`, where DIR is this folder. Then save this as main.stet, and run it with `stet run main.stet`.

```stet
import local/trends { Series, Shape, fall, flat, rise }

fn main() {
  all_series = [
    Series.evenly_spaced("kettles", [1.0, 2.0, 3.0, 4.0, 5.0, 6.0, 7.0, 8.0, 9.0]),
    Series.evenly_spaced("yo-yos", [1.0, 2.0, 3.0, 4.0, 5.0, 5.0, 5.0, 5.0, 1.0]),
    Series.evenly_spaced("too short", [1.0, 2.0, 1.0]),
  ]

  shape = Shape.of([rise(:slow), flat().at_least(2), fall(:sharp)])
  for found in trends.search(shape, all_series) {
    parts = found.segments.map(segment => segment.score.to_fixed(2)).join(" ")
    Console.print("{found.name}: {found.score.to_fixed(2)} at {found.breakpoints()} ({parts})")
  }
}
```
```text
yo-yos: 1.00 at [0, 4, 7, 8] (1.00 1.00 1.00)
kettles: 0.33 at [0, 5, 7, 8] (1.00 0.00 0.00)
```
Scores run from 0 to 1. The yo-yos rise until time 4, stay level until 7 and then fall, so all three parts score 1.00. The kettles only rise, so just their first part scores. The third series has too few readings for the shape, and is left out. demo/main.stet is a longer program, with noise, a gap and a comparison.

Before you search a long series, read Speed below, since nothing limits a search's time.

## What's proved, checked and tested
In short, every answer that you get obeys your shape's order and limits, and the answers come best first. It's only tested that they're the best answers there are, and that their scores are right.

**These are proved,** for every call that returns. The proofs don't rule out a panic, or show that a search ends.
- **A shape is what you wrote.** Each method of a part sets what it says and keeps the rest, and a shape has just your parts, counts and comparisons.
- **A series is what you gave.** It keeps its name, times and values, and every valid one is accepted.
- **Searching many series gives the same answers as searching each by itself.** Nothing is dropped, changed or repeated, and `search` fails only where `best_match` would.
- **Better scores come first.** Ties go in the order of their series, and then of the occurrences' cores.
- **Occurrences keep to your least score and your limit,** and the call fails if either is out of range.
- **The cutoff for an amount is in the right place.** It takes nothing from a move that reaches the amount, and everything from one that's short by a millionth of it or more. A move is never more than the range that was measured for its readings. Measuring the move, and applying the cutoff to the score, are only tested.
- **A noise that's negative or isn't finite fails `search` and `occurrences`,** even with no series.

**These are checked on every call.** It's proved that no answer is returned without passing the check (rules.stet), and that passing it means what's listed here. An answer that failed it would cause a panic, and it's only tested that none does.
- The segments are consecutive, and cover the series unless they may be anywhere in it.
- They follow the shape's order and counts, obey every limit on duration, and bridge no gap that's too long.
- An occurrence's core is just its segments that aren't context, and no two cores in a series overlap.

**These are only tested.** Most are compared with two slow, plain searches (tests/model.tests), on short random series, and for a few chosen shapes on up to 365 readings. Longer series, of up to 1,000,000 readings, have only a few drawn examples.

| What's tested | Where, in tests/ |
|-|-|
| A match is the best of all divisions, with comparisons, amounts and noise counted. A series is left out only if it can't fit. | best_division, years, ties |
| Each occurrence is the best that the earlier ones left, none is missed, and its end wildcards are the shortest. | best_occurrences |
| The scores follow the formulas below, each line is the least-squares one, and the names and breakpoints are right. | All of those, and matching |
| Each part has an equal share of the score, however often it's repeated. | shares |
| A comparison uses your factor, or else the default. | comparisons |
| A move that falls short of its amount earns nothing, and one that reaches it loses nothing. | amounts |
| A noise that you state is the only one allowed for. | noise |
| Marking parts as context changes no match. | occurrences |
| Adding a constant to a series changes its score by no more than rounding (see Scores for the exceptions). | constants |
| Extreme values and settings don't change whether a series fits. A search fails only for a bad option, or a `value_scale` that's too small. | extremes, options |
| Wildcards and amounts don't make a search slow, apart from what Speed warns of. Only a few patterns are tried, so with comparisons, or a repeat among other parts, others may be slower. | speed, ties |

Which shapes are refused (shape.tests), and the arguments' defaults, are only tested too.

## Series
`Series.new(name, times, values)` takes increasing whole-number times in any unit, and finite values. Leave out a reading that's missing. `Series.evenly_spaced(name, values)` uses the times 0, 1, 2 and so on. Durations and gaps are in the same unit as the times.

## Shapes
| Write | For |
|-|-|
| `rise()`, `fall()` | A move at any pace. Pass `:slow` or `:sharp` to say which |
| `flat()` | A level stretch |
| `wildcard()` | A stretch that may do anything |
| `.at_least(5)`, `.at_most(20)`, `.lasting(5, 20)` | Inclusive limits on a part's duration |
| `.by_at_least(20.0)` | How far a rise or a fall has to move, in the series' own units (see Amounts) |
| `.named("up")` | A name, for the results and for comparisons |
| `.steeper_than("up")`, `.gentler_than("up", 2.0)` | At least that many times steeper or gentler, by default 1.25 |
| `.as_steep_as("up")` | As steep, to within a factor of 1 or more, by default 1.25 |
| `.as_context()` | A part at the shape's start or end that occurrences may share (see Occurrences) |
| `Shape.of([…])` | Parts that each come once |
| `Shape.new([once([…]), repeat([…], 2, 4)])` | Groups of parts. Leave out the 4 for "2 or more", or start from 0 for an optional group |

A comparison is a preference: missing it lowers a score, and never leaves a series out. It ignores direction, and is with the latest earlier segment of the named part. If there's none, it's skipped. So this is two to four climbs, each steeper than the last, and then a fall:
```stet
Shape.new([repeat([rise().named("up").steeper_than("up"), flat()], 2, 4), once([fall()])])
```
A shape that makes no sense, such as one with a minimum above its maximum, fails with a `ShapeError`.

## Searching
`search(shape, all_series, options)` returns a `Match` for each series that can fit, best first. `best_match(shape, series, options)` does one series. The options may be left out.

| In `Options { … }` | Default | Meaning |
|-|-|-|
| `max_gap` | No limit | The longest time between neighboring readings of any segment, even a wildcard |
| `extent` | `:whole` | The shape covers the series, so a longer gap leaves it out. With `:anywhere`, it covers the best stretch |
| `time_scale`, `value_scale` | The series' span and range | The width and height of the chart that it's judged on (see Scores) |
| `noise` | Estimated from each series | One reading's standard deviation, in the series' own units (see Noise) |

A `Match` has the series' `index` and `name`, a `score`, `breakpoints()` and `segments`. Each `Segment` has its `part`, `name` and `round`, its `first` and `last` readings, their times `start` and `end`, its line's `slope`, `start_value` and `end_value`, and a `score`. A segment has at least two readings, and shares its last with the next one. So a series with fewer than two readings is left out.

## Occurrences
`occurrences_in(shape, series, least_score, options, limit)` finds every occurrence in one series, and `occurrences(shape, all_series, …)` makes one list for many. The options and the `limit` for each series may be left out.

```stet
import local/trends { Options, Series, Shape, fall, flat, rise }

fn main() {
  // Every 600 minutes, a tank fills for 40, stays full for 60 and drains for 20.
  levels = List.filled_by(3000, minute => {
    F64(min(minute % 600 - 100, 2 * (220 - minute % 600)).clamp(0, 40))
  })

  cycle = Shape.of([rise().at_most(100), flat().at_most(100), fall().at_most(100)])
  tank = Series.evenly_spaced("tank", levels)
  options = Options { time_scale: 120, value_scale: 40.0 }
  for found in trends.occurrences_in(cycle, tank, 0.85, options) {
    Console.print("{found.score.to_fixed(2)} at {found.breakpoints()}")
  }
}
```
```text
1.00 at [100, 140, 200, 220]
1.00 at [700, 740, 800, 820]
1.00 at [1300, 1340, 1400, 1420]
1.00 at [1900, 1940, 2000, 2020]
1.00 at [2500, 2540, 2600, 2620]
```
**Set both scales: `time_scale` to about one event's length, and `value_scale` to about its height.** Each occurrence is judged on the whole series' chart. Without the time scale, these flats are too short to score well, so nothing is found. Without the value scale, one bad reading, such as a logger's -9999, can make the chart so tall that it hides every event.

**Keep `least_score` below 1.** A perfect event scores just under 1, though it prints as 1.00, so a least score of 1 misses it. The call fails if the least score isn't from 0 to 1, or the limit is below 1, even with no series.

An `Occurrence` has all that a `Match` has, and the times `core_start` and `core_end`. Its core is all of its segments but the context. The first occurrence is the best division of any stretch, whatever the `extent`, and each next one is the best whose core shares no more than an end reading with an earlier core. They stop when nothing fits, when the best is below `least_score`, or at the limit. Wildcards at an occurrence's ends are as short as they can be. The list is best first, and equal scores go by series and then by `core_start`.

**Use context for a part that neighboring events share.** In a staircase, the flat after one step is the flat before the next, so "flat, rise, flat" would miss about half of the steps. This finds them all, if `value_scale` is about one step's height:
```stet
level = flat().at_most(100).as_context()
step = Shape.of([level, rise().at_most(100), level])
```
Context is matched, limited, compared and scored like any other part, but may overlap other occurrences. It can't stand between two parts that aren't context, or be in a group that may take more than one round, and the shape has to require a rise, fall or flat outside it. `search` and `best_match` ignore the mark.

## Scores
Scores run from 0 to 1. A part's score is the mean of its segments' scores, and a match's score is the mean of its parts' scores. So each part that you wrote counts once, however many rounds it takes, and a part that you list twice is two parts. The mean leaves out wildcards, which always show 1, and the parts of an optional group that takes no rounds.

A series that can fit the shape but looks nothing like it gets a low score, and isn't left out. Good rounds can still hide a poor round of the same part, so look at the segments' scores too, or give the repeat a low maximum.

Each series is judged as it would look on a chart that's 1 wide and 1 high, so the diagonal has a slope of 1. By default it fills the chart, even if it varies only by rounding error. **To look for a short event in a long series, set `time_scale`** to about the event's length. To keep small wiggles from counting as much as another series' big moves, set `value_scale`.

A segment's least-squares line has a width `w`, a steepness `s` and a variance `v` around it. The variance includes an allowance for the series' noise, so that a stray reading doesn't make a perfect rise (see Noise).

| Part | Score |
|-|-|
| Rise or fall | `size(s·w) · clarity(s·w)`, or 0 if it goes the other way |
| `:slow`, `:sharp` | That times `min(1, 3/s)²`, or times `min(1, s/5)²` |
| Flat | `size(w) · clarity(0.5·w / (w + 0.15)) · max(0, 1 − s²)` |
| `.by_at_least(amount)` | The part's score, or 0 if its segment changes by less than the amount |
| Each comparison | The part's score times `min(1, steeper / max(factor · gentler, 0.01))⁴` |

Here `size(x)` is about `min(1, x/0.1)`, and `clarity(h)` is about `h² / (h² + 12·v)`. With a factor of 1 or less, `steeper` counts as at least 0.01, and `as_steep_as` is a comparison each way with the inverse of its factor. tests/model.tests has the exact forms.

**Adding a constant to a series doesn't change its score beyond rounding,** and not at all if the additions are exact. There are two exceptions. A series that varies only by rounding error can become constant, so set `value_scale` if you may have those. And a move that just reaches its amount can be rounded short of it, if the readings are over a billion times the amount.

## Amounts
**To keep small blips out of the occurrences, say how far a rise or a fall has to move.** A small but clean move scores nearly as well as a large one, so a noisy record can have many false events. Here the level steps up by 1 twice, with a blip of 0.15 between:
```stet
import local/trends { Options, Series, Shape, flat, rise }

fn main() {
  levels = [0.0, 1.0, 1.15, 2.15].flat_map(height => List.filled(10, height))
  stairs = Series.evenly_spaced("stairs", levels)
  level = flat().at_most(20).as_context()
  for amount in [0.0, 0.5] {
    step = Shape.of([level, rise().at_most(20).by_at_least(amount), level])
    found = trends.occurrences_in(step, stairs, 0.85, Options { time_scale: 20, value_scale: 1.0 })
    Console.print("by {amount}: steps at {found.map(it => it.core_start).sorted()}")
  }
}
```
```text
by 0: steps at [9, 19, 29]
by 0.5: steps at [9, 29]
```
A move that falls short only loses its own part's share, so the blip still scores 0.67 for its two flats. **Set `least_score` above what the other parts can earn,** which is 2/3 for three parts and 3/4 for four. In a repeat, one round that falls short costs less than that, so look at the segments' scores too.

**An amount is in the series' own units, whatever the scales.** A segment's change is the smaller of how far its line goes in the part's direction, from `start_value` to `end_value`, and its highest reading less its lowest. So 0, 0, 10, 10 changes by 10, though its line rises by 12, and 0, 0, 0, 0, 10 changes by 8. Each round is measured by itself, and so is context.

**Noise can still carry a smaller move over the amount,** since it widens the readings' range, and stating the noise doesn't prevent that.

A segment that falls short still fits, and a later comparison uses its steepness. Of two amounts on a part the later one stands, and 0 asks for nothing. A shape is refused if an amount is negative or isn't finite, or if a flat or a wildcard has one other than 0. So that rounding doesn't cost a move that just reaches its amount, one that's short by up to 4e-7 of it loses nothing. Its score then fades, to 0 at 8e-7, and rounding counts for more in that stretch.

## Noise
By default, each series' noise is estimated from how far a typical reading lies off the line between its neighbors, and is taken to be at most a fifth of its range. **Readings alone can't always say what's noise, so state it in these cases:**

| The series | What the estimate does | What to state |
|-|-|-|
| Its readings are rounded, so most equal their neighbors | It finds no noise, and a stray reading is a perfect peak | The sensor's own noise, and at least 0.3 of the step that it's rounded to |
| It's idle, at one exact value, for about half of its readings or more | It finds too little or none, with the same result | The noise of the readings while it's active |
| It has a cycle of just a few readings, such as days of the week | It takes the corners for noise, and every cycle scores badly | The noise around the cycle, or 0 if it's clean |

`Options { noise: 0.3 }` takes the estimate's place in every score, for every series of the call. It's in the series' own units whatever the scales, and is used as given, however large. 0 means none. A constant series with no `value_scale` ignores it. If it's negative or isn't finite, the call fails, even with no series.

## Speed
The search is exact, to within rounding, and nothing limits its time or its memory. Three habits keep it quick:
- **Give each rise, fall and flat a limit on duration, of about 100 readings or fewer.** Time grows with the number of readings times the longest that such a part may be, so it's quadratic without limits.
- **For occurrences, limit the wildcards and the context too.** Otherwise each occurrence costs another search of all that's clear around it, or of the whole series if it's context that has no limit. A higher least score or a `limit` saves the later searches. A match's wildcards need no limits.
- **Give each repeat a low maximum, or a fixed count.** Time and memory grow with its maximum, or with its minimum if it has none. If you need a great many rounds, give it no maximum, and put all of the rises, falls and flats in it. A match can cover the rest with wildcards, but for occurrences the repeat should be the whole shape.

With every part limited to 100 readings, 5,000 events in 1,000,000 readings take under a minute, with or without amounts, and with comparisons that the events meet. A series of 365 readings takes a few seconds at most if a part that it compares with falls short of its amount. Neither promise covers the slow searches below.

### Usual times
These are from the programs in bench/, on one core of one machine. The matches are in random walks. The occurrences are in a record with an event in every 200 readings, and have a least score of 0.85.

| Search | Readings | Time |
|-|-|-|
| **Matches, with no limits on duration** | | |
| Three parts | 365, or 20,000 | 0.5 ms, or 1.5 s |
| One or two comparisons | 365 | 1 to 6 ms |
| Any number of peaks | 365 | 2 ms |
| A repeat of peaks, with a flat on one side or both | 365 | 2 to 6 ms |
| Two repeats with no maximum, or four | 365 | 30 ms, or 0.3 s |
| A repeat that has two comparisons, or compares with a part outside it | 365 | 0.1 to 0.3 s |
| **Matches, with limits** | | |
| Two parts of at most 100, around a wildcard | 1,000,000 | 0.8 s |
| About 400 peaks and then a flat, each part of at most 40 | 20,000 | 1 s |
| **Occurrences, with parts of at most 100** | | |
| Three parts, even with amounts, or a comparison that the events meet | 1,000,000 | 2 to 3 s |
| Three parts, of which two are context, or optional context | 1,000,000 | 4 s, or 9 s |
| One or more rounds of three parts | 1,000,000 | 4 s |
| **Occurrences, with no limits** | | |
| Three parts | 3,000, or 20,000 | 0.1 s, or 3 s |
| A rise of at most 100, between flats that are context | 3,000 | 1 s |

### Slow searches
These times vary a lot with the series, so take them as rough. "The long record" has 5,000 events in 1,000,000 readings, and its parts are of at most 100 unless the row says otherwise.

| What's slow | Example | Time |
|-|-|-|
| Long limits on duration | The long record, with three parts of at most 500, or 1,000 | 35 s, or 2 minutes |
| A repeat with a high maximum | The long record, with 1 to 100 rounds of three parts. It's far quicker with no maximum | 30 s |
| A repeat with a rise, fall or flat outside it, since the number of rounds has to be settled. Several repeats multiply the work | The long record, with 1 to 30 peaks and then a flat | 4 minutes |
| Such a repeat that takes hundreds of rounds, even with limits on duration | A match of peaks and then a flat, in 50,000 readings | 30 s or more, and 3 GB |
| Such a repeat that has an amount, and `as_steep_as` with a factor of 1 | The long record | 6 minutes |
| A series that goes against its comparisons | 365 readings, with one or two comparisons | A second or two |
| Events that miss a comparison, even with limits | Three parts of at most 100 | 20 ms each, so minutes for thousands |
| Two comparisons that overlap, with wildcards between their parts | 365 readings, with no limits on duration | Minutes |
| Comparing with a part that's in a repeat, on a smooth curve | 365 readings of `ln(t + 1)`, with two or more rounds of a rise as steep as the last and a flat, and then a fall | 10 s |
| Comparing with a part that's in a repeat and falls short of its amount, if there are two comparisons, or `as_steep_as` has a factor at or near 1 | 365 readings | Half a minute or more |

## Working on the package
trends.stet has the public names, and the top of searching.stet says how the search's files fit together. NOTES.md has the rules that must always hold, and some finer points of behavior.

`stet prove` proves the claims, and `stet test --scripts` runs the tests, along with the long searches in test/. The programs in slow/ check the promised times, and those in bench/ measure the usual ones. Build those with `stet build`, so that they're optimized.

The models in tests/model.tests, the check in rules.stet and the spec functions repeat the code on purpose. Keep them apart from what they check, so that one slip can't change both.
