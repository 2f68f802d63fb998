# trends

Ranks numeric series against a described shape, such as a slow rise, a plateau and then a sharp fall, without needing an example curve. It finds the best division of each series, and returns the breakpoints, the fitted lines and a score for every part. It can also find every occurrence of a shape in a long record.

Add it to a project with `stet add DIR local/trends`, where DIR is this folder.

```stet
import local/trends { Series, Shape, fall, flat, rise }

fn main() {
  all_series = [
    Series.evenly_spaced("kettles", [1.0, 2.0, 3.0, 4.0, 5.0, 6.0, 7.0, 8.0, 9.0]),
    Series.evenly_spaced("yo-yos", [1.0, 2.0, 3.0, 4.0, 5.0, 5.0, 5.0, 5.0, 1.0]),
    Series.evenly_spaced("too short", [1.0, 2.0, 1.0]),
  ]

  shape = Shape.of([rise(:slow), flat().at_least(2), fall(:sharp)])
  for found in trends.search(shape, all_series) {
    parts = found.segments.map(segment => segment.score.to_fixed(2)).join(" ")
    Console.print("{found.name}: {found.score.to_fixed(2)} at {found.breakpoints()} ({parts})")
  }
}
```
```text
yo-yos: 1.00 at [0, 4, 7, 8] (1.00 1.00 1.00)
kettles: 0.33 at [0, 5, 7, 8] (1.00 0.00 0.00)
```
demo/main.stet is a longer program, with noise, a gap and a comparison.

## Series
`Series.new(name, times, values)` takes increasing whole-number times in any unit, and finite values. Leave out a reading that's missing. `Series.evenly_spaced(name, values)` uses the times 0, 1, 2 and so on. Durations and gaps are in the same unit as the times.

## Shapes
| Write | For |
|-|-|
| `rise()`, `fall()` | A move at any pace. Pass `:slow` or `:sharp` to say which |
| `flat()` | A level stretch |
| `wildcard()` | A stretch that may do anything |
| `.at_least(5)`, `.at_most(20)`, `.lasting(5, 20)` | Inclusive limits on a part's duration |
| `.by_at_least(20.0)` | How far a rise or a fall has to move, in the series' own units (see Scores) |
| `.named("up")` | A name, for the results and for comparisons |
| `.steeper_than("up")`, `.gentler_than("up", 2.0)` | At least that many times steeper or gentler, by default 1.25 |
| `.as_steep_as("up")` | As steep, to within a factor of 1 or more, by default 1.25 |
| `.as_context()` | A part at the shape's start or end that occurrences may share (see below) |
| `Shape.of([…])` | Parts that each come once |
| `Shape.new([once([…]), repeat([…], 2, 4)])` | Groups of parts. Leave out the 4 for "2 or more", or start from 0 for an optional group |

A comparison ignores direction, and is with the latest earlier segment of the named part. If there's none, it's skipped. So this is two to four climbs, each steeper than the last, and then a fall:
```stet
Shape.new([repeat([rise().named("up").steeper_than("up"), flat()], 2, 4), once([fall()])])
```
A shape that makes no sense, such as one with a minimum above its maximum, fails with a `ShapeError`.

## Searching
`search(shape, all_series, options)` returns a `Match` for each series that can fit, best first. `best_match(shape, series, options)` does one series. The options may be left out.

| In `Options { … }` | Default | Meaning |
|-|-|-|
| `max_gap` | No limit | The longest time between neighboring readings of any segment, even a wildcard |
| `extent` | `:whole` | The shape covers the series, so a longer gap leaves it out. With `:anywhere`, it covers the best stretch |
| `time_scale`, `value_scale` | The series' span and range | The width and height of the chart that it's judged on (see below) |
| `noise` | Estimated from each series | One reading's standard deviation, in the series' own units (see Noise) |

A `Match` has the series' `index` and `name`, a `score`, `breakpoints()` and `segments`. Each `Segment` has its `part`, `name` and `round`, its `first` and `last` readings, their times `start` and `end`, its line's `slope`, `start_value` and `end_value`, and a `score`. A segment has at least two readings, and shares its last with the next one.

## Occurrences
`occurrences_in(shape, series, least_score, options, limit)` finds every occurrence in one series, and `occurrences(shape, all_series, …)` makes one list for many. The options and the `limit` for each series may be left out.

```stet
import local/trends { Options, Series, Shape, fall, flat, rise }

fn main() {
  // Every 600 minutes, a tank fills for 40, stays full for 60 and drains for 20.
  levels = List.filled_by(3000, minute => {
    F64(min(minute % 600 - 100, 2 * (220 - minute % 600)).clamp(0, 40))
  })

  cycle = Shape.of([rise().at_most(100), flat().at_most(100), fall().at_most(100)])
  tank = Series.evenly_spaced("tank", levels)
  for found in trends.occurrences_in(cycle, tank, 0.85, Options { time_scale: 120 }) {
    Console.print("{found.score.to_fixed(2)} at {found.breakpoints()}")
  }
}
```
```text
1.00 at [100, 140, 200, 220]
1.00 at [700, 740, 800, 820]
1.00 at [1300, 1340, 1400, 1420]
1.00 at [1900, 1940, 2000, 2020]
1.00 at [2500, 2540, 2600, 2620]
```
**Set `time_scale` to about one event's length.** Each occurrence is judged on the whole series' chart, and without that scale these flats are too short to score well, so nothing is found.

An `Occurrence` has all that a `Match` has, and the times `core_start` and `core_end`. Its core is all of its segments but the context. The first occurrence is the best division of any stretch, whatever the `extent`, and each next one is the best whose core shares no more than an end reading with an earlier core. They stop when nothing fits, when the best is below `least_score`, or at the limit. Wildcards at an occurrence's ends are as short as they can be. The list is best first, and equal scores go by series and then by `core_start`.

**Use context for a part that neighboring events share.** In a staircase, the flat after one step is the flat before the next, so "flat, rise, flat" would miss about half of the steps. This finds them all, if `value_scale` is about one step's height:
```stet
level = flat().at_most(100).as_context()
step = Shape.of([level, rise().at_most(100), level])
```
Context is matched, limited, compared and scored like any other part, but may overlap other occurrences. It can't stand between two parts that aren't context, or be in a group that may take more than one round, and the shape has to require a rise, fall or flat outside it. `search` and `best_match` ignore the mark.

**To keep small blips out of the list, say how far a rise or a fall has to move.** A small but clean move scores nearly as well as a large one, so a noisy record can have many false events. Here the level steps up by 1 twice, with a blip of 0.15 between:
```stet
import local/trends { Options, Series, Shape, flat, rise }

fn main() {
  levels = [0.0, 1.0, 1.15, 2.15].flat_map(height => List.filled(10, height))
  stairs = Series.evenly_spaced("stairs", levels)
  level = flat().at_most(20).as_context()
  for amount in [0.0, 0.5] {
    step = Shape.of([level, rise().at_most(20).by_at_least(amount), level])
    found = trends.occurrences_in(step, stairs, 0.85, Options { time_scale: 20, value_scale: 1.0 })
    Console.print("by {amount}: steps at {found.map(it => it.core_start).sorted()}")
  }
}
```
```text
by 0: steps at [9, 19, 29]
by 0.5: steps at [9, 29]
```
A move that falls short only loses its own part's share, so the blip still scores 0.67 for its two flats. **Set `least_score` above what the other parts can earn,** which is 2/3 for three parts and 3/4 for four. In a repeat, one round that falls short costs less than that, so look at the segments' scores too.

## Scores
Scores run from 0 to 1. A part's score is the mean of its segments' scores, and a match's score is the mean of its parts' scores. So each part that you wrote counts once, however many rounds it takes, and a part that you list twice is two parts. The mean leaves out wildcards, which always show 1, and the parts of an optional group that takes no rounds.

A series that has room for the shape but looks nothing like it gets a low score, and isn't left out. Good rounds can still hide a poor round of the same part, so look at the segments' scores too, or give the repeat a low maximum.

Each series is judged as it would look on a chart that's 1 wide and 1 high, so the diagonal has a slope of 1. By default it fills the chart. **To look for a short event in a long series, set `time_scale`** to about the event's length. To keep small wiggles from counting as much as another series' big moves, set `value_scale`.

A segment's least-squares line has a width `w`, a steepness `s` and a variance `v` around it. The variance includes an allowance for the series' noise, so that a stray reading doesn't make a perfect rise (see Noise).

| Part | Score |
|-|-|
| Rise or fall | `size(s·w) · clarity(s·w)`, or 0 if it goes the other way |
| `:slow`, `:sharp` | That times `min(1, 3/s)²`, or times `min(1, s/5)²` |
| Flat | `size(w) · clarity(0.5·w / (w + 0.15)) · max(0, 1 − s²)` |
| `.by_at_least(amount)` | The part's score, or 0 if its segment changes by less than the amount |
| Each comparison | The part's score times `min(1, steeper / max(factor · gentler, 0.01))⁴` |

Here `size(x)` is about `min(1, x/0.1)`, and `clarity(h)` is about `h² / (h² + 12·v)`. With a factor of 1 or less, `steeper` counts as at least 0.01, and `as_steep_as` is a comparison each way with the inverse of its factor. tests/model.tests has the exact forms.

**An amount is in the series' own units, whatever the scales.** A segment's change is the smaller of how far its line goes in the part's direction, from `start_value` to `end_value`, and its highest reading less its lowest. So 0, 0, 10, 10 changes by 10, though its line rises by 12, and 0, 0, 0, 0, 10 changes by 8. **Noise can still carry a smaller move over the amount,** since it widens the readings' span, and stating the noise doesn't prevent that. Each round is measured by itself, and so is context. A segment that falls short still fits, and a later comparison uses its steepness. Of two amounts on a part the later one stands, and 0 asks for nothing. A shape is refused if an amount is negative or isn't finite, or if a flat or a wildcard has one other than 0.

So that rounding doesn't cost a move that just reaches its amount, one that's short by up to 4e-7 of it loses nothing. Its score then fades, to 0 at 8e-7.

## Noise
By default, each series' noise is estimated from how far a typical reading lies off the line between its neighbors, and is taken to be at most a fifth of its range. **Readings alone can't always say what's noise, so state it in these cases:**

| The series | What the estimate does | What to state |
|-|-|-|
| Its readings are rounded, so most equal their neighbors | It finds no noise, and a stray reading is a perfect peak | The sensor's own noise, and at least 0.3 of the step that it's rounded to |
| It's idle, at one exact value, for about half of its readings or more | It finds too little or none, with the same result | The noise of the readings while it's active |
| It has a cycle of just a few readings, such as days of the week | It takes the corners for noise, and every cycle scores badly | The noise around the cycle, or 0 if it's clean |

`Options { noise: 0.3 }` takes the estimate's place in every score, for every series of the call. It's in the series' own units whatever the scales, and is used as given, however large. 0 means none. A constant series with no `value_scale` ignores it. If it's negative or isn't finite, the call fails, even with no series.

## Speed
The search is exact, to within rounding. Its time grows with the number of readings times the longest that a rise, fall or flat may be, so it's quadratic unless you give them limits. Wildcards need no limits. Time and memory also grow with the number of parts, where a repeat counts once for each round up to its maximum, or up to its minimum if it has no maximum. These are from bench/main.stet, on one core:

| Shape | Random walks | Time |
|-|-|-|
| Three parts | 1,000 of 365 readings | 0.5 s |
| Three parts | One of 20,000 | 1.3 s |
| Any number of peaks | 1,000 of 365 | 1.6 s |
| Two parts of at most 100, around a wildcard | One of 1,000,000 | 0.7 s |
| One or two comparisons | Each of 365 | 1 to 6 ms |
| A repeat that has two comparisons, or compares with a part outside it | Each of 365 | 0.1 to 0.3 s |

Comparisons cost far more on a series that goes against them, and nothing limits a search's time. On 365 readings, one or two comparisons can take a second or two, even if the part that they compare with falls short of its amount. Two that overlap, with wildcards between their parts, can take minutes. Give the rises, falls and flats limits on duration.

**Comparing with a part that's in a repeat can be very slow on a smooth curve.** Two or more rounds of a rise as steep as the last and a flat, and then a fall, take 20 s on 365 readings of `ln(t + 1)`. If such a part falls short of its amount, one comparison takes under a second, but two can take half a minute, and `as_steep_as` with a factor at or near 1 longer still.

**A repeat costs more if the shape also has a rise, fall or flat outside it,** since the search then has to settle the number of rounds. It rules out most numbers without trying them, but each range that it does try costs time and memory like a repeat with that maximum, twice over. Several repeats multiply the ranges to try. These times are from a machine that takes about 1.5 times as long for the table above:

| Shape | Random walks | Time |
|-|-|-|
| Two to four peaks, then a flat | 1,000 of 365 | 3.5 s |
| Two or more peaks, then a flat | 1,000 of 365 | 8 s |
| The same, with a flat before the peaks too | 1,000 of 365 | 10 s |
| Two repeats with no maximum | Each of 365 | 40 ms |
| Four repeats with no maximum | Each of 365 | 0.5 s |
| About 400 peaks, then a flat, with each part at most 40 | One of 20,000 | 2 s |

Limits on duration don't keep such a shape quick if it takes hundreds of rounds. On 50,000 readings, that last one took over 100 s and 3 GB. To keep it quick, give each repeat a low maximum or a fixed count. If you need a great many rounds, put all of the rises, falls and flats in the repeat, and let wildcards cover the rest.

**For occurrences, give every part a limit on duration, even wildcards and context,** and give a repeat a low maximum unless it's the whole shape. The record is then searched once in short stretches, and each occurrence costs another short search or two. These are from bench/occurrences.stet, on the slower machine, with an event in every 200 readings and a least score of 0.85:

| Shape | Readings | Time |
|-|-|-|
| Three parts of at most 100, whether the events are identical, or get better or worse | 1,000,000 | 4 s |
| The same, with two of them as context | 1,000,000 | 6 to 8 s |
| Either of those, with amounts | 1,000,000 | 4 to 7 s |
| Two of them as optional context | 1,000,000 | 11 s |
| One or more rounds of three such parts | 1,000,000 | 6 s |
| Three such parts, with a comparison that the events meet | 1,000,000 | 4 s |
| The same, with an amount that keeps half of the events out (test/small_events.stet) | 1,000,000 | 6 s |
| Three such parts, with a comparison that every event misses | 100,000 | 15 s |
| Three parts with no limits | 3,000, and 20,000 | 0.1 s, and 4 s |
| A rise between flats that are context, and have no limits | 3,000 | 1 s |

Without those limits, each occurrence costs another search of all that's clear around it, or of the whole series if it's context that has no limit. A higher least score or a `limit` saves the later searches, and the least score also saves settling the comparisons wherever nothing could reach it. An event that misses a comparison is slow even with limits, at about 30 ms for three parts of 100 readings, so thousands of them take minutes.

**Keep the limits to about 100 readings, and a repeat's maximum low.** These take about a minute or more for 5,000 events in 1,000,000 readings:

| Shape | Time |
|-|-|
| Three parts of at most 500, and of at most 1,000 | 1 minute, and 4 minutes |
| 1 to 100 rounds of three parts of at most 100, which is far quicker with no maximum | 1 minute |
| 1 to 30 peaks and then a flat, with each part at most 100 | 6 minutes |
| A repeat that has an amount and `as_steep_as` with a factor of 1, and then a flat | Over 3 minutes |

## What's proved, checked and tested
The proofs are about calls that return. They don't rule out a panic, or show that a search ends.

**Proved:**
- **A shape is what you wrote.** Each of `.named`, `.at_least`, `.at_most`, `.lasting`, `.by_at_least`, `.as_context` and the comparisons sets what it says and keeps the rest, and a shape has just your parts, counts and comparisons. The arguments' defaults, and which shapes are refused, are only tested.
- **A series is what you gave.** It keeps its name, times and values, and every valid one is accepted.
- **Searching many series gives the same answers as searching each by itself.** `search` returns just what `best_match` finds, and fails only where that would. `occurrences` lists just what `occurrences_in` finds. Neither drops, changes or repeats anything.
- **Better scores come first.** Ties go in the order of their series, and then of their cores.
- **Occurrences keep to your least score and your limit.** None scores below the least, no series has more than the limit, and the call fails if either is out of range.
- **The cutoff for an amount is in the right place.** It takes nothing from a move that reaches the amount, and everything from one that's short by a millionth of it or more. A move is never more than the span that was measured for its readings. Measuring that span and the line, and applying the cutoff to the score, are only tested.
- **A noise that's negative or isn't finite fails `search` and `occurrences`,** even with no series.

None of that says that the best match or every occurrence is found, or that a valid search succeeds. Those are only tested (see below). A few steps inside the search have proofs, such as listing the segments that fit a part's limits, but the steps around them don't.

**Checked on every call:** a match's segments are consecutive, cover the series unless it may be `:anywhere`, follow the shape's order and counts, obey every duration limit and bridge no gap that's too long. It's proved that no match is returned without passing that check (rules.stet), and that passing it means all of those things. A match that failed the check would cause a panic, and it's only tested that none does. Each occurrence passes the same check, with its context. It's also checked that its core is just its segments that aren't context, and that no two cores in a series overlap.

**Only tested:**
- **The match is the best of all divisions, and a series is left out only if it can't fit.** These are compared with two plain searches (tests/model.tests). One tries every division, on up to 18 readings. The other goes to 365 readings on chosen shapes, and on random ones to 120, or 14 with comparisons (30 for a few shapes with wildcards). Random shapes get at most two rounds on the longer series, so a repeat is also compared with the best of its fixed counts, on up to 60 readings and without comparisons. Beyond that there are only a few drawn examples, of up to 1,000,000 readings (test/long_series.stet).
- **Each occurrence is the best that the earlier ones left room for, none is missed, and its end wildcards are the shortest.** Random shapes with context are compared with the same two searches, on up to 14 readings, or 48 for shapes with short limits (tests/best_occurrences.tests). That covers their scores and lines too. The wildcards are compared on up to 16 readings. Beyond that there are drawn examples, of up to 5,000 events in 1,000,000 readings, and slow/long_records.stet checks that those take under a minute. It's also only tested that marking context changes no match.
- **The scores follow the formulas above, with an equal share for each part, and each line is the least-squares one,** in the series' own units. They're compared with the model in the same cases, except the drawn ones, and on short series with one far-off reading. The segments' names and `breakpoints()` are only tested too.
- **A move that falls short of its amount earns nothing, one that reaches it loses nothing, and the search counts that.** Random shapes with amounts are compared with the two searches, on up to 14 readings, or 48 for the occurrences of short shapes. On up to 24, each segment of a match is also compared with its score without the amount, and matches and occurrences are checked against their readings' spans. Comparisons with a rise that falls short are compared with the model on up to 40 (tests/ties.tests). Beyond that there are drawn examples, such as 5,000 noisy steps in 1,000,000 readings.
- **A stated noise is the only one allowed for, and the search counts it.** Random shapes are compared with the two searches, on the same sizes as for amounts. On up to 24 readings, it's also tested that with the scales stated too, readings beyond a gap change no score.
- **Adding a constant** to a series changes its score by no more than rounding, and not at all if the additions are exact. That's tried on random series of up to 24 readings, with and without a stated noise, and the first part on two that last a year. A series that varies only by rounding error is an exception, since the addition can make it constant. Set `value_scale` if you may have those. Rounding counts for more where a move's score is fading, just short of its amount. A move that just reaches its amount can be rounded that far short if the readings are over a billion times the amount.
- **Extreme values, scales, noises, factors and amounts** don't change whether a series fits, and a search fails only for a bad option or a `value_scale` that's too small.
- **Wildcards stay quick on long series.** That's tried on one pattern of 200,000 readings, and with a comparison on another of 30,000 (tests/speed.tests). With comparisons, or a repeat among other parts, other patterns may be slower.
- **An amount doesn't make a comparison take minutes,** apart from the repeats that Speed warns of. That's tried with 13 shapes on four waves of 365 readings (tests/ties.tests), and test/small_events.stet checks that 1,000,000 readings take under a minute.
