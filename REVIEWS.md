# Reviews

## 2027-01-09, at b7054ad
I found no wrong answer and no panic. I found three searches that take minutes where seconds would do.

I tried 415,000 random cases against the model in tests/model.tests, as matches and as occurrences, and all agreed. They had up to four groups and 81 readings, with comparisons, context, amounts, gaps, many ties, times in nanoseconds and values on scales from 1e-9 to 1e12. I also timed about 45 shapes on drawn records and random walks, changing one thing at a time, and tried the gaps that README.md and NOTES.md name.

### Bugs
Times are from optimized builds. On this machine, README.md's "comparison that the events meet" takes 3 s, where it says 4 s. Bugs 1 and 3 use these:
```stet
(up, level, down) = (rise().named("up").at_most(100), flat().at_most(100), fall().at_most(100))
tank = List.filled_by(1_000_000, at => F64(min(at % 200 - 20, 180 - at % 200).clamp(0, 50)) / 50.0)
```
Both call `occurrences_in` on evenly spaced readings, with a least score of 0.85 and `Options { time_scale: 200 }`.

**1. Keeping small events out with an amount takes over 7 minutes, if the shape also has a comparison.**
- Input: `tank`, with every second event (readings 200 to 399, 600 to 799 and so on) halved in height. The shape is `Shape.of([up.by_at_least(0.8), level, down.as_steep_as("up")])`.
- Right: the 2,500 tall events, in under a minute. TICKET.md and the last rule of NOTES.md promise that for 5,000 events in 1,000,000 readings, with amounts. Their exceptions don't apply: there's no repeat, and every event, tall or short, falls exactly as steeply as it rises.
- Seen: the right 2,500, in **447 s**, or 185 s with normal noise of 0.02. It takes 3.6 s without the amount, and 2.5 s without the comparison.

**2. One smooth year of 365 readings takes over 2 minutes, if its rise falls short of the amount.**
- Input: `best_match` with `Options { extent: :anywhere }`, on the temperatures `10 - 9·cos(2π·t/365)` for t from 0 to 364. The shape is `Shape.of([rise().named("up").by_at_least(30.0), wildcard(), fall().as_steep_as("up")])`.
- Right: 0.50, in about a second at most. README.md says that one comparison on 365 readings takes 1 to 6 ms, or half a second on a series that goes against it. This series is symmetric, so it meets it.
- Seen: 0.50, in **141 s**. It takes under 1 ms without the amount. README.md's advice to limit the rise and the fall, here to 100 each, still leaves 57 s.
- Ordinary rankings meet this too. With an amount of 10, `search` took 67 s on 100 random walks of 365 standard normal steps, against 0.2 s with no amount. With 20, single walks took up to 18 s, and I stopped the 100 after five minutes.

**3. Marking two compared parts as context takes 2 minutes. No amount is needed.**
- Input: `tank`, and `Shape.of([up.as_context(), level, down.as_steep_as("up").as_context()])`.
- Right: 5,000 occurrences in under a minute, by the same rule in NOTES.md. The parts have limits, and every event meets the comparison.
- Seen: the right 5,000, in **122 s**, or 94 s with normal noise of 0.02. It takes 2.8 s without the marks, and 4.4 s without the comparison.

### For the owner to decide
These are all as documented, but could hurt a user.
- **A move that's plainly short of a large amount loses nothing.** A rise by at least 10,000,000 scores 1.00 on 0, 9,999,997, though nothing there is rounded. TICKET.md says that it earns nothing. This is the open question in NOTES.md.
- **A large constant can still take a score from 1 to 0.** A rise by at least 0.3 scores 1.00 on 0, 0.3, and 0.00 with 1e10 added. README.md warns of that, but rule 6 in NOTES.md doesn't have this exception.
- **A series can meet an amount that's more than its whole range,** since the fitted line overshoots. The year in bug 2 stays between 1 and 19, yet scores 1.00 with an amount of 20. Fifty readings of 0 and then fifty of 10 meet an amount of 14.
- **One round that falls short hardly shows.** Four rounds of a rise by at least 5 and a fall score 0.87 on 0, 10, 0, 10, 0, 1, 0, 10, 0. That's above the least score of 0.85 in README.md's examples.
- **A repeat with a maximum can miss the minute too.** "1 to 30 peaks, then a flat", with each part at most 100, took 326 s for 5,000 events of three peaks in 1,000,000 readings. README.md asks for a low maximum, but NOTES.md only excepts a repeat that has none.
- **A least score of 1 misses a perfect event.** A rise and a fall on 0, 1, 0 score 0.99995, which prints as 1.00.

## 2027-01-09, a second review, at e4ff4d1
I found three misleading answers and four more searches that take minutes, but no panic. The three bugs above are still open.

The first review compared the search with the model, which shares its formulas. So I built series from known answers instead: rounded readings, idle stretches, short cycles and staircases. I also timed 18 shapes on 14 kinds of 365 readings, and changed one limit or count at a time on long records. The package worked from another project, by `stet add`.

The search itself was right in 6,000 random cases beyond the model's sizes. In 2,000, a repeat matched the best of its fixed counts, on up to 130 readings and with up to one comparison. In 2,000, a match kept its score when series and shape were mirrored, on up to 900. In 2,000, so did the occurrences, on up to 3,000, though most of those lists could only be compared up to their first tie.

### Bugs
Times are from optimized builds, where README.md's "three parts of at most 100" takes 6 s and not 4. `up`, `level`, `down` and `tank` are as above. Readings are evenly spaced, each `rng` is a fresh `random.new(1)`, and occurrences have a least score of 0.85.

**1. If readings are rounded, or the record is mostly idle, pure noise scores 1.00 and outranks a real event.**
- Input: a steady room, `room = List.filled_by(2000, _ => 20.0 + 0.3 * rng.normal())`, rounded to whole degrees. Find the occurrences of `Shape.of([rise().at_most(10), fall().at_most(10)])`, with `time_scale: 20`.
- Right: none, as with the unrounded readings. README.md says that the score allows for noise, "so that a stray reading doesn't make a perfect rise".
- Seen: **98 occurrences, 89 of them at 1.00.** The first, at [497, 498, 499], is one stray reading. `value_scale: 10.0` still gives 98. With no rounding, but 3,000 readings of exactly 20 in front, the same `room` has 516.
- Rankings too: take `room[..365]`, and the same plus a hill of `max(0, 10 - |t - 180| / 5)`, and `search` anywhere for a rise and a fall. The hill has 0.99 and the noise 0.70. Round both, and **the noise comes first, with 1.00.**

**2. A perfectly clean weekly cycle is found for eight weeks, and not at all for nine or more.**
- Input: `List.filled_by(7 * weeks + 1, at => if at % 7 < 5 { 10.0 } else { 0.0 })`. Find the occurrences of `Shape.of([flat().at_most(5), fall().at_most(2), flat().at_most(3), rise().at_most(2)])`, with `time_scale: 7`.
- Right: one for each week, at 1.00. Every segment lies exactly on its line, the series has no noise, and more weeks change neither scale. Nothing in README.md or NOTES.md warns of this.
- Seen: 8 weeks give 8 at 1.00. **9 or 52 weeks give none,** since each week then scores 0.48. Likewise, "one or more peaks" matches 0, 10, 0, 10, … with 1.00 on 9 readings, and 0.68 on 11 or more.

**3. README.md's recipe for a staircase loses half of the steps, or all of them.**
- Input: `List.filled_by(50 * (steps + 1), at => F64(at / 50))`, with README.md's `step` shape and `time_scale: 100`.
- Right: every step. README.md says "This finds them all", and the only scale that it says to set for occurrences is `time_scale`.
- Seen: 11 steps give 11. **12 give 6, and 20 give 10,** at up to 0.95, with two steps taken as one rise. **40 give none.** With `value_scale: 1.0`, all are found. The scores follow the formulas, so it may be the advice that's wrong.

**4. With a comparison in a repeat, the quiet time between events takes minutes.**
- Input: 200,000 readings, with `tank`'s value where `at % 5000 < 200` and 0 elsewhere, plus `0.02 * rng.normal()`. Find the occurrences of `Shape.new([repeat([up, level, down.as_steep_as("up")], 1)])`, with `time_scale: 200`.
- Right: the 40 events, in seconds. The parts have limits, the repeat is the whole shape, and every event meets the comparison, so no warning applies. With an event in every 200 readings, the same shape does 1,000,000 in 15 s.
- Seen: the right 40, in **101 s**, against under 2 s without the comparison or without the repeat. I stopped such a record of 1,000,000 readings after **520 s**.

**5. Generous limits on duration take 7 minutes.**
- Input: `tank`, and the occurrences of a rise, a flat and a fall, each `.at_most(1000)`, with `time_scale: 200`.
- Right: 5,000 in under a minute. The last rule of NOTES.md promises that "if the parts have limits on duration", of any size, though the owner's ticket only asked it for 100. README.md says that time grows with the limit, which would make this about ten times 6 s.
- Seen: the right 5,000, in **426 s**. With limits of 500, it's 111 s.

**6. Giving a repeat a maximum makes it ten times slower.**
- Input: `tank`, and the occurrences of `Shape.new([repeat([up, level, down], 1, 100)])`, with `time_scale: 200`.
- Right: 5,000 in under a minute, by the same rule. README.md asks for a low maximum "unless it's the whole shape", and here it is.
- Seen: the right 5,000, in **132 s**. It takes 13 s with no maximum, and 14 s with one of 1,000.

**7. One comparison on a smooth curve of 365 readings takes 40 to 100 s. No amount is needed.**
- Input: `best_match` with `extent: :anywhere`, for t from 0 to 364. On the cooling curve `20 + 70·exp(-t/60)`, the shape is `Shape.of([flat().named("a"), rise(), flat().as_steep_as("a")])`. On `ln(t + 1)`, it's `Shape.new([repeat([rise().named("up").as_steep_as("up"), flat()], 2), once([fall()])])`.
- Right: about a second. README.md says that one comparison "can take half a second" on 365 readings that go against it, and the worst kind of repeat "several seconds". It only warns of minutes for two comparisons with wildcards.
- Seen: 0.40 in **42 s**, and 0.50 in **106 s**, against 2 and 3 ms without the comparisons. A ranking pays that for each such series. README.md's advice to limit the parts, here to 100, still leaves 22 s for the first.

### For the owner to decide
Both follow from README.md, but could hurt a user.
- **One bad reading hides every event, without warning.** The first 3,000 readings of `tank` have 15 occurrences of a rise, a flat and a fall. Set reading 1,000 to -9999, or just to 30, and they have none. `value_scale: 1.0` brings back all 15 beside the -9999.
- **A match anywhere can take a great many rounds, and be slow for it.** "A flat, then one or more peaks", with each part at most 100 and `time_scale: 200`, took 47 s and 400 MB on 50,000 readings of `tank` with noise of 0.02. It chose 130 rounds, for 0.949. A maximum of 4 gave 0.948 in 1 s.
