# Reviews

## 2027-01-09, at b7054ad
I found no wrong answer and no panic. I found three searches that take minutes where seconds would do.

I tried 415,000 random cases against the model in tests/model.tests, as matches and as occurrences, and all agreed. They had up to four groups and 81 readings, with comparisons, context, amounts, gaps, many ties, times in nanoseconds and values on scales from 1e-9 to 1e12. I also timed about 45 shapes on drawn records and random walks, changing one thing at a time, and tried the gaps that README.md and NOTES.md name.

### Bugs
Times are from optimized builds. On this machine, README.md's "comparison that the events meet" takes 3 s, where it says 4 s. Bugs 1 and 3 use these:
```stet
(up, level, down) = (rise().named("up").at_most(100), flat().at_most(100), fall().at_most(100))
tank = List.filled_by(1_000_000, at => F64(min(at % 200 - 20, 180 - at % 200).clamp(0, 50)) / 50.0)
```
Both call `occurrences_in` on evenly spaced readings, with a least score of 0.85 and `Options { time_scale: 200 }`.

**1. Keeping small events out with an amount takes over 7 minutes, if the shape also has a comparison.**
- Input: `tank`, with every second event (readings 200 to 399, 600 to 799 and so on) halved in height. The shape is `Shape.of([up.by_at_least(0.8), level, down.as_steep_as("up")])`.
- Right: the 2,500 tall events, in under a minute. TICKET.md and the last rule of NOTES.md promise that for 5,000 events in 1,000,000 readings, with amounts. Their exceptions don't apply: there's no repeat, and every event, tall or short, falls exactly as steeply as it rises.
- Seen: the right 2,500, in **447 s**, or 185 s with normal noise of 0.02. It takes 3.6 s without the amount, and 2.5 s without the comparison.

**2. One smooth year of 365 readings takes over 2 minutes, if its rise falls short of the amount.**
- Input: `best_match` with `Options { extent: :anywhere }`, on the temperatures `10 - 9·cos(2π·t/365)` for t from 0 to 364. The shape is `Shape.of([rise().named("up").by_at_least(30.0), wildcard(), fall().as_steep_as("up")])`.
- Right: 0.50, in about a second at most. README.md says that one comparison on 365 readings takes 1 to 6 ms, or half a second on a series that goes against it. This series is symmetric, so it meets it.
- Seen: 0.50, in **141 s**. It takes under 1 ms without the amount. README.md's advice to limit the rise and the fall, here to 100 each, still leaves 57 s.
- Ordinary rankings meet this too. With an amount of 10, `search` took 67 s on 100 random walks of 365 standard normal steps, against 0.2 s with no amount. With 20, single walks took up to 18 s, and I stopped the 100 after five minutes.

**3. Marking two compared parts as context takes 2 minutes. No amount is needed.**
- Input: `tank`, and `Shape.of([up.as_context(), level, down.as_steep_as("up").as_context()])`.
- Right: 5,000 occurrences in under a minute, by the same rule in NOTES.md. The parts have limits, and every event meets the comparison.
- Seen: the right 5,000, in **122 s**, or 94 s with normal noise of 0.02. It takes 2.8 s without the marks, and 4.4 s without the comparison.

### For the owner to decide
These are all as documented, but could hurt a user.
- **A move that's plainly short of a large amount loses nothing.** A rise by at least 10,000,000 scores 1.00 on 0, 9,999,997, though nothing there is rounded. TICKET.md says that it earns nothing. This is the open question in NOTES.md.
- **A large constant can still take a score from 1 to 0.** A rise by at least 0.3 scores 1.00 on 0, 0.3, and 0.00 with 1e10 added. README.md warns of that, but rule 6 in NOTES.md doesn't have this exception.
- **A series can meet an amount that's more than its whole range,** since the fitted line overshoots. The year in bug 2 stays between 1 and 19, yet scores 1.00 with an amount of 20. Fifty readings of 0 and then fifty of 10 meet an amount of 14.
- **One round that falls short hardly shows.** Four rounds of a rise by at least 5 and a fall score 0.87 on 0, 10, 0, 10, 0, 1, 0, 10, 0. That's above the least score of 0.85 in README.md's examples.
- **A repeat with a maximum can miss the minute too.** "1 to 30 peaks, then a flat", with each part at most 100, took 326 s for 5,000 events of three peaks in 1,000,000 readings. README.md asks for a low maximum, but NOTES.md only excepts a repeat that has none.
- **A least score of 1 misses a perfect event.** A rise and a fall on 0, 1, 0 score 0.99995, which prints as 1.00.
