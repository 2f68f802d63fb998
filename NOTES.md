# Notes

## Open questions
None.

## Rules that must always hold
1. A match's segments are consecutive, and come in the order that I described, each repeated as often as I allowed.
2. Every segment obeys its limits on duration.
3. No segment bridges a gap that's longer than I allowed.
4. A series is left out if it can't fit, and only then.
5. No other division of a series scores better than the one that I'm given, and better series come first.
6. Adding a constant to a series doesn't change its score beyond rounding. One exception is a series that varies only by rounding error, with no `value_scale`, since the addition can make it constant. The other is readings of over a billion times an amount, whose rounding can leave a move short of it.
7. Comparisons are as I wrote them, with my factors, and every one counts.
8. Each segment's line is the least-squares line through its readings, in the series' own units.
9. Each part that I wrote has an equal share of the score, however often it's repeated.
10. No two cores in a series overlap, and each occurrence is the best that the earlier ones left room for.
11. No occurrence is missed: short of my limit, no division with its core clear of theirs reaches my least score.
12. Every occurrence, with its context, obeys rules 1 to 3, and is judged on the whole series' chart.
13. A move that falls short of my amount by a millionth of it or more earns its part nothing, and one that reaches it loses nothing. One that's short by less may score. A move is the smaller of its line's change and its readings' span, so a segment whose readings span that much less than my amount earns nothing. Rules 5, 10 and 11 hold with the amounts counted.
14. A noise that I state is the only noise allowed for. Rules 5, 6, 10 and 11 hold with it counted.

## Other rules
- A shape covers the whole series by default.
- A comparison is a preference that lowers a score, and never leaves a series out.
- A search is exact, and has no limit on its time or memory.
- Any variation fills the chart unless `value_scale` is set, even one that's only rounding error.
- Repeats don't nest. To repeat a part a fixed number of times inside a repeat, list it that many times.
- A shape has to require at least one rise, fall or flat, since a match of only wildcards would have no score.
- A wildcard can't be empty. To make one optional, write `repeat([wildcard()], 0, 1)`.
- A comparison is written on the later of its two parts, and neither may be a wildcard.
- Comparisons that contradict each other are accepted, and the part's score pays for whichever it misses.
- Two level segments are as steep as each other, and neither is steeper or gentler by any factor above 1.
- A comparison with no earlier segment costs nothing, so the best division may avoid one by leaving out an optional part, or by taking just one round.
- Where a comparison is missed, the best division may move its breakpoints off the corners to come closer to meeting it.
- A repeat takes the number of rounds that gives the best score, and not the most. With `:anywhere`, that's often its minimum.
- Series that tie stay in the order given. Where a series' divisions tie to within rounding, any of them may be returned. That margin grows with the number of readings and parts, and is under 1e-12 for three parts on 365 readings.
- A series with fewer than two readings is left out.
- A series whose range is over 1e100 times `value_scale` fails the search, since its sums would overflow.
- Two cores may share an end reading. Context may overlap any part of another occurrence.
- Context is only at a shape's start or end, and never in a group that may take more than one round. A shape has to require a rise, fall or flat outside it.
- The mark for context changes no answer of `search` or `best_match`, and `extent` changes no occurrence.
- Rounds start afresh in each occurrence, and a comparison never reaches into another.
- Of occurrences that differ only in the wildcards at their ends, the shortest is taken, counting its context. So an optional wildcard there is left out unless the rest needs it.
- Occurrences come best first, then in the order of their series, and then by their cores' starts. A score equal to the least counts.
- Raising the least score only leaves out the occurrences below it, and changes none of the rest. So a division that ties with the least to within rounding may still keep out one that overlaps it.
- A least score outside 0 to 1, or a limit below 1, fails even with no series.
- Of two amounts on a part, only the later one is checked, so a bad one that's replaced isn't refused.
- 5,000 events in 1,000,000 readings take under a minute if each part is limited to 100 readings or fewer, with or without amounts, and with comparisons that the events meet. That doesn't cover a repeat with a high maximum, or one with no maximum beside other parts.
- A series of 365 readings takes a few seconds at most if a part that it compares with falls short of its amount.
- These are still slow, and README.md has their times: longer limits, a repeat with a high maximum, events that go against a comparison, two comparisons that overlap across wildcards, and comparing with a part that's in a repeat. That last is slow on a smooth curve, or if the part falls short and there are two comparisons or a factor near 1. The two promises above don't cover those.
