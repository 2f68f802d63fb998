# Notes

## Open questions
None.

## Rules that must always hold
1. The segments of a match, or of an occurrence with its context, are consecutive, and come in the order that I described, each repeated as often as I allowed. Each obeys its limits on duration, and bridges no gap that's longer than I allowed.
2. A series is left out if it can't fit, and only then.
3. No other division of a series scores better than the one that I'm given, and better series come first.
4. No two cores in a series overlap. Each occurrence is the best that the earlier ones left, judged on the whole series' chart. None is missed: short of my limit, no division with its core clear of theirs reaches my least score.
5. Each segment's line is the least-squares line through its readings, in the series' own units.
6. Each part that I wrote has an equal share of the score, however often it's repeated.
7. Comparisons are as I wrote them, with my factors, and every one counts.
8. A move is the smaller of its line's change and its readings' range. One that falls short of my amount by a millionth of it or more earns its part nothing, and one that reaches it loses nothing. One that's short by less may score. Rules 3 and 4 hold with the amounts counted.
9. A noise that I state is the only noise allowed for. Rules 3, 4 and 10 hold with it counted.
10. Adding a constant to a series doesn't change its score beyond rounding. The exceptions are a series that varies only by rounding error, with no `value_scale`, and readings of over a billion times an amount.

## Other rules
- A shape has to require at least one rise, fall or flat, since a match of only wildcards would have no score.
- Repeats don't nest. To repeat a part a fixed number of times inside a repeat, list it that many times.
- A repeat takes the number of rounds that gives the best score, and not the most. With `:anywhere`, that's often its minimum.
- A wildcard can't be empty, but `repeat([wildcard()], 0, 1)` is an optional one. At an occurrence's end, that's left out unless the rest needs it, since the shortest occurrence is taken, counting its context.
- A comparison is written on the later of its two parts, and neither may be a wildcard. Those that contradict each other are accepted, and the part's score pays for whichever it misses.
- Two level segments are as steep as each other, and neither is steeper or gentler by any factor above 1.
- The best division may move its breakpoints off the corners to come closer to meeting a comparison. It may also avoid one, by leaving out an optional part or by taking just one round.
- Rounds start afresh in each occurrence, and a comparison never reaches into another.
- Of two amounts on a part, a bad one that's replaced isn't refused.
- Where a series' divisions tie to within rounding, any of them may be returned. That margin grows with the number of readings and parts, and is under 1e-12 for three parts on 365 readings.
- Raising the least score only leaves out the occurrences below it, and changes none of the rest. So a division that ties with the least to within rounding may still keep out one that overlaps it.
- A series whose range is over 1e100 times `value_scale` fails the search, since its sums would overflow.
