# Notes

## Open questions
- **Does a shape describe the whole series, or a stretch of it?** The spec says "the division of each series", so by default it's the whole. A series with a gap that's too long is then left out, since some segment would have to bridge it. `extent: :anywhere` looks for the shape in any stretch instead.
- **Is a comparison of steepness a limit or a preference?** Here it's a preference, which lowers a part's score. The spec doesn't list it among the things that a match has to obey. And if it were a limit, rounding could tip a near tie, so that adding a constant would drop a series from the results.

## Rules that must always hold
1. A match's segments are consecutive, and come in the order that I described, each repeated as often as I allowed.
2. Every segment obeys its limits on duration.
3. No segment bridges a gap that's longer than I allowed.
4. A series is left out if it can't fit, and only then.
5. No other division of a series scores better than the one that I'm given, and better series come first.
6. Adding a constant to a series doesn't change its score beyond rounding.
