// Finds matches, and describes them in a form that a test can spell out.

import trends { Match, Occurrence, Options, Series, Shape }

pub fn match_of(shape: Shape, series: Series, options: Options = Options {}) -> Match {
  trends.best_match(shape, series, options) else panic("{series.name} should fit")
}

pub fn summary(found: Match) -> Text { "{found.score.to_fixed(2)} at {found.breakpoints()}" }

pub fn segment_scores(found: Match) -> Text {
  found.segments.map(segment => segment.score.to_fixed(2)).join(" ")
}

// The summary of each, in the order given.
pub fn summaries(found: [Occurrence]) -> List<Text> {
  found.map(it => "{it.score.to_fixed(2)} at {it.breakpoints()}")
}
