import trends { Match, Options, Series, Shape }

pub fn match_of(shape: Shape, series: Series, options: Options = Options {}) -> Match {
  trends.best_match(shape, series, options) else panic("{series.name} should fit")
}
