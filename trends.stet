// Ranks numeric series against a described shape, such as a slow rise, a plateau and then a sharp
// fall, without needing an example curve.

pub module

import ./series

pub type Series = series.Series
pub type SeriesError = series.SeriesError
pub type SeriesProblem = series.SeriesProblem
