import random

test "a window finds the first of its greatest totals, however it slides" (seed: Int) {
  var rng = random.new(seed)
  choices = [-F64.infinity(), -1.0, 0.0, 0.5, 2.0]
  totals = List.filled_by(30, _ => choices[rng.below(choices.size)])

  var window = Window.new(totals.size), low = totals.size, high = totals.size
  while high > 0 {
    high = max(high - rng.below(4), 0)
    low = max(min(low - rng.below(5), high), 0)
    best = totals[low..high].find_max_by(total => total).map(at => low + at)
    expect window.slide_to(totals, low, high).map(at => Int(at)) == best
  }
}
