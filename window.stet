// The greatest total in a window that slides toward the start of a list, in constant time for each
// total that it passes.

pub type Window {
  low: Size,  // Where it starts.
  // The positions that may yet be the best, in order. Each has a greater total than the one before.
  contenders: Deque<Size> = Deque(),
}

// A window that's past the end of a list of this size.
pub fn Window.new(size: Size) -> Window { Window { low: size } }

// Moves to `totals[low..high]`, and returns the first position there that has the greatest total.
// Neither end may move up, and a total can't change once the window has reached it.
pub fn Window.slide_to(edit self, totals: [F64], low: Size, high: Size) -> Size? {
  require low <= @low

  for at in reverse low..@low {
    while @contenders.first() is some(next) and totals[next] <= totals[at] {
      @contenders.pop_front()
    }

    @contenders.push_front(at)
  }

  @low = low
  while @contenders.last() is some(last) and last >= high { @contenders.pop_back() }
  @contenders.last()
}
