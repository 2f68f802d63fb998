// The order in which a search's stages are tried. Each is slower and surer than the one before, and
// is the quicker for having that one's total to beat.

import ./shape { Shape }

// `greedy` takes the piece with the best outlook each time. `frontier` carries several partial
// divisions forward, so that it can look ahead to their comparisons.
pub type Stage = greedy | frontier(Effort)

// `rough` keeps just the leader on each frontier, so it may miss the best division. `exact` keeps
// every partial division that could still win.
pub type Effort = rough | exact

const all_stages: List<Stage> = [Stage.greedy] + Effort.all.map(effort => Stage.frontier(effort))

// Without comparisons, the greedy stage is sure to find the best total, so it's the only one.
pub fn in_order(shape: Shape) -> [Stage] {
  if shape.has_comparisons() { all_stages } else { all_stages[..1] }
}
