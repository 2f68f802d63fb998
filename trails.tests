import random
import ./plan { Lane, Step }
import ./shape { Block, Shape }
import ./trends { fall, once, repeat, rise }

test "on any path through a plan, a link's uses weigh no more than `weighted_uses` says" (
  seed: Int,
) {
  var rng = random.new(seed)
  later = repeat([fall().named("down").steeper_than(each("up", "down")), rise()], 1)
  shape = Shape.new([once([rise().named("up")]), later])
  link = shape.links[0]

  fewest = 1 + rng.below(3)
  block = Block { ..shape.blocks[1], min_rounds: fewest, max_rounds: fewest + rng.below(4) }
  lanes = [fewest, block.max_rounds].map(rounds => Lane { block, weight: 1.0 / F64(rounds) })
  plan = Plan.of_lanes(shape, 99, :whole, [[Lane { block: shape.blocks[0] }], lanes])

  var path: List<Step> = [plan.steps[plan.starts[0]]]
  while rng.choice(path[path.size - 1].next) is some(next) { path.push(plan.steps[next]) }

  for at, step in path {
    if step.part < link.other { continue }  // There's nothing to read yet.

    rest = path[at + 1..]
    replaced = rest.find_where(it => it.part == link.other) else (rest.size - 1)
    uses = rest[..replaced + 1].filter(it => it.part == link.part).sum(it => it.weight)
    expect uses <= weighted_uses(plan, link, step.part) + 1e-12
  }
}
