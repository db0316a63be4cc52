// Every rule that must always hold is checked here by brute force, on any request. tests/ has a
// file for each subject.

import random
import ./tests/requests { checked, random_grains, random_options }

test "any request is packed by the rules" (seed: u32) {
  var rng = random.new(seed)
  (sizes, box) = random_grains(edit rng, fewest: 0, most: 15)
  options = random_options(edit rng)
  _ = checked(sizes, box, options, seed)
}

test "the extremes of each range are packed by the rules" {
  length = each(1e-50, 1e49)
  walls: Walls = each(:solid, :wraparound)
  box = each(
    Container.rectangle(length, 2.0 * length, walls),
    Container.cuboid(length, length, length, walls),
    Container.cylinder(length, length, walls),
    Container.dish(4.0 * length, core: if walls is :solid { 1e-50 } else { length }),
  )
  sizes = each([1e308, 1e308, 5e307], [5e-324, 5e-324, 1e-323], [1.0, 1.0, 1e-8])
  options = each(
    Options { growth_speed: 1e-50, collision_budget: 1_000 },
    Options { growth_speed: 1e50, collision_budget: 1_000 },
    Options { target_density: 1e-300 },
  )

  _ = checked(sizes, box, options)
}
