// Which outcome a run reports, and how the target and the budget decide it.

import random
import ../geometry/samples
import ../grains { Container, Options, Outcome, pack }
import ./requests { checked, equal, packed, random_grains, square }

test "each of the three outcomes is reported" {
  sizes = [3.0, 2.0, 2.0, 1.0, 1.0]
  expect packed(sizes, square, Options { target_density: 0.5 }).outcome == :reached_target
  expect packed(sizes, square, Options { target_density: 0.99 }).outcome == :stopped_gaining
  expect packed(sizes, square, Options { collision_budget: 10 }).outcome == :out_of_budget
}

test "no sizes give an empty container, on any grid or none" {
  options = Options { grid_step: each(none, 1e-50, 0.01, 1e50) }
  packing = packed([], each(square, Container.dish(10.0)), options)
  expect packing.grains.is_empty()
    and packing.density == 0.0
    and packing.outcome == :stopped_gaining
}

test "a target that's within reach is reached, however it rounds" (seed: u32) {
  var rng = random.new(seed)
  dimensions = 2 + rng.below(2)
  side = 10.0.pow(100.0 * rng.float() - 50.0)
  box = match (each(samples.Kind.all), dimensions) {
    (:box, 2) => Container.rectangle(side, side, :solid)
    (:box, _) => Container.cuboid(side, side, side, :wraparound)
    (:round, 2) => Container.dish(side)
    (:round, _) => Container.cylinder(side, side, :wraparound)
  }

  count = 1 + rng.below(30)
  sizes = samples.random_sizes(edit rng, count)
  target_density =
    0.3 * [rng.float(), 1e-100 * rng.float(), 1e-310 * rng.float(), 2e-323][rng.below(4)]
  packing = pack(sizes, box, edit rng, Options { target_density, growth_speed: 0.1 })
  expect packing.outcome == :reached_target
  expect packing.density <= target_density * (1.0 + 1e-12)
}

test "a budget that's just enough reaches the target, and one less doesn't" {
  sizes = [3.0, 2.0, 2.0, 1.0, 1.0]
  options = Options { target_density: 0.5 }
  free = packed(sizes, square, options)
  expect packed(sizes, square, Options { ..options, collision_budget: free.collisions }) == free
  short = packed(sizes, square, Options { ..options, collision_budget: free.collisions - 1 })
  expect short.outcome == :out_of_budget
}

test "a run has stopped gaining only if more budget would change nothing" (seed: u32) {
  var rng = random.new(seed)
  (sizes, box) = random_grains(edit rng, fewest: 1, most: 4)
  options = Options { growth_speed: [1e-30, 0.1, 100.0][rng.below(3)], settling_speed: 0.1 }
  free = packed(sizes, box, options, seed)
  expect free.outcome == :stopped_gaining
  expect packed(sizes, box, Options { ..options, collision_budget: free.collisions + 1 }, seed)
    == free

  if free.collisions == 0 { return }
  short =
    packed(sizes, box, Options { ..options, collision_budget: rng.below(free.collisions) }, seed)
  expect short.outcome == :out_of_budget and short.density <= free.density
}

test "a run that spends its whole budget says so, unless its grain spans the container" {
  slow = Options { growth_speed: 1e-30 }
  collision_budget = packed([1.0, 1.0, 1.0], square, slow).collisions
  expect packed([1.0, 1.0, 1.0], square, Options { ..slow, collision_budget }).outcome
    == :out_of_budget

  looped = Container.rectangle(1.0, 1.0, :wraparound)
  expect packed([1.0], looped, Options { collision_budget: 0 }).outcome == :stopped_gaining
}

test "a run that spends its whole budget says so, if the grid shrinks grains that spanned" {
  (sizes, box) = (equal(20), Container.rectangle(1.0, 24.0, :wraparound))
  fast = Options { growth_speed: 1.0 }
  spent = Options { ..fast, collision_budget: packed(sizes, box, fast, 0).collisions }
  (grid_step, outcome) = each((1e-9, Outcome.stopped_gaining), (0.019, Outcome.out_of_budget))
  options = Options { ..spent, grid_step }
  packing = checked(sizes, box, options, 0)
  expect packing.outcome == outcome
}
