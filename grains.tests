import random
import vectors { vec3 }
import ./geometry/samples
import ./tests/requests { checked, equal, packed, random_grains, random_options, square }

test "any request is packed by the rules" (seed: u32) {
  var rng = random.new(seed)
  (sizes, box) = random_grains(edit rng, fewest: 0, most: 15)
  options = random_options(edit rng)
  _ = checked(sizes, box, options, seed)
}

test "the extremes of each range are packed by the rules" {
  length = each(1e-50, 1e49)
  walls: Walls = each(:solid, :wraparound)
  box = each(
    Container.rectangle(length, 2.0 * length, walls),
    Container.cuboid(length, length, length, walls),
    Container.cylinder(length, length, walls),
    Container.dish(4.0 * length, core: if walls is :solid { 1e-50 } else { length }),
  )
  sizes = each([1e308, 1e308, 5e307], [5e-324, 5e-324, 1e-323], [1.0, 1.0, 1e-8])
  options = each(
    Options { growth_speed: 1e-50, collision_budget: 1_000 },
    Options { growth_speed: 1e50, collision_budget: 1_000 },
    Options { target_density: 1e-300 },
  )

  _ = checked(sizes, box, options)
}

test "a target that's within reach is reached, however it rounds" (seed: u32) {
  var rng = random.new(seed)
  dimensions = 2 + rng.below(2)
  side = 10.0.pow(100.0 * rng.float() - 50.0)
  box = match (each(samples.Kind.all), dimensions) {
    (:box, 2) => Container.rectangle(side, side, :solid)
    (:box, _) => Container.cuboid(side, side, side, :wraparound)
    (:round, 2) => Container.dish(side)
    (:round, _) => Container.cylinder(side, side, :wraparound)
  }

  count = 1 + rng.below(30)
  sizes = samples.random_sizes(edit rng, count)
  target_density =
    0.3 * [rng.float(), 1e-100 * rng.float(), 1e-310 * rng.float(), 2e-323][rng.below(4)]
  packing = pack(sizes, box, edit rng, Options { target_density, growth_speed: 0.1 })
  expect packing.outcome == :reached_target
  expect packing.density <= target_density * (1.0 + 1e-12)
}

test "each of the three outcomes is reported" {
  sizes = [3.0, 2.0, 2.0, 1.0, 1.0]
  expect packed(sizes, square, Options { target_density: 0.5 }).outcome == :reached_target
  expect packed(sizes, square, Options { target_density: 0.99 }).outcome == :stopped_gaining
  expect packed(sizes, square, Options { collision_budget: 10 }).outcome == :out_of_budget
}

test "a budget that's just enough reaches the target, and one less doesn't" {
  sizes = [3.0, 2.0, 2.0, 1.0, 1.0]
  options = Options { target_density: 0.5 }
  free = packed(sizes, square, options)
  expect packed(sizes, square, Options { ..options, collision_budget: free.collisions }) == free
  short = packed(sizes, square, Options { ..options, collision_budget: free.collisions - 1 })
  expect short.outcome == :out_of_budget
}

test "a run has stopped gaining only if more budget would change nothing" (seed: u32) {
  var rng = random.new(seed)
  (sizes, box) = random_grains(edit rng, fewest: 1, most: 4)
  options = Options { growth_speed: [1e-30, 0.1, 100.0][rng.below(3)], settling_speed: 0.1 }
  free = packed(sizes, box, options, seed)
  expect free.outcome == :stopped_gaining
  expect packed(sizes, box, Options { ..options, collision_budget: free.collisions + 1 }, seed)
    == free

  if free.collisions == 0 { return }
  short =
    packed(sizes, box, Options { ..options, collision_budget: rng.below(free.collisions) }, seed)
  expect short.outcome == :out_of_budget and short.density <= free.density
}

test "a run that spends its whole budget says so, unless its grain spans the box" {
  slow = Options { growth_speed: 1e-30 }
  collision_budget = packed([1.0, 1.0, 1.0], square, slow).collisions
  expect packed([1.0, 1.0, 1.0], square, Options { ..slow, collision_budget }).outcome
    == :out_of_budget

  looped = Container.rectangle(1.0, 1.0, :wraparound)
  expect packed([1.0], looped, Options { collision_budget: 0 }).outcome == :stopped_gaining
}

test "the same random numbers give the same packing, and others another" {
  sizes = [3.0, 2.0, 2.0, 1.0, 1.0]
  options = Options { target_density: 0.5 }
  expect packed(sizes, square, options, 7) == packed(sizes, square, options, 7)
  expect packed(sizes, square, options, 7).grains != packed(sizes, square, options, 8).grains
}

test "no sizes give an empty container, on any grid or none" {
  options = Options { grid_step: each(none, 1e-50, 0.01, 1e50) }
  packing = packed([], each(square, Container.dish(10.0)), options)
  expect packing.grains.is_empty()
    and packing.density == 0.0
    and packing.outcome == :stopped_gaining
}

// The collisions are chaotic, so a change to one rounding would give other numbers.
test "a seed gives the packing that it always has in a box" {
  (box, collisions, x) = each(
    (Container.rectangle(3.0, 2.0, :solid), 10_070, 2.7419236349156324),
    (Container.cuboid(3.0, 2.0, 2.5, :solid), 9_848, 0.32979189779502216),
    (Container.rectangle(3.0, 2.0, :wraparound), 5_108, 2.727651965108971),
    (Container.cuboid(3.0, 2.0, 2.5, :wraparound), 114, 0.518248938015604),
  )

  options = Options { growth_speed: 0.1, settling_speed: 0.01 }
  packing = packed([3.0, 2.0, 2.0, 1.0, 1.0], box, options)
  expect packing.collisions == collisions and packing.grains[4].center.x == x
}

test "a seed gives the packing that it always has in a round container, or at a target" {
  (box, target_density, collisions, x) = each<(Container, F64?, Int, F64)>(
    (Container.dish(3.0, core: 0.5), none, 3_375, 2.5725179567997665),
    (Container.cylinder(3.0, 2.0, :wraparound), none, 8_349, 2.2075969641117905),
    (Container.dish(3.0, core: 0.5), 0.3, 62, 2.329402086320287),
    (Container.cylinder(3.0, 2.0, :wraparound), 0.3, 121, 1.0598312550372366),
    (Container.rectangle(3.0, 2.0, :solid), 0.3, 55, 2.249488317394848),
  )

  options = Options { growth_speed: 0.1, settling_speed: 0.01, target_density }
  packing = packed([3.0, 2.0, 2.0, 1.0, 1.0], box, options)
  expect packing.collisions == collisions and packing.grains[4].center.x == x
}

test "a run that spends its whole budget says so, if the grid stops its grains spanning the box" {
  (sizes, box) = (equal(20), Container.rectangle(1.0, 24.0, :wraparound))
  fast = Options { growth_speed: 1.0 }
  spent = Options { ..fast, collision_budget: packed(sizes, box, fast, 0).collisions }
  (grid_step, outcome) = each((1e-9, Outcome.stopped_gaining), (0.019, Outcome.out_of_budget))
  options = Options { ..spent, grid_step }
  packing = checked(sizes, box, options, 0)
  expect packing.outcome == outcome
}

fn is_at(grain: Grain, x: F64, y: F64, z: F64) -> Bool {
  (grain.center - vec3(x, y, z)).length() < 1e-5
}

test "a seed gives the packing that it always has on a grid, even if making room spends the budget" {
  (sizes, box) = (equal(100), Container.cuboid(10.0, 10.0, 10.0, :solid))
  plain = packed(sizes, box, Options { target_density: 0.45 })
  expect plain.outcome == :reached_target and plain.collisions == 37_843
  expect plain.largest_radius.is_near(1.024176, 1e-5)

  options = Options { target_density: 0.45, grid_step: 0.02 }
  gridded = packed(sizes, box, options)
  expect gridded.outcome == :reached_target and gridded.collisions == 39_786
  expect is_at(gridded.grains[0], 7.34, 8.9, 7.44)

  short = packed(sizes, box, Options { ..options, collision_budget: 38_000 })
  expect short.outcome == :out_of_budget and short.density.is_near(0.442596, 1e-5)
  expect is_at(short.grains[0], 7.66, 8.88, 7.2)
}

test "a seed gives the packing that it always has on a grid around a core" {
  sizes = List.filled(10, 2.0) + equal(40)
  box = Container.cylinder(10.0, 10.0, :wraparound, core: 2.0)
  packing = packed(sizes, box, Options { target_density: 0.5, grid_step: 0.01 })
  expect packing.outcome == :reached_target and packing.collisions == 20_077
  expect packing.largest_radius.is_near(1.817121, 1e-5)
  expect is_at(packing.grains[0], 5.53, 7.9, 7.92)
}
