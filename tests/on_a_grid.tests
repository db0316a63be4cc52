// What a grid step does: where the centers go, which targets are still reached, and what it costs.

import random
import vectors { vec3 }
import ../grains { Container, Options, Walls }
import ./requests {
  checked, equal, expect_end, middle, packed, random_grains, random_options, smallest_diameter,
}

test "any request is packed by the rules on a grid, and a fine one costs little" (seed: u32) {
  var rng = random.new(seed)
  (sizes, box) = random_grains(edit rng, fewest: 1, most: 15)
  plain_options = random_options(edit rng)
  plain = packed(sizes, box, plain_options, seed)

  share = [0.0199, 0.01, 0.99e-4, 1e-9, 1e-16, 1e-30][rng.below(6)]
  options = Options { ..plain_options, grid_step: share * smallest_diameter(plain) }
  packing = checked(sizes, box, options, seed)
  expect 0.9 * plain.density <= packing.density <= plain.density
  if share < 1e-4 { expect packing.density.is_near(plain.density, 0.001) }
}

test "the finest grid step is kept to in the smallest and the largest containers" {
  length = each(1e-46, 1.0, 1e49)
  walls: Walls = each(:solid, :wraparound)
  box = each(
    Container.cuboid(length, length, 2.0 * length, walls),
    Container.cylinder(length, length, walls, core: length / 4.0),
  )

  (sizes, options) = ([2.0, 1.0, 1.0], Options { target_density: 0.03, grid_step: 1e-50 })
  packing = checked(sizes, box, options)
  expect packing.outcome == :reached_target
}

test "one disk fills a square from the grid point in its middle" {
  box = Container.rectangle(10.0, 10.0, :solid)
  packing = checked([1.0], box, Options { grid_step: 0.01 }, each(0..5))
  expect_end(packing, :stopped_gaining, 5.0)
  expect packing.grains[0].center == middle and packing.density.is_near(0.785398, 1e-5)
}

test "four disks on a grid hold each other in a square" {
  box = Container.rectangle(4.0, 4.0, :solid)
  options = Options { grid_step: 0.001 }
  packing = checked(equal(4), box, options, each(0..5))
  expect_end(packing, :stopped_gaining, 1.0)
  expect packing.grains.map(grain => (grain.center.x, grain.center.y)).sorted()
    == [(1.0, 1.0), (1.0, 3.0), (3.0, 1.0), (3.0, 3.0)]
  expect packing.contacts.size == 4 and packing.wall_contacts.size == 8 and packing.rattlers == []
}

test "one ball on a grid is held by a cylinder and its ends" {
  box = Container.cylinder(2.0, 2.0, :solid)
  packing = checked([1.0], box, Options { grid_step: 0.001 }, each(0..5))
  expect_end(packing, :stopped_gaining, 1.0)
  expect packing.grains[0].center == vec3(1.0, 1.0, 1.0) and packing.density.is_near(0.666667, 1e-5)
  expect packing.wall_contacts.size == 3 and packing.rattlers == []
}

test "a thin gas is on the grid, whether it reaches its target or runs out of budget" {
  (sizes, box) = (equal(100), Container.rectangle(100.0, 100.0, :wraparound))
  options = Options { target_density: 0.05, grid_step: 0.000001 }
  expect_end(checked(sizes, box, options, each(0..5)), :reached_target, 1.261566)

  short = checked(sizes, box, Options { ..options, collision_budget: 20 })
  expect short.outcome == :out_of_budget and short.collisions == 20
}

test "a center goes to the grid point across a wraparound wall, if that's the nearest" {
  (seed, at, x, y) = each((16, 57, 0.0, 0.85), (42, 91, 3.92, 0.0))
  box = Container.rectangle(10.004, 10.004, :wraparound)
  center = packed(equal(100), box, Options { grid_step: 0.01 }, seed).grains[at].center
  expect center.x.is_near(x, 1e-5) and center.y.is_near(y, 1e-5)
}

test "a cylinder's grid is counted from the origin, and not from its axis" {
  sizes = equal(40) + List.filled(10, 2.0)
  box = Container.cylinder(100.0, 50.0, :wraparound, core: 20.0)
  options = Options { target_density: 0.02, grid_step: 0.00003 }
  expect_end(checked(sizes, box, options, each(0..5)), :reached_target, 4.932424)
}

test "a target that's within reach is reached on any grid" (seed: u32) {
  var rng = random.new(seed)
  (sizes, box) = random_grains(edit rng, fewest: 1, most: 15)
  fast = Options { growth_speed: 0.1, jam_gap: 1e-3 }
  jammed = packed(sizes, box, fast, seed)
  plain_options = Options { ..fast, target_density: (0.5 + 0.3 * rng.float()) * jammed.density }
  plain = packed(sizes, box, plain_options, seed)

  share = [0.0199, 0.01, 1e-3, 1e-16][rng.below(4)]
  options = Options { ..plain_options, grid_step: share * smallest_diameter(plain) }
  packing = checked(sizes, box, options, seed)
  expect packing.outcome == :reached_target and packing.density == plain.density
}

// Making that much room without settling would wedge some of these short of their target.
test "a coarse grid's target near a jam is reached, even with very fast growth" {
  (sizes, box) = (equal(30), Container.cuboid(1.0, 1.0, 1.0, :wraparound))
  (seed, fast) = (each(0..4), Options { growth_speed: 100.0, jam_gap: 1e-5 })
  jammed = packed(sizes, box, fast, seed)
  options = Options {
    ..fast,
    target_density: jammed.density - 0.01,
    grid_step: 0.005 * smallest_diameter(jammed),
  }

  expect packed(sizes, box, options, seed).outcome == :reached_target
}

// The middle of the square is 0.005 from the nearest grid line.
test "a target that only the grid puts out of reach isn't said to be reached" {
  box = Container.rectangle(10.01, 10.01, :solid)
  plain_options = Options { target_density: 0.785 }
  expect packed([1.0], box, plain_options).outcome == :reached_target
  options = Options { ..plain_options, grid_step: 0.01 }
  expect_end(checked([1.0], box, options, each(0..5)), :stopped_gaining, 5.0)
}

test "the growth that makes room for a grid is charged to the budget" {
  (sizes, box) = (equal(100), Container.cuboid(1.0, 1.0, 1.0, each(:solid, :wraparound)))
  plain = packed(sizes, box, Options { target_density: 0.45 })
  options = Options { target_density: 0.45, grid_step: smallest_diameter(plain) / 100.0 }
  free = packed(sizes, box, options)
  expect free.outcome == :reached_target and free.collisions > plain.collisions

  short =
    checked(sizes, box, Options { ..options, collision_budget: plain.collisions + each(0, 1) })
  expect short.outcome == :out_of_budget
}

test "a target in the thin gas is soon reached on a grid, however slow the speed" {
  (sizes, box) = (equal(2_000), Container.rectangle(1.0, 1.0, :wraparound))
  (growth_speed, target_density) = each((1e-9, 0.05), (1e-30, 0.049))
  slow = Options { growth_speed, target_density, collision_budget: 10_000 }

  // Some seeds fit the grid by luck, with no more growth.
  var extra_collisions = 0
  for seed in 0..4 {
    plain = packed(sizes, box, slow, seed)
    options = Options { ..slow, grid_step: smallest_diameter(plain) / 50.5 }
    packing = packed(sizes, box, options, seed)
    expect packing.outcome == :reached_target
    extra_collisions += packing.collisions - plain.collisions
  }

  expect 0 < extra_collisions < 500
}

// Adds a target that's reached just as the grains begin to settle. That's the worst for a grid,
// since a run with none has then paid nothing for the settling speed.
fn with_settling_target(sizes: [F64], box: Container, options: Options, seed: Int) -> Options {
  halted = packed(sizes, box, Options { ..options, settling_speed: 1e-50 }, seed)
  Options { ..options, target_density: (1.0 - 1e-9) * halted.density }
}

test "a fine grid takes about as long as none, however low the settling speed" (seed: u32) {
  var rng = random.new(seed)
  (sizes, box) = random_grains(edit rng, fewest: 2, most: 15)
  speeds = Options {
    growth_speed: [0.02, 0.1, 1.0][rng.below(3)],
    settling_speed: [1e-3, 1e-6, 1e-9][rng.below(3)],
  }

  plain_options = with_settling_target(sizes, box, speeds, seed)
  plain = packed(sizes, box, plain_options, seed)

  // A target that's right by a jam makes the run go on to it, which can take ten more stretches.
  options = Options {
    ..plain_options,
    grid_step: 0.99e-4 * smallest_diameter(plain),
    collision_budget: plain.collisions * 3 / 2 + 5_000,
  }

  packing = checked(sizes, box, options, seed)
  expect packing.outcome != :out_of_budget
}

test "a fine grid soon reaches a target that has room to spare, at any settling speed" {
  (sizes, box) = (equal(50), Container.cuboid(1.0, 1.0, 1.0, each(:solid, :wraparound)))
  speeds = Options { growth_speed: each(0.1, 1.0), settling_speed: each(1e-3, 1e-6, 1e-50) }
  plain_options = with_settling_target(sizes, box, speeds, 1)
  plain = packed(sizes, box, plain_options)
  options = Options {
    ..plain_options,
    grid_step: 0.99e-4 * smallest_diameter(plain),
    collision_budget: plain.collisions * 3 / 2,
  }

  packing = checked(sizes, box, options)
  expect packing.outcome == :reached_target
}
