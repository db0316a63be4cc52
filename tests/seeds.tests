// A seed repeats its packing, and gives the same one from one version to the next.

import vectors { vec3 }
import ../grains { Container, Grain, Options }
import ./requests { equal, packed, square }

test "the same random numbers give the same packing, and others another" {
  sizes = [3.0, 2.0, 2.0, 1.0, 1.0]
  options = Options { target_density: 0.5 }
  expect packed(sizes, square, options, 7) == packed(sizes, square, options, 7)
  expect packed(sizes, square, options, 7).grains != packed(sizes, square, options, 8).grains
}

// The collisions are chaotic, so a change to one rounding would give other numbers.
test "a seed gives the packing that it always has in a box" {
  (box, collisions, x) = each(
    (Container.rectangle(3.0, 2.0, :solid), 10_070, 2.7419236349156324),
    (Container.cuboid(3.0, 2.0, 2.5, :solid), 9_848, 0.32979189779502216),
    (Container.rectangle(3.0, 2.0, :wraparound), 5_108, 2.727651965108971),
    (Container.cuboid(3.0, 2.0, 2.5, :wraparound), 114, 0.518248938015604),
  )

  options = Options { growth_speed: 0.1, settling_speed: 0.01 }
  packing = packed([3.0, 2.0, 2.0, 1.0, 1.0], box, options)
  expect packing.collisions == collisions and packing.grains[4].center.x == x
}

test "a seed gives the packing that it always has in a round container, or at a target" {
  (box, target_density, collisions, x) = each<(Container, F64?, Int, F64)>(
    (Container.dish(3.0, core: 0.5), none, 3_375, 2.5725179567997665),
    (Container.cylinder(3.0, 2.0, :wraparound), none, 8_349, 2.2075969641117905),
    (Container.dish(3.0, core: 0.5), 0.3, 62, 2.329402086320287),
    (Container.cylinder(3.0, 2.0, :wraparound), 0.3, 121, 1.0598312550372366),
    (Container.rectangle(3.0, 2.0, :solid), 0.3, 55, 2.249488317394848),
  )

  options = Options { growth_speed: 0.1, settling_speed: 0.01, target_density }
  packing = packed([3.0, 2.0, 2.0, 1.0, 1.0], box, options)
  expect packing.collisions == collisions and packing.grains[4].center.x == x
}

fn is_at(grain: Grain, x: F64, y: F64, z: F64) -> Bool {
  (grain.center - vec3(x, y, z)).length() < 1e-5
}

test "a seed gives the packing that it always has on a grid, even if making room spends the budget" {
  (sizes, box) = (equal(100), Container.cuboid(10.0, 10.0, 10.0, :solid))
  plain = packed(sizes, box, Options { target_density: 0.45 })
  expect plain.outcome == :reached_target and plain.collisions == 37_843
  expect plain.largest_radius.is_near(1.024176, 1e-5)

  options = Options { target_density: 0.45, grid_step: 0.02 }
  gridded = packed(sizes, box, options)
  expect gridded.outcome == :reached_target and gridded.collisions == 39_786
  expect is_at(gridded.grains[0], 7.34, 8.9, 7.44)

  short = packed(sizes, box, Options { ..options, collision_budget: 38_000 })
  expect short.outcome == :out_of_budget and short.density.is_near(0.442596, 1e-5)
  expect is_at(short.grains[0], 7.66, 8.88, 7.2)
}

test "a seed gives the packing that it always has on a grid around a core" {
  sizes = List.filled(10, 2.0) + equal(40)
  box = Container.cylinder(10.0, 10.0, :wraparound, core: 2.0)
  packing = packed(sizes, box, Options { target_density: 0.5, grid_step: 0.01 })
  expect packing.outcome == :reached_target and packing.collisions == 20_077
  expect packing.largest_radius.is_near(1.817121, 1e-5)
  expect is_at(packing.grains[0], 5.53, 7.9, 7.92)
}
