import math { pi }
import random
import ../geometry/container

const brisk = Options {
  growth_speed: 0.03,
  settling_speed: 0.03,
  collision_budget: 1_000_000,
  jam_gap: 1e-7,
}

fn swell_equal(box: Container, count: Size, options: Options, seed: Int) -> Run {
  var rng = random.new(seed)
  swell(box, List.filled(count, 1.0), options, edit rng)
}

test "a few equal grains find their best known packings" {
  seed = each(0..3)
  square = Container.rectangle(1.0, 1.0, :solid)
  cube = Container.cuboid(1.0, 1.0, 1.0, :solid)
  expect swell_equal(square, 2, brisk, seed).scale.is_near(1.0 / (2.0 + 2.0.sqrt()), 1e-6)
  expect swell_equal(square, 4, brisk, seed).scale.is_near(0.25, 1e-6)
  expect swell_equal(cube, 2, brisk, seed).scale.is_near((3.0 - 3.0.sqrt()) / 4.0, 1e-6)
}

test "a lone grain grows until it spans the box, however slow the speed" {
  walls: container.Walls = each(:solid, :wraparound)
  swollen = swell_equal(
    Container.rectangle(3.0, 1.0, walls),
    1,
    Options { ..brisk, growth_speed: 1e-12 },
    1,
  )
  expect swollen.scale.is_near(0.5, 1e-6) and swollen.scale <= 0.5
  expect swollen.collisions < brisk.collision_budget
}

test "growth stops at the target" {
  box = Container.rectangle(2.0, 1.0, :wraparound)
  swollen = swell_equal(box, 20, Options { ..brisk, target_density: 0.5 }, 1)
  expect (20.0 * pi * swollen.scale * swollen.scale / 2.0).is_near(0.5, 1e-12)
}

test "the budget ends a run that grows too slowly to finish" {
  box = Container.cuboid(1.0, 1.0, 1.0, :wraparound)
  swollen = swell_equal(box, 5, Options { ..brisk, growth_speed: 1e-9, collision_budget: 500 }, 1)
  expect swollen.collisions == 500 and swollen.scale < 0.5
}
