import random { Rng }
import vectors { vec3 }

fn along_x(distance: F64, speed: F64, growth: F64) -> Approach {
  Approach {
    separation: vec3(distance, 0.0, 0.0),
    velocity: vec3(speed, 0.0, 0.0),
    reach: 1.0,
    growth,
  }
}

fn random_point(edit rng: Rng) -> Point { vec3(rng.normal(), rng.normal(), rng.normal()) }

fn Approach.gap_after(self, time: F64) -> F64 {
  (@separation + @velocity.scale(time)).length() - @reach - @growth * time
}

test "grains touch by moving, by growing, or by growing faster than they part" {
  expect along_x(3.0, -1.0, 0.0).time_to_touch() == 2.0
  expect along_x(3.0, 0.0, 0.5).time_to_touch() == 4.0
  expect along_x(3.0, -1.0, 1.0).time_to_touch() == 1.0
  expect along_x(3.0, 0.5, 1.0).time_to_touch() == 4.0
  expect along_x(3.0, 1.0, 1.0).time_to_touch() == F64.infinity()
}

test "an overlapping pair collides at once, unless it's already parting" {
  expect along_x(1.0 - 1e-15, -1.0, 0.1).time_to_touch() == 0.0
  expect along_x(1.0 - 1e-15, 0.05, 0.1).time_to_touch() == 0.0
  expect along_x(1.0 - 1e-15, 1.0, 0.1).time_to_touch() == F64.infinity()
}

test "a grazing pair doesn't collide twice at the same instant" {
  grazing = along_x(1.0 - 1e-15, 0.1, 0.1)
  expect grazing.time_to_touch() == 0.0

  parted = Approach { ..grazing, velocity: grazing.velocity + grazing.impulse().scale(2.0) }
  expect parted.time_to_touch() == F64.infinity()
}

test "a pair stays apart until its time, touches then, and parts after the bounce" (seed: u32) {
  var rng = random.new(seed)
  separation = random_point(edit rng)
  pair = Approach {
    separation,
    velocity: random_point(edit rng),
    reach: separation.length() * rng.float(),
    growth: 2.0 * rng.float(),
  }

  time = pair.time_to_touch()
  for step in 0..100 {
    expect pair.gap_after(min(time, 50.0) * F64(step) / 100.0) > 0.0
  }

  if time > 50.0 { return }
  expect pair.gap_after(time).is_near(0.0, 1e-9)

  touching = Approach {
    ..pair,
    separation: separation + pair.velocity.scale(time),
    reach: pair.reach + pair.growth * time,
  }

  parted = Approach { ..touching, velocity: pair.velocity + touching.impulse().scale(2.0) }
  expect parted.time_to_touch() == F64.infinity()
  expect parted.gap_after(1e-6).is_near(touching.gap_after(-1e-6), 1e-9)
}

test "a surface hits a wall only if it's closing in" {
  expect time_to_wall(1.0, 0.5) == 2.0 and time_to_wall(-1e-15, 0.5) == 0.0
  expect time_to_wall(1.0, 0.0) == F64.infinity() and time_to_wall(-1e-15, -0.5) == F64.infinity()
}

test "a center strays when it reaches its limit" (seed: u32) {
  var rng = random.new(seed)
  displacement = random_point(edit rng)
  velocity = random_point(edit rng)
  limit = displacement.length() + rng.float()
  time = time_to_stray(displacement, velocity, limit)
  expect time >= 0.0 and (displacement + velocity.scale(time)).length().is_near(limit, 1e-9)
  expect time_to_stray(displacement, velocity.scale(0.0), limit) == F64.infinity()
}

test "a center meets a circle by moving, by waiting, or on its far side" {
  (offset, still) = (vec3(3.0, 0.0, 0.0), Point.zero())
  expect time_to_outer_wall(offset, vec3(0.0, 2.0, 0.0), 5.0, 0.0) == 2.0
  expect time_to_outer_wall(offset, still, 5.0, 0.5).is_near(4.0, 1e-14)
  expect time_to_outer_wall(offset, vec3(-3.0, 0.0, 0.0), 5.0, 1.0).is_near(2.0, 1e-14)
  expect time_to_outer_wall(offset, still, 5.0, 0.0) == F64.infinity()
}

test "a center that's just outside a circle meets it at once, unless it's heading back in" {
  offset = vec3(1.0 + 1e-15, 0.0, 0.0)
  expect time_to_outer_wall(offset, vec3(1.0, 0.0, 0.0), 1.0, 0.0) == 0.0
  expect time_to_outer_wall(offset, vec3(-0.25, 0.0, 0.0), 1.0, 0.5) == 0.0
  expect time_to_outer_wall(offset, vec3(-1.0, 0.0, 0.0), 1.0, 0.0).is_near(2.0, 1e-14)
}

test "a center on the axis meets a circle that closes to a point" {
  expect time_to_outer_wall(Point.zero(), Point.zero(), 2.0, 0.5) == 4.0
  expect time_to_outer_wall(Point.zero(), vec3(1.0, 0.0, 0.0), each(0.0, -1e-16), 0.5) == 0.0
}

test "a center stays inside a circle until its time, and is on it then" (seed: u32) {
  var rng = random.new(seed)
  offset = random_point(edit rng).normalize_or_zero().scale([1e-9, 0.5, 1.0 - 1e-9][rng.below(3)])
  velocity = random_point(edit rng)
  growth = [1e-12, 0.1, 1.0, 1e12][rng.below(4)]
  time = time_to_outer_wall(offset, velocity, 1.0, growth)
  for step in 0..100 {
    earlier = time * F64(step) / 100.0
    expect (offset + velocity.scale(earlier)).length() < 1.0 - growth * earlier
  }

  expect (offset + velocity.scale(time)).length().is_near(1.0 - growth * time, 1e-14)
}
