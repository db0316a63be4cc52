// Where the grains start, how fast they grow, and when they count as jammed.

import math { pi }
import random
import ../geometry/samples
import ../grains { Container, Options, Side }
import ./brute_force
import ./requests { checked, equal, packed, square }

test "grains start all over the box" {
  box = Container.cuboid(1.0, 3.0, 9.0, each(:solid, :wraparound))
  packing = packed(equal(1_000), box, Options { collision_budget: 0 })
  for axis in 0..3 {
    for quarter in 0..4 {
      count = packing.grains.count(
        grain => (4.0 * grain.center.component(axis) / box.side(axis).length).floor()
          == F64(quarter)
      )
      expect 200 <= count <= 300
    }
  }
}

test "grains start evenly all through a cylinder" {
  core: F64? = each(none, 6.0)
  box = Container.cylinder(10.0, 30.0, each(:solid, :wraparound), core)
  packing = packed(equal(1_000), box, Options { collision_budget: 0 })

  // Each is the share of the open space that's further in, further round, or lower.
  inner = (core else 0.0).powi(2) / 4.0
  shares = packing.grains.map(grain => {
    out = samples.off_axis(box, grain.center)
    inward = (out.length_squared() - inner) / (25.0 - inner)
    [inward, 0.5 + out.y.atan2(out.x) / (2.0 * pi), grain.center.z / 30.0]
  })

  for way in 0..3 {
    for quarter in 0..4 {
      expect 200 <= shares.count(share => (4.0 * share[way]).floor() == F64(quarter)) <= 300
    }
  }
}

// Such a grain used to hit its wall at time 0, so that a budget of 0 left every radius at 0.
test "a random number of exactly 0 doesn't start a grain on a wall" {
  seed = -0x3C6E_F372_FE94_F82A
  var rng = random.new(seed)
  expect rng.float() == 0.0

  box = each(
    square,
    Container.cuboid(1.0, 1.0, 1.0, :solid),
    Container.dish(1.0),
    Container.dish(1.0, core: 0.5),
    Container.cylinder(1.0, 1.0, :solid, core: 0.3),
  )

  sizes = equal(each(1, 3))
  options = Options { collision_budget: 0 }
  _ = checked(sizes, box, options, seed)
}

// Enskog's theory says how often equal grains collide in a wraparound box with sides of 1.
fn collision_rate(box: Container, count: Int, diameter: F64, density: F64) -> F64 {
  crowded_width = if box.z is none {
    diameter * (1.0 - 7.0 / 16.0 * density) / (1.0 - density).powi(2)
  } else {
    2.0 * diameter * diameter * (1.0 - density / 2.0) / (1.0 - density).powi(3)
  }

  pi.sqrt() * F64(count * count) * crowded_width
}

// The count of collisions serves as a clock.
test "grains widen at the growth speed, however slow" {
  speed = each(1e-12, 1e-9, 1e-6, 1e-4, 0.003, 0.03)
  box = each(
    Container.rectangle(1.0, 1.0, :wraparound),
    Container.cuboid(1.0, 1.0, 1.0, :wraparound),
  )
  sizes = equal(100)
  early = packed(sizes, box, Options { growth_speed: speed, collision_budget: 200 })
  late = packed(sizes, box, Options { growth_speed: speed, collision_budget: 1_200 })

  diameter = early.largest_radius + late.largest_radius
  rate = collision_rate(box, sizes.size, diameter, (early.density + late.density) / 2.0)
  time = F64(late.collisions - early.collisions) / rate
  expect (2.0 * (late.largest_radius - early.largest_radius) / time).is_near(speed, 0.1 * speed)
}

test "the settling speed plays no part until the grains are within a percent of a jam" {
  sizes = [1.0, 1.0, 1.0, 1.0]
  options = Options { target_density: pi / 4.0 * 0.99 * 0.99 }
  expect packed(sizes, square, Options { ..options, settling_speed: each(1e-30, 1.0) })
    == packed(sizes, square, options)
}

// Returns how many collisions it takes two disks to go from a rough jam to a fine one. That has to
// be many stretches, since a jam is only noticed at the end of one.
fn cost_of_settling(growth_speed: F64, settling_speed: F64) -> F64 {
  options = Options { growth_speed, settling_speed }
  rough = packed([1.0, 1.0], square, Options { ..options, jam_gap: 1e-4 })
  fine = packed([1.0, 1.0], square, Options { ..options, jam_gap: 1e-8 })
  F64(fine.collisions - rough.collisions)
}

test "near a jam, growth goes at the slower of the two speeds" {
  (growth_speed, settling_speed) = each((0.1, 1e-4), (0.1, 0.003), (0.003, 0.1))
  slowdown = cost_of_settling(growth_speed, settling_speed) / cost_of_settling(0.1, 0.001)
  expect (slowdown * min(growth_speed, settling_speed)).is_near(0.001, 1e-4)
}

test "a jam leaves gaps of about the jam gap" {
  jam_gap = each(0.01, 1e-4, 1e-6, 1e-10, 1e-12)
  packing = packed([1.0, 1.0, 1.0, 1.0], square, Options { jam_gap })
  expect packing.outcome == :stopped_gaining
  expect jam_gap < 1.0 - packing.largest_radius / 0.25 < 4.0 * jam_gap
}

// Such a run used to go on swelling while every move was rounded away, until grains overlapped.
test "a jam gap that's finer than rounding still ends the run" {
  box = each(Container.rectangle(19.8, 32.7, :solid), Container.dish(32.7, core: 9.8))
  sizes = List.filled_by(100, at => (3.0 * F64(at) / 100.0).exp2())
  options = Options {
    growth_speed: 1.0,
    settling_speed: 0.1,
    jam_gap: 1e-300,
    collision_budget: 150_000,
  }

  packing = packed(sizes, box, options)
  expect packing.outcome == :stopped_gaining
  brute_force.expect_no_overlap(packing.grains, box, packing.tolerance)
}

test "growth that's too slow to change a radius stops, with no budget" {
  expect packed([1.0, 1.0, 1.0], square, Options { growth_speed: 1e-30 }).outcome
    == :stopped_gaining
}

test "the short flights of very fast growth aren't mistaken for a jam" {
  speed = each(1e3, 1e12, 1e50)
  options = Options { growth_speed: speed, settling_speed: speed, target_density: 0.7 }
  box = Container.rectangle(1.0, 1.0, :wraparound)
  sizes = equal(50)
  expect packed(sizes, box, options).outcome == :reached_target

  // A run that gave up early would leave hardly any grains touching.
  jammed = packed(sizes, box, Options { ..options, target_density: none })
  expect jammed.contacts.size >= sizes.size
}

test "a high settling speed can stop short of a jam, and a finer jam gap goes on" {
  (sizes, options) = (equal(7), Options { growth_speed: 1.0, settling_speed: 1.0 })
  early = packed(sizes, square, options, 5208)
  expect early.outcome == :stopped_gaining and early.density.is_near(0.611, 0.001)
  expect packed(sizes, square, Options { ..options, jam_gap: 1e-14 }, 5208).density
    .is_near(0.635, 0.001)
}

test "such an early stop can lose a target, and a finer jam gap reaches it" {
  sizes = List.filled(8, 10.0) + equal(80)
  box = Container { ..square, x: Side { length: 1.0, walls: :wraparound } }
  options = Options { growth_speed: 1.0, settling_speed: 0.1, target_density: 0.78 }
  early = packed(sizes, box, options, 3_000_660)
  expect early.outcome == :stopped_gaining and early.density.is_near(0.767947, 1e-5)
  expect packed(sizes, box, Options { ..options, jam_gap: 1e-14 }, 3_000_660).outcome
    == :reached_target
}
