// What the scripts in this folder share. They can't import the helpers in a .tests file.

import grains { Container, Options, Packing }
import random

// Packs with seed 1, prints how long that took, and checks the packing by brute force.
pub fn timed_pack(name: Str, sizes: [F64], box: Container, options: Options) -> Packing {
  var rng = random.new(1)
  start = Clock.monotonic()
  packing = grains.pack(sizes, box, edit rng, options)
  Console.print("{name}: density {packing.density.to_fixed(5)} in {Clock.monotonic() - start}")
  check(packing.grains.size == sizes.size, "every grain")
  check_every_pair(packing, box, options.contact_gap)
  if box.shape is :round(core) { check_round_walls(packing, box, core) }
  if options.grid_step is some(step) { check_on_grid(packing, step) }
  packing
}

fn check_round_walls(packing: Packing, box: Container, core: F64?) {
  middle = box.x.length / 2.0
  for grain in packing.grains {
    (center, margin) = (grain.center, grain.radius - packing.tolerance)
    off_axis = (center.x - middle).hypot(center.y - middle)
    check(off_axis + margin <= middle, "nothing through the outer wall")
    if core is some(width) {
      check(off_axis - margin >= width / 2.0, "nothing in the core")
    }

    if box.z is some(side) and side.walls is :solid {
      check(margin <= center.z <= side.length - margin, "nothing through an end")
    }
  }
}

// Tries every pair, each by its nearest image, for an overlap or a near contact.
fn check_every_pair(packing: Packing, box: Container, contact_gap: F64) {
  var near = List<(Int, Int)>()
  for first, one in packing.grains {
    for second in first + 1..packing.grains.size {
      other = packing.grains[second]
      apart = other.center - one.center
      (x, y) = (shortest(apart.x, box.x), shortest(apart.y, box.y))
      z = if box.z is some(side) { shortest(apart.z, side) } else { 0.0 }
      (distance, reach) = ((x * x + y * y + z * z).sqrt(), one.radius + other.radius)
      check(reach - distance <= packing.tolerance, "no overlap")
      if distance <= reach * (1.0 + contact_gap) { near.push((first, second)) }
    }
  }

  listed = packing.contacts.map(contact => (contact.first, contact.second))
  check(listed == near, "each near contact once")
}

pub fn shortest(step: F64, side: grains.Side) -> F64 {
  if side.walls is :solid { step.abs() } else { min(step.abs(), side.length - step.abs()) }
}

fn check_on_grid(packing: Packing, step: F64) {
  for grain in packing.grains {
    for axis in 0..3 {
      steps = grain.center.component(axis) / step
      check(steps.is_near(steps.round(), 1e-6), "every center on the grid")
    }
  }
}

pub fn check(holds: Bool, expected: Str) {
  if not holds { fail Unexpected { expected } }
}

pub data Unexpected { expected: Text }
