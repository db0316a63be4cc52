// Packs realistic numbers of grains, and compares the results with what's known about such
// packings.

import grains { Container, Options, Packing }
import math { pi }
import random

fn main() {
  equal_balls_reach_random_close_packing()
  mixed_disks_jam_at_their_known_density()
  graded_aggregate_reaches_its_target()
  slow_growth_lets_equal_disks_crystallize()
  slow_growth_leaves_sand_evenly_spread()
  concrete_fills_a_test_cylinder()
  equal_balls_jam_in_an_endless_column()
  a_thin_gas_stays_even_in_a_dish()
  a_long_tube_needs_a_low_settling_speed()
}

fn equal_balls_reach_random_close_packing() {
  box = Container.cuboid(1.0, 1.0, 1.0, :wraparound)
  packing = timed_pack("equal balls", List.filled(300, 1.0), box, Options {})
  check(packing.outcome is :stopped_gaining and 0.63 < packing.density < 0.66, "about 64% full")
  check(1 <= packing.rattlers.size <= 24, "a few percent loose")
  check(contacts_per_held_grain(packing).is_near(6.0, 0.1), "six contacts each")
}

fn mixed_disks_jam_at_their_known_density() {
  box = Container.rectangle(1.0, 1.0, :wraparound)
  sizes = List.filled_by(400, at => if at % 2 == 0 { 1.0 } else { 1.4 })
  packing = timed_pack("mixed disks", sizes, box, Options {})
  check(packing.outcome is :stopped_gaining and 0.835 < packing.density < 0.855, "about 84% full")
  check(1 <= packing.rattlers.size <= 40, "a few percent loose")
  check(contacts_per_held_grain(packing).is_near(4.0, 0.1), "four contacts each")
}

// The sizes span 20 to 1, and the box is a slab with a solid floor and lid.
fn graded_aggregate_reaches_its_target() {
  floor_and_lid = grains.Side { length: 1.0, walls: :solid }
  box = Container { ..Container.rectangle(2.0, 2.0, :wraparound), z: floor_and_lid }
  sizes = List.filled_by(10_000, at => F64(at + 6).pow(-0.4))
  packing =
    timed_pack("graded aggregate", sizes, box, Options { target_density: 0.6, contact_gap: 0.05 })
  check(packing.outcome is :reached_target, "the target")
}

// This box has just the shape for a honeycomb of 56 disks, which fills 90.7% of it, or 89.0% if it
// forms askew. Fast growth finds one only now and then, and otherwise jams at about 84%.
fn slow_growth_lets_equal_disks_crystallize() {
  check(crystals_in_six_runs(0.001) == 6, "a crystal from every slow run")
  check(crystals_in_six_runs(1.0) <= 3, "few crystals from fast runs")
}

fn crystals_in_six_runs(growth_speed: F64) -> Int {
  box = Container.rectangle(7.0, 8.0 * 0.75.sqrt(), :wraparound)
  options = Options { growth_speed, jam_gap: 1e-5 }
  var rng = random.new(1)
  packings = List.filled_by(6, _ => grains.pack(List.filled(56, 1.0), box, edit rng, options))
  packings.count(packing => packing.density > 0.885)
}

// A stone that widens faster than the sand moves heaps it up, or drives it off. The low target
// leaves the sand no time to spread out again.
fn slow_growth_leaves_sand_evenly_spread() {
  box = Container.rectangle(1.0, 1.0, :wraparound)
  sizes = List.filled_by(5_001, at => if at == 0 { 100.0 } else { 1.0 })
  options = Options { growth_speed: 0.001, target_density: 0.05 }
  packing = timed_pack("a stone in sand", sizes, box, options)

  // Chance alone changes the count in this ring by about 7%.
  stone = packing.grains[0]
  (inner, outer) = (stone.radius, 1.5 * stone.radius)
  count = packing.grains[1..].count(sand => {
    apart = sand.center - stone.center
    shortest(apart.x, box.x).hypot(shortest(apart.y, box.y)) < outer
  })

  fair_share = 5_000.0 * pi * (outer * outer - inner * inner) / (1.0 - pi * inner * inner)
  crowding = F64(count) / fair_share
  check(
    crowding.is_near(1.0, 0.25),
    "even sand by the stone, not {crowding.to_fixed(2)} times that",
  )
}

fn concrete_fills_a_test_cylinder() {
  sizes = List.filled(4_000, 4.0) + List.filled(500, 8.0) + List.filled(100, 16.0)
  options = Options { target_density: 0.55 }
  for (core, radius) in [(none, 9.714128), (some(20.0), 9.582840)] {
    box = Container.cylinder(100.0, 200.0, :solid, core)
    packing = timed_pack("concrete", sizes, box, options)
    check(packing.outcome is :reached_target, "the target")
    check(packing.largest_radius.is_near(radius, 1e-5), "a largest radius of {radius}")
    check(packing.tolerance.is_near(2e-10, 1e-25), "a tolerance of 2e-10")

    short =
      timed_pack("concrete, cut short", sizes, box, Options { ..options, collision_budget: 1_000 })
    check(short.outcome is :out_of_budget and short.collisions == 1_000, "the whole budget spent")
  }
}

fn equal_balls_jam_in_an_endless_column() {
  box = Container.cylinder(10.0, 10.0, :wraparound)
  packing = timed_pack("a column", List.filled(1_000, 1.0), box, Options {})
  check(packing.outcome is :stopped_gaining and 0.58 < packing.density < 0.65, "about 60% full")
  check(packing.rattlers.size < 200, "under a fifth loose")
  check(not packing.wall_contacts.is_empty(), "balls that rest on the wall")
  check(packing.wall_contacts.all(contact => contact.wall is :outer), "no wall but the outer one")

  heights = packing.grains.map(grain => grain.center.z)
  check(
    packing.contacts.any(contact => (heights[contact.first] - heights[contact.second]).abs() > 5.0),
    "contacts across the ends",
  )
}

fn a_thin_gas_stays_even_in_a_dish() {
  options = Options { target_density: 0.05 }
  packing = timed_pack("a thin gas", List.filled(10_000, 1.0), Container.dish(10.0), options)
  check(packing.outcome is :reached_target, "the target")
  check(packing.largest_radius.is_near(0.011180, 1e-5), "a radius of 0.011180")

  count = packing.grains.count(grain => (grain.center.x - 5.0).hypot(grain.center.y - 5.0) < 2.5)
  check(2_300 <= count <= 2_700, "a quarter of the disks in a quarter of the dish")
}

// README.md gives this limit.
fn a_long_tube_needs_a_low_settling_speed() {
  (sizes, box) = (List.filled(1_000, 1.0), Container.cylinder(1.5, 866.0, :solid))
  options = Options { growth_speed: 0.1, target_density: 0.335 }
  hasty = Options { ..options, settling_speed: 0.01 }
  early = timed_pack("a long tube", sizes, box, hasty)
  check(
    early.outcome is :stopped_gaining and early.density.is_near(0.328410, 1e-5),
    "an early stop",
  )
  check(early.rattlers.size == 585, "585 loose")

  finer = timed_pack("a finer jam gap", sizes, box, Options { ..hasty, jam_gap: 1e-14 })
  check(finer.outcome is :stopped_gaining and finer.density.is_near(0.328410, 1e-5), "no gain")

  slower = timed_pack("a lower settling speed", sizes, box, options)
  check(slower.outcome is :reached_target, "the target")
}

fn timed_pack(name: Str, sizes: [F64], box: Container, options: Options) -> Packing {
  var rng = random.new(1)
  start = Clock.monotonic()
  packing = grains.pack(sizes, box, edit rng, options)
  Console.print("{name}: density {packing.density.to_fixed(4)} in {Clock.monotonic() - start}")
  check(packing.grains.size == sizes.size, "every grain")
  check_every_pair(packing, box, options.contact_gap)
  if box.shape is :round(core) { check_round_walls(packing, box, core) }
  packing
}

fn check_round_walls(packing: Packing, box: Container, core: F64?) {
  middle = box.x.length / 2.0
  for grain in packing.grains {
    (center, margin) = (grain.center, grain.radius - packing.tolerance)
    off_axis = (center.x - middle).hypot(center.y - middle)
    check(off_axis + margin <= middle, "nothing through the outer wall")
    if core is some(width) {
      check(off_axis - margin >= width / 2.0, "nothing in the core")
    }

    if box.z is some(side) and side.walls is :solid {
      check(margin <= center.z <= side.length - margin, "nothing through an end")
    }
  }
}

// Tries every pair, each by its nearest image, for an overlap or a near contact.
fn check_every_pair(packing: Packing, box: Container, contact_gap: F64) {
  var near = List<(Int, Int)>()
  for first, one in packing.grains {
    for second in first + 1..packing.grains.size {
      other = packing.grains[second]
      apart = other.center - one.center
      (x, y) = (shortest(apart.x, box.x), shortest(apart.y, box.y))
      z = if box.z is some(side) { shortest(apart.z, side) } else { 0.0 }
      (distance, reach) = ((x * x + y * y + z * z).sqrt(), one.radius + other.radius)
      check(reach - distance <= packing.tolerance, "no overlap")
      if distance <= reach * (1.0 + contact_gap) { near.push((first, second)) }
    }
  }

  listed = packing.contacts.map(contact => (contact.first, contact.second))
  check(listed == near, "each near contact once")
}

fn shortest(step: F64, side: grains.Side) -> F64 {
  if side.walls is :solid { step.abs() } else { min(step.abs(), side.length - step.abs()) }
}

fn contacts_per_held_grain(packing: Packing) -> F64 {
  loose = Set.of(packing.rattlers)
  firm = packing.contacts.count(
    contact => not loose.has(contact.first) and not loose.has(contact.second)
  )
  2.0 * F64(firm) / F64(packing.grains.size - loose.size)
}

fn check(holds: Bool, expected: Str) {
  if not holds { fail Unexpected { expected } }
}

data Unexpected { expected: Text }
