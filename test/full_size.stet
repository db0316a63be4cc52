// Packs realistic numbers of grains in boxes, and compares the results with what's known about such
// packings.

import grains { Container, Options, Packing }
import math { pi }
import random
import ./checks { check, shortest, timed_pack }

fn main() {
  equal_balls_reach_random_close_packing()
  mixed_disks_jam_at_their_known_density()
  graded_aggregate_reaches_its_target()
  slow_growth_lets_equal_disks_crystallize()
  slow_growth_leaves_sand_evenly_spread()
}

fn equal_balls_reach_random_close_packing() {
  box = Container.cuboid(1.0, 1.0, 1.0, :wraparound)
  packing = timed_pack("equal balls", List.filled(300, 1.0), box, Options {})
  check(packing.outcome is :stopped_gaining and 0.63 < packing.density < 0.66, "about 64% full")
  check(1 <= packing.rattlers.size <= 24, "a few percent loose")
  check(contacts_per_held_grain(packing).is_near(6.0, 0.1), "six contacts each")
}

fn mixed_disks_jam_at_their_known_density() {
  box = Container.rectangle(1.0, 1.0, :wraparound)
  sizes = List.filled_by(400, at => if at % 2 == 0 { 1.0 } else { 1.4 })
  packing = timed_pack("mixed disks", sizes, box, Options {})
  check(packing.outcome is :stopped_gaining and 0.835 < packing.density < 0.855, "about 84% full")
  check(1 <= packing.rattlers.size <= 40, "a few percent loose")
  check(contacts_per_held_grain(packing).is_near(4.0, 0.1), "four contacts each")
}

// The sizes span 20 to 1, and the box is a slab with a solid floor and lid.
fn graded_aggregate_reaches_its_target() {
  floor_and_lid = grains.Side { length: 1.0, walls: :solid }
  box = Container { ..Container.rectangle(2.0, 2.0, :wraparound), z: floor_and_lid }
  sizes = List.filled_by(10_000, at => F64(at + 6).pow(-0.4))
  packing =
    timed_pack("graded aggregate", sizes, box, Options { target_density: 0.6, contact_gap: 0.05 })
  check(packing.outcome is :reached_target, "the target")
}

// This box has just the shape for a honeycomb of 56 disks, which fills 90.7% of it, or 89.0% if it
// forms askew. Fast growth finds one only now and then, and otherwise jams at about 84%.
fn slow_growth_lets_equal_disks_crystallize() {
  check(crystals_in_six_runs(0.001) == 6, "a crystal from every slow run")
  check(crystals_in_six_runs(1.0) <= 3, "few crystals from fast runs")
}

fn crystals_in_six_runs(growth_speed: F64) -> Int {
  box = Container.rectangle(7.0, 8.0 * 0.75.sqrt(), :wraparound)
  options = Options { growth_speed, jam_gap: 1e-5 }
  var rng = random.new(1)
  packings = List.filled_by(6, _ => grains.pack(List.filled(56, 1.0), box, edit rng, options))
  packings.count(packing => packing.density > 0.885)
}

// A stone that widens faster than the sand moves heaps it up, or drives it off. The low target
// leaves the sand no time to spread out again.
fn slow_growth_leaves_sand_evenly_spread() {
  box = Container.rectangle(1.0, 1.0, :wraparound)
  sizes = List.filled_by(5_001, at => if at == 0 { 100.0 } else { 1.0 })
  options = Options { growth_speed: 0.001, target_density: 0.05 }
  packing = timed_pack("a stone in sand", sizes, box, options)

  // Chance alone changes the count in this ring by about 7%.
  stone = packing.grains[0]
  (inner, outer) = (stone.radius, 1.5 * stone.radius)
  count = packing.grains[1..].count(sand => {
    apart = sand.center - stone.center
    shortest(apart.x, box.x).hypot(shortest(apart.y, box.y)) < outer
  })

  fair_share = 5_000.0 * pi * (outer * outer - inner * inner) / (1.0 - pi * inner * inner)
  crowding = F64(count) / fair_share
  check(
    crowding.is_near(1.0, 0.25),
    "even sand by the stone, not {crowding.to_fixed(2)} times that",
  )
}

fn contacts_per_held_grain(packing: Packing) -> F64 {
  loose = Set.of(packing.rattlers)
  firm = packing.contacts.count(
    contact => not loose.has(contact.first) and not loose.has(contact.second)
  )
  2.0 * F64(firm) / F64(packing.grains.size - loose.size)
}
