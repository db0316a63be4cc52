// Packs realistic numbers of grains in dishes and cylinders.

import grains { Container, Options }
import ./checks { check, timed_pack }

fn main() {
  concrete_fills_a_test_cylinder()
  equal_balls_jam_in_an_endless_column()
  a_thin_gas_stays_even_in_a_dish()
  a_long_tube_needs_a_low_settling_speed()
}

fn concrete_fills_a_test_cylinder() {
  sizes = List.filled(4_000, 4.0) + List.filled(500, 8.0) + List.filled(100, 16.0)
  options = Options { target_density: 0.55 }
  for (core, radius) in [(none, 9.714128), (some(20.0), 9.582840)] {
    box = Container.cylinder(100.0, 200.0, :solid, core)
    packing = timed_pack("concrete", sizes, box, options)
    check(packing.outcome is :reached_target, "the target")
    check(packing.largest_radius.is_near(radius, 1e-5), "a largest radius of {radius}")
    check(packing.tolerance.is_near(2e-10, 1e-25), "a tolerance of 2e-10")

    short =
      timed_pack("concrete, cut short", sizes, box, Options { ..options, collision_budget: 1_000 })
    check(short.outcome is :out_of_budget and short.collisions == 1_000, "the whole budget spent")
  }
}

fn equal_balls_jam_in_an_endless_column() {
  box = Container.cylinder(10.0, 10.0, :wraparound)
  packing = timed_pack("a column", List.filled(1_000, 1.0), box, Options {})
  check(packing.outcome is :stopped_gaining and 0.58 < packing.density < 0.65, "about 60% full")
  check(packing.rattlers.size < 200, "under a fifth loose")
  check(not packing.wall_contacts.is_empty(), "balls that rest on the wall")
  check(packing.wall_contacts.all(contact => contact.wall is :outer), "no wall but the outer one")

  heights = packing.grains.map(grain => grain.center.z)
  check(
    packing.contacts.any(contact => (heights[contact.first] - heights[contact.second]).abs() > 5.0),
    "contacts across the ends",
  )
}

fn a_thin_gas_stays_even_in_a_dish() {
  options = Options { target_density: 0.05 }
  packing = timed_pack("a thin gas", List.filled(10_000, 1.0), Container.dish(10.0), options)
  check(packing.outcome is :reached_target, "the target")
  check(packing.largest_radius.is_near(0.011180, 1e-5), "a radius of 0.011180")

  count = packing.grains.count(grain => (grain.center.x - 5.0).hypot(grain.center.y - 5.0) < 2.5)
  check(2_300 <= count <= 2_700, "a quarter of the disks in a quarter of the dish")
}

// README.md gives this limit.
fn a_long_tube_needs_a_low_settling_speed() {
  (sizes, box) = (List.filled(1_000, 1.0), Container.cylinder(1.5, 866.0, :solid))
  options = Options { growth_speed: 0.1, target_density: 0.335 }
  hasty = Options { ..options, settling_speed: 0.01 }
  early = timed_pack("a long tube", sizes, box, hasty)
  check(
    early.outcome is :stopped_gaining and early.density.is_near(0.328410, 1e-5),
    "an early stop",
  )
  check(early.rattlers.size == 585, "585 loose")

  finer = timed_pack("a finer jam gap", sizes, box, Options { ..hasty, jam_gap: 1e-14 })
  check(finer.outcome is :stopped_gaining and finer.density.is_near(0.328410, 1e-5), "no gain")

  slower = timed_pack("a lower settling speed", sizes, box, options)
  check(slower.outcome is :reached_target, "the target")
}
