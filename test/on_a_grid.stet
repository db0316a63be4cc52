// Packs realistic numbers of grains on a fine grid, and compares each run with one that has none.

import grains { Container, Options, Packing }
import ./checks { check, timed_pack }

fn main() {
  many_balls_reach_their_target()
  a_jam_keeps_its_frame()
  a_low_settling_speed_costs_a_fine_grid_nothing()
}

fn many_balls_reach_their_target() {
  box = Container.cylinder(100.0, 50.0, :wraparound, core: 20.0)
  sizes = List.filled_by(20_000, at => if at % 5 == 0 { 2.0 } else { 1.0 })
  options = Options { growth_speed: 0.1, target_density: 0.55 }
  (plain, gridded) = pack_both(sizes, box, options, 0.99e-4)
  check(gridded.outcome is :reached_target, "the target")
  check(gridded.collisions > plain.collisions, "some growth to make room for the grid")
}

// README.md advises a step of a tenth of the contact gap.
fn a_jam_keeps_its_frame() {
  box = Container.cuboid(1.0, 1.0, 1.0, :wraparound)
  (plain, gridded) = pack_both(List.filled(300, 1.0), box, Options {}, 1e-5)
  check(gridded.outcome is :stopped_gaining, "a jam")
  check(gridded.rattlers == plain.rattlers, "the same loose grains")
}

fn a_low_settling_speed_costs_a_fine_grid_nothing() {
  (sizes, box) = (List.filled(500, 1.0), Container.cuboid(10.0, 10.0, 10.0, :wraparound))
  for (target_density, collisions) in [
    (0.6305, 327_349),
    (0.6308, 328_567),
    (0.6311, 330_065),
    (0.6314, 331_775),
  ] {
    options = Options { growth_speed: 0.1, settling_speed: 1e-6, target_density }
    plain = timed_pack("no grid", sizes, box, options)
    check(plain.collisions == collisions, "{collisions} collisions with no grid")

    gridded = timed_pack("a fine grid", sizes, box, Options { ..options, grid_step: 1e-4 })
    check(gridded.outcome is :reached_target, "the target")
    check(gridded.collisions <= collisions * 3 / 2, "at most half as many collisions again")
    if target_density == 0.6311 { check(gridded.collisions == 330_757, "330,757 collisions") }
  }
}

// Packs with no step, and then with one that's this share of the smallest grain's diameter.
fn pack_both(sizes: [F64], box: Container, options: Options, share: F64) -> (Packing, Packing) {
  plain = timed_pack("no grid", sizes, box, options)
  step = share * 2.0 * (plain.grains.map(grain => grain.radius).min() else panic("no grains"))
  gridded = timed_pack("a fine grid", sizes, box, Options { ..options, grid_step: step })
  check(gridded.density.is_near(plain.density, 0.001), "nearly the same density")
  check(gridded.collisions <= plain.collisions * 101 / 100, "hardly more collisions")
  (plain, gridded)
}
