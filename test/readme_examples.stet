// Packs the two requests that README.md shows, and compares them with what it says they print.

import grains { Container, Options }
import vectors { vec3 }
import ./checks { check, timed_pack }

fn main() {
  balls_in_a_cube()
  stones_around_a_bar()
}

fn balls_in_a_cube() {
  sizes = List.filled(50, 2.0) + List.filled(150, 1.0)
  packing = timed_pack("a cube", sizes, Container.cuboid(10.0, 10.0, 10.0, :solid), Options {})
  check(packing.outcome is :stopped_gaining and packing.density.to_fixed(3) == "0.581", "a jam")
  check(packing.contacts.size == 272 and packing.rattlers.size == 78, "the contacts and rattlers")
  for at, center in [vec3(4.45, 8.31, 3.45), vec3(2.77, 6.89, 6.37)] {
    grain = packing.grains[at]
    check((grain.center - center).length() < 0.01, "grain {at}'s center")
    check(grain.radius.to_fixed(3) == "1.263", "grain {at}'s radius")
  }
}

fn stones_around_a_bar() {
  sizes = List.filled(4_000, 4.0) + List.filled(500, 8.0) + List.filled(100, 16.0)
  mold = Container.cylinder(diameter: 100.0, height: 200.0, ends: :solid, core: 20.0)
  packing = timed_pack("a mold", sizes, mold, Options { target_density: 0.55, contact_gap: 0.01 })
  check(packing.wall_contacts.count(contact => contact.wall is :outer) == 99, "99 on the wall")
  check(packing.wall_contacts.count(contact => contact.wall is :core) == 25, "25 on the bar")
}
