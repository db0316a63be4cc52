// Ways to make a request and pack it, which the tests of `pack` share.

import random { Rng }
import vectors { vec3 }
import ../geometry/samples
import ../grains { Container, Options, Outcome, Packing, pack }
import ./brute_force

pub const square = Container.rectangle(1.0, 1.0, :solid)

// The middle of a dish or a square that's 10 across.
pub const middle = vec3(5.0, 5.0, 0.0)

pub fn equal(count: Size) -> List<F64> { List.filled(count, 1.0) }

// Returns from `fewest` to `most` sizes, and a container of each kind in turn.
pub fn random_grains(edit rng: Rng, fewest: Size, most: Size) -> (List<F64>, Container) {
  box = samples.random_container(each(samples.Kind.all), edit rng)
  count = fewest + rng.below(most - fewest + 1)
  (samples.random_sizes(edit rng, count), box)
}

pub fn random_options(edit rng: Rng) -> Options {
  Options {
    growth_speed: [0.02, 0.1, 1.0, 100.0][rng.below(4)],
    settling_speed: [0.001, 0.1, 100.0][rng.below(3)],
    target_density: if rng.chance(0.5) { 1.0 - rng.float() } else { none },
    collision_budget: [0, 1, 200, 5_000][rng.below(4)],
    jam_gap: [1e-12, 1e-8, 1e-3, 0.9][rng.below(4)],
    contact_gap: [1e-5, 0.01, 0.9][rng.below(3)],
  }
}

pub fn packed(
  sizes: [F64],
  box: Container,
  options: Options = Options {},
  seed: Int = 1,
) -> Packing {
  var rng = random.new(seed)
  pack(sizes, box, edit rng, options)
}

// Packs, and checks every rule by brute force.
pub fn checked(
  sizes: [F64],
  box: Container,
  options: Options = Options {},
  seed: Int = 1,
) -> Packing {
  packing = packed(sizes, box, options, seed)
  brute_force.expect_rules_hold(packing, sizes, box, options)
  packing
}

pub fn expect_end(packing: Packing, outcome: Outcome, largest_radius: F64, density: F64? = none) {
  expect packing.outcome == outcome and packing.largest_radius.is_near(largest_radius, 1e-5)
  if density is some(filled) { expect packing.density.is_near(filled, 1e-5) }
}

pub fn smallest_diameter(packing: Packing) -> F64 {
  2.0 * (packing.grains.map(grain => grain.radius).min() else panic("there are no grains"))
}
