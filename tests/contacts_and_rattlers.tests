// Which grains touch and which are loose, mostly in small packings whose answers geometry gives.

import math { pi }
import random
import ../grains { Container, Options, Packing, Wall, WallContact, Walls }
import ./requests { checked, equal, expect_end, middle, packed, square }

fn grains_touching(packing: Packing, wall: Wall) -> List<Int> {
  packing.wall_contacts.filter(contact => contact.wall == wall).map(contact => contact.grain)
}

test "a lone grain is held only by solid walls on every side" {
  expect packed([1.0], square).rattlers == []
  expect packed([1.0], Container.rectangle(2.0, 1.0, :solid)).rattlers == [0]
  expect packed([1.0], Container.rectangle(1.0, 1.0, :wraparound)).rattlers == [0]
}

test "four disks jam in a square, and a speck rattles between them" {
  packing = packed([1.0, 1.0, 0.05, 1.0, 1.0], square, Options {}, each(1..4))
  expect packing.outcome == :stopped_gaining and packing.grains[0].radius.is_near(0.25, 1e-6)
  expect packing.contacts.size == 4 and packing.wall_contacts.size == 8
  expect packing.rattlers == [2]
}

test "the contact gap decides which grains are held, and moves none of them" {
  sizes = [1.0, 1.0, 1.0, 1.0]
  (contact_gap, is_held) = each((0.0, false), (1e-12, false), (1e-6, true), (1.0, true))
  jammed = packed(sizes, square, Options { contact_gap })
  expect jammed.rattlers.size == if is_held { 0 } else { 4 }
  expect jammed.grains == packed(sizes, square).grains

  // These are 1% short of touching, so only a wide gap holds them.
  options = Options { target_density: pi / 4.0 * 0.99 * 0.99, contact_gap }
  expect checked(sizes, square, options).rattlers.size == if contact_gap == 1.0 { 0 } else { 4 }
}

test "two disks in a wraparound square meet on four sides, and hold each other" {
  packing = checked(equal(2), Container.rectangle(10.0, 10.0, :wraparound))
  expect_end(packing, :stopped_gaining, 3.535534, density: 0.785398)
  expect packing.contacts.map(contact => (contact.first, contact.second)) == List.filled(4, (0, 1))
  expect packing.rattlers == []
}

// Maxwell's count says that a rigid frame needs more contacts than it has ways to move.
test "even fast growth settles into a frame that's rigid" {
  set_time_limit(120s)
  walls: Walls = each(:solid, :wraparound)
  box = each(Container.rectangle(1.0, 1.0, walls), Container.cuboid(1.0, 1.0, 1.0, walls))
  sizes = List.filled_by(20, at => 1.0 + F64(at) / 40.0)
  options = Options { growth_speed: 0.1 }
  packing = checked(sizes, box, options)

  loose = packing.rattlers
  held_count = sizes.size - loose.size
  expect packing.outcome == :stopped_gaining and held_count >= 12

  firm_count = packing.contacts.count(
    contact => not loose.has(contact.first) and not loose.has(contact.second)
  ) + packing.wall_contacts.count(contact => not loose.has(contact.grain))

  // Sliding all together through wraparound walls isn't a way to move.
  ways = box.dimensions() * if walls is :solid { held_count } else { held_count - 1 }
  expect firm_count > ways
}

test "one disk fills a dish, and is held all the way round" {
  packing = checked(equal(1), Container.dish(10.0), seed: each(0..20))
  expect_end(packing, :stopped_gaining, 5.0, density: 1.0)
  expect (packing.grains[0].center - middle).length() < 1e-5
  expect packing.wall_contacts.size == 1 and packing.rattlers == []
  expect packing.tolerance.is_near(1e-11, 1e-26)
}

test "two equal disks jam in a dish, and its curve holds them" {
  packing = checked(equal(2), Container.dish(10.0), seed: each(0..3))
  expect_end(packing, :stopped_gaining, 2.5, density: 0.5)
  expect packing.contacts.size == 1 and packing.wall_contacts.size == 2
  expect packing.rattlers == []
}

test "two disks jam across a dish, and a third rattles beside them" {
  packing = checked([4.0, 2.0, 1.0], Container.dish(9.0), seed: each(0..3))
  expect_end(packing, :stopped_gaining, 3.0)
  expect packing.rattlers == [2]
}

test "three disks in a dish hold each other against its wall" {
  packing = checked(equal(3), Container.dish(10.0), seed: each(0..3))
  expect_end(packing, :stopped_gaining, 2.320508, density: 0.646171)
  expect packing.contacts.size == 3 and grains_touching(packing, :outer) == [0, 1, 2]
  expect packing.rattlers == []
  for WallContact { grain, direction, .. } in packing.wall_contacts {
    expect (direction - (packing.grains[grain].center - middle).normalize_or_zero()).length() < 1e-5
  }
}

test "seven disks jam round the wall of a dish, and an eighth rattles inside them" {
  packing = checked(equal(8), Container.dish(10.0))
  expect_end(packing, :stopped_gaining, 1.512967, density: 0.732502)
  expect packing.contacts.size == 7 and packing.wall_contacts.size == 7
  expect packing.rattlers.size == 1
}

test "twelve disks span a ring, and are free to go round it" {
  packing = checked(equal(12), Container.dish(10.0, core: 6.0), seed: each(0..3))
  expect_end(packing, :stopped_gaining, 1.0, density: 0.75)
  all = List.filled_by(12, at => at)
  expect grains_touching(packing, :outer) == all and grains_touching(packing, :core) == all
  expect packing.rattlers == all
  for WallContact { grain, wall, direction, .. } in packing.wall_contacts {
    inward = (middle - packing.grains[grain].center).normalize_or_zero()
    if wall is :core { expect (direction - inward).length() < 1e-5 }
  }
}

test "three grains that span a ring are free to go round it, even between two ends" {
  (box, density, walls_each) = each(
    (Container.dish(10.0, core: 6.0), 0.1875, 2),
    (Container.cylinder(10.0, 2.0, :solid, core: 6.0), 0.125, 4),
  )

  packing = checked(equal(3), box, seed: each(0..3))
  expect_end(packing, :stopped_gaining, 1.0, density)
  expect packing.wall_contacts.size == 3 * walls_each and packing.rattlers == [0, 1, 2]
}

test "thirteen disks in that ring jam against its outer wall" {
  packing = checked(equal(13), Container.dish(10.0, core: 6.0), seed: each(0..3))
  expect_end(packing, :stopped_gaining, 0.965515, density: 0.757429)
  expect packing.contacts.size == 13 and grains_touching(packing, :outer).size == 13
  expect grains_touching(packing, :core) == [] and packing.rattlers == []
}

test "two balls jam in opposite corners of a cylinder, and its curve holds them" {
  packing = checked(equal(2), Container.cylinder(10.0, 10.0, :solid))
  expect_end(packing, :stopped_gaining, 2.928932, density: 0.268013)
  expect packing.contacts.size == 1 and packing.wall_contacts.size == 4
  expect packing.rattlers == []
}

test "five balls as wide as a cylinder are free to slide along it" {
  packing = checked(equal(5), Container.cylinder(1.0, 10.0, :solid), seed: each(0..3))
  expect_end(packing, :stopped_gaining, 0.5, density: 0.333333)
  expect grains_touching(packing, :outer) == [0, 1, 2, 3, 4]
  expect packing.rattlers == [0, 1, 2, 3, 4]
}

test "balls that fill a cylinder from end to end are held" {
  packing = checked(equal(3), Container.cylinder(1.0, 3.0, :solid), seed: each(0..3))
  expect_end(packing, :stopped_gaining, 0.5, density: 0.666667)
  expect packing.rattlers == []
}

test "ten balls jam in a zigzag from end to end of a tube, and its curve holds them" {
  packing = checked(equal(10), Container.cylinder(10.0, 80.0, :solid), seed: each(1, 2))
  expect_end(packing, :stopped_gaining, 4.091846, density: 0.456737)
  expect packing.contacts.size == 9 and packing.wall_contacts.size == 12
  expect packing.rattlers == []
}

test "ten balls jam in a zigzag round an endless tube, and its curve holds them" {
  (sizes, box) = (equal(10), Container.cylinder(10.0, 80.0, :wraparound))
  packing = checked(sizes, box)
  expect packing.outcome == :stopped_gaining and packing.contacts.size == 10
  expect packing.rattlers == []
}

// An odd count has to twist to meet itself through wraparound ends.
test "no ball of a jammed zigzag is loose, in a tube from 1.1 to 1.8 balls wide" {
  (width, count) = (each(1.1, 1.45, 1.8), each(4, 5))
  ends: Walls = each(:solid, :wraparound)
  rise = (1.0 - (width - 1.0).powi(2)).sqrt()
  height = if ends is :solid { 1.0 + F64(count - 1) * rise } else { F64(count) * rise }
  (sizes, box) = (equal(count), Container.cylinder(width, height, ends))
  packing = checked(sizes, box)
  expect packing.outcome == :stopped_gaining and packing.rattlers == []
}

test "a few grains that jam in a narrow round container are judged by the rules" (seed: u32) {
  var rng = random.new(seed)
  count = 2 + rng.below(4)
  sizes = List.filled_by(count, _ => 1.0 + rng.float())
  (ends, height) = (rng.choice(Walls.all) else :solid, F64(count) * (0.2 + 0.6 * rng.float()))
  box = if rng.chance(0.3) { Container.dish(1.0) } else { Container.cylinder(1.0, height, ends) }
  options = Options {
    growth_speed: 0.1,
    settling_speed: 0.03,
    jam_gap: [1e-8, 1e-6, 1e-4][rng.below(3)],
    contact_gap: [1e-3, 0.1][rng.below(2)],
  }

  _ = checked(sizes, box, options, seed)
}
