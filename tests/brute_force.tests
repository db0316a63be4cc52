// Judges a packing by trying every grain against every other, and against every wall.

import math { pi }
import vectors { vec3 }
import ../geometry/container { Point }
import ../geometry/samples
import ../grains { Contact, Container, End, Grain, Options, Packing, Side, Wall, WallContact }

// Checks a packing against the rules in NOTES.md, by brute force.
pub fn expect_rules_hold(packing: Packing, sizes: [F64], box: Container, options: Options) {
  grains = packing.grains
  expect grains.size == sizes.size
  for at, grain in grains {
    expect grain.radius > 0.0
    expect (grain.radius / grains[0].radius / (sizes[at] / sizes[0])).is_near(1.0, 1e-14)
  }

  expect packing.largest_radius == (grains.map(grain => grain.radius).max() else 0.0)

  lengths = box.lengths()
  expect packing.tolerance == 1e-12 * max(lengths.x, max(lengths.y, lengths.z))
  expect_no_overlap(grains, box, packing.tolerance)
  expect_contacts_listed(packing, box, options.contact_gap)
  expect_rattlers_listed(packing, box)
  if options.grid_step is some(step) { expect_on_grid(grains, box, step) }

  var filled = grains.sum(grain => {
    disk = pi * (grain.radius / lengths.x) * (grain.radius / lengths.y)
    if box.z is none { disk } else { disk * 4.0 / 3.0 * (grain.radius / lengths.z) }
  })

  if box.shape is :round(core) {
    filled /= pi / 4.0 * (1.0 - ((core else 0.0) / lengths.x).powi(2))
  }

  expect packing.density.is_near(filled, 1e-12 * filled)

  target = options.target_density else 2.0
  expect packing.collisions <= options.collision_budget
  match packing.outcome {
    :reached_target => expect target <= packing.density <= target * (1.0 + 1e-12)
    :out_of_budget =>
      expect packing.density < target and packing.collisions == options.collision_budget
    :stopped_gaining => {
      expect packing.density < target
      expect packing.collisions < options.collision_budget
        or grains.is_empty()
        or 2.0 * packing.largest_radius == container.narrowest_width(box)
    }
  }
}

pub fn expect_no_overlap(grains: [Grain], box: Container, tolerance: F64) {
  offsets = samples.offsets(box, 1)
  for i, one in grains {
    expect box.z is not none or one.center.z == 0.0
    for axis in 0..box.dimensions() {
      side = box.side(axis)
      margin = if side.walls is :solid { one.radius - tolerance } else { 0.0 }
      expect margin <= one.center.component(axis) <= side.length - margin
    }

    for (_, _, gap) in curved_gaps(box, one) { expect gap >= -tolerance }

    for j, other in grains[..i + 1] {
      for offset in offsets {
        if i == j and offset.length() == 0.0 { continue }
        expect (other.center + offset - one.center).length()
          >= one.radius + other.radius - tolerance
      }
    }
  }
}

// A float can miss a multiple by its own rounding, and no more.
fn expect_on_grid(grains: [Grain], box: Container, step: F64) {
  for grain in grains {
    for axis in 0..box.dimensions() {
      (position, side) = (grain.center.component(axis), box.side(axis))
      miss = position.floor_mod(step)
      expect min(miss, step - miss) <= position * F64.epsilon()
      expect 0.0 <= position < side.length
    }
  }
}

// Returns each curved wall, the step from a grain's center away from the axis or toward it, and the
// grain's gap.
fn curved_gaps(box: Container, grain: Grain) -> List<(Wall, Point, F64)> {
  :round(core) = box.shape else return []
  out = samples.off_axis(box, grain.center)
  outer = (Wall.outer, out, box.x.length / 2.0 - out.length() - grain.radius)
  width = core else return [outer]
  [outer, (Wall.core, out.scale(-1.0), out.length() - width / 2.0 - grain.radius)]
}

fn expect_contacts_listed(packing: Packing, box: Container, contact_gap: F64) {
  grains = packing.grains
  offsets = samples.offsets(box, 2)
  var count = 0, wall_count = 0
  for i, one in grains {
    for j in i..grains.size {
      for offset in offsets {
        if i == j and (offset.x, offset.y, offset.z) <= (0.0, 0.0, 0.0) { continue }
        apart = grains[j].center + offset - one.center
        reach = one.radius + grains[j].radius
        if apart.length() > reach * (1.0 + contact_gap) { continue }
        count += 1
        expect packing.contacts.any(contact => {
          (contact.first, contact.second) == (i, j)
            and contact.gap.is_near(apart.length() - reach, packing.tolerance)
            and (contact.direction - apart.normalize_or_zero()).length() < 1e-9
        })
      }
    }

    for (wall, toward, gap) in curved_gaps(box, one) {
      if gap > one.radius * contact_gap { continue }
      is_all_round = wall is :outer and gap + 2.0 * toward.length() <= one.radius * contact_gap
      wall_count += 1
      expect packing.wall_contacts.any(contact => {
        (contact.grain, contact.wall, contact.gap) == (i, wall, gap)
          and contact.direction.length().is_near(1.0, 1e-12)
          and contact.direction.z == 0.0
          and contact.is_all_round == is_all_round
          and contact.direction.dot(toward).is_near(toward.length(), 1e-14 * toward.length())
      })
    }

    for axis in 0..box.dimensions() {
      if box.shape is :round(_) and axis < 2 { continue }
      Side { length, walls } = box.side(axis)
      position = one.center.component(axis)
      along = vec3(F64(Int(axis == 0)), F64(Int(axis == 1)), F64(Int(axis == 2)))
      for (end, distance, sign) in [(End.low, position, -1.0), (End.high, length - position, 1.0)] {
        if walls is :wraparound or distance > one.radius * (1.0 + contact_gap) { continue }
        wall_count += 1
        expect packing.wall_contacts.has(WallContact {
          grain: i,
          wall: :flat(axis, end),
          direction: along.scale(sign),
          gap: distance - one.radius,
        })
      }
    }
  }

  expect packing.contacts.size == count and packing.wall_contacts.size == wall_count
  expect packing.contacts.map(contact => (contact.first, contact.second)).is_sorted()
  expect packing.wall_contacts.map(contact => contact.grain).is_sorted()
}

// Judges each grain by the contacts that were returned.
fn expect_rattlers_listed(packing: Packing, box: Container) {
  var loose = List<Int>()
  for at in 0..packing.grains.size {
    var others = List<Point>()
    for Contact { first, second, direction, gap } in packing.contacts {
      apart = direction.scale(packing.grains[first].radius + packing.grains[second].radius + gap)
      if first == at and second != at { others.push(apart) }
      if first != at and second == at { others.push(apart.scale(-1.0)) }
    }

    walls = packing.wall_contacts.filter(contact => contact.grain == at)
    directions =
      others.map(apart => apart.normalize_or_zero()) + walls.map(contact => contact.direction)

    // A move that presses by under a millionth may be taken for a slide, or it may not.
    is_listed = packing.rattlers.has(at)
    is_sleeved = walls.any(contact => contact.is_all_round)
    grip = if is_sleeved { grip_along_axis(box, directions) } else { samples.grip(box, directions) }
    if grip > 1e-6 or (grip > 1e-9 and not is_listed) { continue }

    // On the outer wall, a loose grain also has to get a hundredth of its radius away.
    if walls.any(contact => contact.wall is :outer) {
      Grain { center, radius } = packing.grains[at]
      nook = samples.Nook {
        off_axis: samples.off_axis(box, center),
        others,
        ends: walls
          .filter(contact => contact.wall is :flat(_, _))
          .map(contact => contact.direction),
        has_core: walls.any(contact => contact.wall is :core),
      }

      if not nook.has_way_out(box, radius / 100.0, if is_listed { 1e-5 } else { 1e-9 }) { continue }
    }

    loose.push(at)
  }

  expect packing.rattlers == loose
}

// A disk can't move along the axis at all.
fn grip_along_axis(box: Container, directions: [Point]) -> F64 {
  if box.z is none { return 1.0 }
  heights = directions.map(direction => direction.z)
  min(heights.max() else 0.0, -(heights.min() else 0.0))
}
