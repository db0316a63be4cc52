// The last check on a packing. It's proved to miss no overlap, and it has a search of its own, so
// that a slip in the simulation's can't hide here too.

part clearance/copies, clearance/cuts

import vectors { Axis, vec3 }
import ./container { Container, Point, Side }
import ./pairs { Sphere }

// A sphere has its center between wraparound walls, and all of itself between solid ones. In a
// round container, all of it is also within the outer wall and outside any core.
pub spec fn is_inside(box: Container, sphere: Sphere, tolerance: F64) -> Bool {
  (center, margin) = (sphere.center, sphere.radius - tolerance)
  is_between(box.x, center.x, margin)
    and is_between(box.y, center.y, margin)
    and if box.z is some(side) { is_between(side, center.z, margin) } else { center.z == 0.0 }
    and if box.shape is :round(core) { is_in_ring(box.x.length, core, center, margin) }
}

spec fn is_in_ring(diameter: F64, core: F64?, center: Point, margin: F64) -> Bool {
  off_axis = vec3(center.x - diameter / 2.0, center.y - diameter / 2.0, 0.0).length()
  diameter / 2.0 - off_axis >= margin
    and if core is some(width) { off_axis - width / 2.0 >= margin }
}

spec fn is_between(side: Side, position: F64, margin: F64) -> Bool {
  match side.walls {
    :solid => position >= margin and side.length - position >= margin
    :wraparound => 0.0 <= position <= side.length
  }
}

// Each sphere is apart from the others, and from every sphere in the copies of the container that
// surround it. If the centers are in the container, no further copy can be nearer.
pub spec fn none_overlap(box: Container, spheres: [Sphere], tolerance: F64) -> Bool {
  (every j in 0..spheres.size {
    every i in 0..j { are_apart(spheres[i], spheres[j], tolerance) }
  })
    and every shift: Shift {
      if is_copy(box, shift) {
        are_apart_from_copy(spheres, offset_of(box, shift), tolerance)
      }
    }
}

spec fn are_apart_from_copy(spheres: [Sphere], offset: Point, tolerance: F64) -> Bool {
  every one in spheres {
    every other in spheres {
      are_apart(one, Sphere { ..other, center: other.center + offset }, tolerance)
    }
  }
}

// How many sides away a copy of the container is, along each axis.
type Shift { x: Step, y: Step, z: Step }
type Step = Int where -1 <= it <= 1

spec fn is_copy(box: Container, shift: Shift) -> Bool {
  (shift.x != 0 or shift.y != 0 or shift.z != 0)
    and (shift.x == 0 or box.x.walls is :wraparound)
    and (shift.y == 0 or box.y.walls is :wraparound)
    and (shift.z == 0 or (box.z is some(side) and side.walls is :wraparound))
}

spec fn offset_of(box: Container, shift: Shift) -> Point {
  depth = box.z?.length else 0.0
  vec3(F64(shift.x) * box.x.length, F64(shift.y) * box.y.length, F64(shift.z) * depth)
}

// Two spheres are apart if their centers are far enough, or if one is wholly beyond the other along
// an axis. The second implies the first, but for rounding.
spec fn are_apart(one: Sphere, other: Sphere, tolerance: F64) -> Bool {
  (a, b) = (one.center, other.center)
  (b - a).length() >= one.radius + other.radius - tolerance
    or (a.x + one.radius < b.x - other.radius or b.x + other.radius < a.x - one.radius)
    or (a.y + one.radius < b.y - other.radius or b.y + other.radius < a.y - one.radius)
    or (a.z + one.radius < b.z - other.radius or b.z + other.radius < a.z - one.radius)
}

// Checks that no sphere overlaps another, or a solid wall, by more than the tolerance.
pub fn fits(box: Container, spheres: [Sphere], tolerance: F64) -> Bool {
  claim if result {
    every sphere in spheres { is_inside(box, sphere, tolerance) }
  }

  claim if result { none_overlap(box, spheres, tolerance) }

  if not spheres.all(sphere => keeps_inside(box, sphere, tolerance)) { return false }

  var group = List.filled_by(spheres.size, at => Ranked { sphere: spheres[at], rank: at })
  bounds = bounds_of(spheres)
  shifts = shifts_to_copies(box)
  for done, shift in shifts {
    invariant group.size >= spheres.size
    invariant every at in 0..spheres.size {
      identical(group[at], Ranked { sphere: spheres[at], rank: at })
    }

    invariant every earlier in shifts[..done] {
      has_copies(group, spheres, offset_of(box, earlier), bounds)
    }

    offset = vec3(F64(shift.x), F64(shift.y), F64(shift.z)).times(box.lengths())
    add_copies(edit group, spheres, offset, bounds)
  }

  is_clear(group, tolerance)
}

fn keeps_inside(box: Container, sphere: Sphere, tolerance: F64) -> Bool {
  claim result == is_inside(box, sphere, tolerance)

  margin = sphere.radius - tolerance
  if box.shape is :round(core) {
    if not (box.distance_to(:outer, sphere.center) >= margin) { return false }
    if core is not none and not (box.distance_to(:core, sphere.center) >= margin) { return false }
  }

  for axis in 0..box.dimensions() {
    Side { length, walls } = box.side(axis)
    position = sphere.center.component(axis)
    is_kept = match walls {
      :solid => position >= margin and length - position >= margin
      :wraparound => 0.0 <= position <= length
    }

    if not is_kept { return false }
  }

  box.z is not none or sphere.center.z == 0.0
}
