// Lays out the spheres that reach into the container from its copies beyond wraparound walls.

part of clearance

fn shifts_to_copies(box: Container) -> List<Shift> {
  claim every shift: Shift { result.has(shift) == is_copy(box, shift) }

  var shifts = List<Shift>()
  for x in steps_along(box.x) {
    for y in steps_along(box.y) {
      for z in steps_along(box.z) {
        if (x, y, z) != (0, 0, 0) { shifts.push(Shift { x, y, z }) }
      }
    }
  }

  shifts
}

fn steps_along(side: Side?) -> List<Step> {
  if side is some(Side { walls: :wraparound, .. }) { [-1, 0, 1] } else { [0] }
}

// Adds a moved copy of each sphere, unless it's out of bounds, where it could touch nothing.
fn add_copies(edit group: List<Ranked>, spheres: [Sphere], offset: Point, bounds: Bounds) {
  claim group.size >= old group.size
    and every at in 0..old group.size { identical(group[at], (old group)[at]) }
  claim has_copies(group, spheres, offset, bounds)

  for done, sphere in spheres {
    invariant every earlier in spheres[..done] {
      has_copy(group, Sphere { ..earlier, center: earlier.center + offset }, spheres.size, bounds)
    }

    moved = Sphere { ..sphere, center: sphere.center + offset }
    if not bounds.misses(moved) { group.push(Ranked { sphere: moved, rank: spheres.size }) }
  }
}

spec fn has_copies(group: [Ranked], spheres: [Sphere], offset: Point, bounds: Bounds) -> Bool {
  every sphere in spheres {
    has_copy(group, Sphere { ..sphere, center: sphere.center + offset }, spheres.size, bounds)
  }
}

spec fn has_copy(group: [Ranked], moved: Sphere, rank: Int, bounds: Bounds) -> Bool {
  bounds.misses(moved) or any each in group { each.rank == rank and identical(each.sphere, moved) }
}

// A box with its sides along the axes.
type Bounds { low: Point, high: Point }

fn bounds_of(spheres: [Sphere]) -> Bounds {
  claim every sphere in spheres { encloses(result, sphere) }

  var bounds = Bounds { low: Point.zero(), high: Point.zero() }
  for done, sphere in spheres {
    invariant every earlier in spheres[..done] { encloses(bounds, earlier) }

    (low, high) = (low_corner(sphere), high_corner(sphere))
    bounds.low = vec3(min(bounds.low.x, low.x), min(bounds.low.y, low.y), min(bounds.low.z, low.z))
    bounds.high =
      vec3(max(bounds.high.x, high.x), max(bounds.high.y, high.y), max(bounds.high.z, high.z))
  }

  bounds
}

// A bound that's NaN rules nothing out.
spec fn encloses(bounds: Bounds, sphere: Sphere) -> Bool {
  every axis in 0..3 {
    (low, high) = (bounds.low.component(axis), bounds.high.component(axis))
    (low.is_nan() or low <= low_corner(sphere).component(axis))
      and (high.is_nan() or high_corner(sphere).component(axis) <= high)
  }
}

fn Bounds.misses(self, sphere: Sphere) -> Bool {
  is_short_of(@high, low_corner(sphere)) or is_short_of(high_corner(sphere), @low)
}
