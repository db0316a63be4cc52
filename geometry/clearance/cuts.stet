// Checks every two spheres of a group, by cutting it into smaller and smaller ones.

part of clearance

// A group this small is quicker to check pair by pair than to split.
const small_group = 48

// A sphere is checked against those of higher rank. Copies share the highest, since two of them
// needn't be checked against each other.
type Ranked { sphere: Sphere, rank: Int }

// Splits the group at a plane, and checks each side. A sphere that crosses the plane goes in both,
// so two that are never together have a plane between them, however the cuts were chosen.
fn is_clear(group: [Ranked], tolerance: F64) -> Bool {
  claim result == every one in group {
    every other in group {
      if one.rank < other.rank { are_apart(one.sphere, other.sphere, tolerance) }
    }
  }

  claim terminates
  decreases group.size

  cut = best_cut(group) else return group.all(
    one => group.all(other => one.rank >= other.rank or clears(one.sphere, other.sphere, tolerance))
  )

  // allow(deep-input): a cut at the mean soon halves either the group or its width.
  is_clear(group.filter(each => cut.keeps_low(each.sphere)), tolerance)
    and is_clear(group.filter(each => cut.keeps_high(each.sphere)), tolerance)
}

fn clears(one: Sphere, other: Sphere, tolerance: F64) -> Bool {
  claim result == are_apart(one, other, tolerance)

  is_short_of(high_corner(one), low_corner(other))
    or is_short_of(high_corner(other), low_corner(one))
    or (other.center - one.center).length() >= one.radius + other.radius - tolerance
}

// A plane that's square to an axis.
type Cut { axis: Axis, position: F64 }

// These say which sides of the cut a sphere goes to. Even a NaN goes to one.
fn Cut.keeps_low(self, sphere: Sphere) -> Bool {
  not (low_corner(sphere).component(@axis) > @position)
}

fn Cut.keeps_high(self, sphere: Sphere) -> Bool {
  not @keeps_low(sphere) or not (high_corner(sphere).component(@axis) <= @position)
}

// Returns the cut through the group's middle that leaves the fewest pairs, if any saves work.
fn best_cut(group: [Ranked]) -> Cut? {
  claim if result is some(cut) {
    group.count(each => cut.keeps_low(each.sphere)) < group.size
      and group.count(each => cut.keeps_high(each.sphere)) < group.size
  }

  if group.size <= small_group { return none }
  var best: Cut? = none, fewest_pairs = group.size * group.size
  for axis in 0..3 {
    cut = Cut {
      axis,
      position: group.sum(each => each.sphere.center.component(axis)) / F64(group.size),
    }

    low = group.count(each => cut.keeps_low(each.sphere))
    high = group.count(each => cut.keeps_high(each.sphere))
    pair_count = low * low + high * high
    if pair_count < fewest_pairs { (best, fewest_pairs) = (cut, pair_count) }
  }

  best
}

fn is_short_of(end: Point, start: Point) -> Bool {
  end.x < start.x or end.y < start.y or end.z < start.z
}

fn low_corner(sphere: Sphere) -> Point {
  sphere.center - vec3(sphere.radius, sphere.radius, sphere.radius)
}

fn high_corner(sphere: Sphere) -> Point {
  sphere.center + vec3(sphere.radius, sphere.radius, sphere.radius)
}
