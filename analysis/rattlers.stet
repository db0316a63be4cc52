// Finds the grains that are free to rattle.
//
// A grain is held if every way that it could move presses into a contact, even one with a loose
// grain. Taking loose grains away and looking again isn't safe: a jam has no contacts to spare, so
// one faint contact that's just too wide to be listed can unravel all of it.
//
// A curved wall holds a grain as a flat one would, unless it's near the grain all the way round.

import vectors { vec3 }
import ../geometry/container { Container, Point }
import ./contacts { Contact, WallContact }

// A move that presses into a contact by no more than this share of its length just slides along it.
const sliding_slope = 1e-6

// Directions whose cross product is shorter than this lie along one line.
const parallel_sine = 1e-9

// A wall that's near all the way round leaves only the moves that this square tube does.
const tube = [vec3(1.0, 0.0, 0.0), vec3(-1.0, 0.0, 0.0), vec3(0.0, 1.0, 0.0), vec3(0.0, -1.0, 0.0)]

// Returns the positions of the loose grains, in order.
pub fn find(
  box: Container,
  grain_count: Size,
  contacts: [Contact],
  wall_contacts: [WallContact],
) -> List<Int> {
  var directions = List.filled(grain_count, List<Point>())
  for Contact { first, second, direction, .. } in contacts {
    // A grain's own image moves with it, and so can't hold it.
    if first == second { continue }
    directions[first].push(direction)
    directions[second].push(direction.scale(-1.0))
  }

  for WallContact { grain, direction, is_all_round, .. } in wall_contacts {
    if is_all_round { directions[grain].extend(tube) } else { directions[grain].push(direction) }
  }

  var loose = List<Int>()
  for grain in 0..grain_count {
    if not is_hemmed_in(box, directions[grain]) { loose.push(grain) }
  }

  loose
}

// Says whether contacts in these directions block every move. A large grain can have thousands, so
// this finds a way past a few of them, adds the one that's most in that way, and tries again.
fn is_hemmed_in(box: Container, directions: [Point]) -> Bool {
  // Disks move as balls would between two plates.
  var blockers: List<Point> = if box.z is none {
    [vec3(0.0, 0.0, 1.0), vec3(0.0, 0.0, -1.0)]
  } else {
    []
  }

  loop {
    way = way_past(blockers) else return true
    blocker = directions.max_by(direction => direction.dot(way)) else return false
    if not blocks(blocker, way) { return false }
    blockers.push(blocker)
  }
}

// Returns a direction that none of these blocks. If there's any, then there's one that slides along
// two of them, unless they all lie along one line.
fn way_past(blockers: [Point]) -> Point? {
  first = blockers.first() else return vec3(1.0, 0.0, 0.0)
  for at, one in blockers {
    for other in blockers[..at] {
      if way_along(one, other, blockers) is some(way) { return way }
    }
  }

  way_along(first, vec3(1.0, 0.0, 0.0), blockers)
    else way_along(first, vec3(0.0, 1.0, 0.0), blockers)
}

// Returns a direction that's square to these two, and that nothing blocks.
fn way_along(one: Point, other: Point, blockers: [Point]) -> Point? {
  cross = one.cross(other)
  if cross.length() < parallel_sine { return none }
  for sign in [1.0, -1.0] {
    way = cross.scale(sign / cross.length())
    if not blockers.any(blocker => blocks(blocker, way)) { return way }
  }

  none
}

fn blocks(blocker: Point, way: Point) -> Bool { blocker.dot(way) > sliding_slope }
