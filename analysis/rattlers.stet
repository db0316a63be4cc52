// Finds the grains that are free to rattle.
//
// A grain is held if every way that it could move presses into a contact, even one with a loose
// grain. Taking loose grains away and looking again isn't safe: a jam has no contacts to spare, so
// one faint contact that's just too wide to be listed can unravel all of it.
//
// Each contact is first taken to be flat. A grain or a core curves away from that, but the outer
// wall closes in, so a grain that's on it gets a second look.

import vectors { vec3 }
import ../geometry/container { Container, Point }
import ../geometry/pairs { Sphere }
import ./contacts { Contact, WallContact }

// A move that presses into a contact by no more than this share of its length just slides along it.
const sliding_slope = 1e-6

// Directions whose cross product is shorter than this lie along one line.
const parallel_sine = 1e-9

// A wall that's near all the way round leaves only the moves that this square tube does.
const tube = [
  Touch { direction: vec3(1.0, 0.0, 0.0) },
  Touch { direction: vec3(-1.0, 0.0, 0.0) },
  Touch { direction: vec3(0.0, 1.0, 0.0) },
  Touch { direction: vec3(0.0, -1.0, 0.0) },
]

// A grain on the outer wall is held if it can't get this share of its radius away. That's far more
// than the play that a jam leaves.
const least_play = 0.01

// A near contact as one grain sees it. The direction leads to the center of the other grain or the
// core, and the curvature is 1 over the distance to it. A flat wall's is 0.
type Touch { direction: Point, curvature: F64 = 0.0 }

// It blocks each move that goes further this way than the leeway, as a share of the move's length.
type Blocker { direction: Point, leeway: F64 = 0.0 }

// Returns the positions of the loose grains, in order.
pub fn find(
  box: Container,
  grains: [Sphere],
  contacts: [Contact],
  wall_contacts: [WallContact],
) -> List<Int> {
  var touches = List.filled(grains.size, List<Touch>())
  for Contact { first, second, direction, gap } in contacts {
    // A grain's own image moves with it, and so can't hold it.
    if first == second { continue }
    curvature = 1.0 / (grains[first].radius + grains[second].radius + gap)
    touches[first].push(Touch { direction, curvature })
    touches[second].push(Touch { direction: direction.scale(-1.0), curvature })
  }

  var is_on_curve = List.filled(grains.size, false)
  for WallContact { grain, wall, direction, is_all_round, .. } in wall_contacts {
    if is_all_round {
      touches[grain].extend(tube)
    } else if wall is :core {
      // It's taken for a ball, which can't hold a grain that the rod doesn't.
      curvature = 1.0 / container.from_axis(box, grains[grain].center).length()
      touches[grain].push(Touch { direction, curvature })
    } else {
      touches[grain].push(Touch { direction })
      if wall is :outer { is_on_curve[grain] = true }
    }
  }

  var loose = List<Int>()
  for at, grain in grains {
    is_held = is_hemmed_in(box, touches[at].map(touch => touch.direction))
      or (is_on_curve[at] and is_held_by_curve(box, grain, touches[at]))
    if not is_held { loose.push(at) }
  }

  loose
}

// Says whether flat contacts in these directions block every move.
fn is_hemmed_in(box: Container, directions: [Point]) -> Bool {
  if directions.is_empty() { return false }
  way_out(plates(box), directions.map(direction => Blocker { direction })) is none
}

// Says whether every place that's the least play away would press a grain into the outer wall or
// another contact. Then no path can take it that far.
fn is_held_by_curve(box: Container, grain: Sphere, touches: [Touch]) -> Bool {
  play = least_play * grain.radius
  blockers = touches.map(touch => Blocker {
    direction: touch.direction,
    leeway: touch.curvature * play / 2.0,
  })

  // Flat walls that touch the curve stand in for it, with one more wherever a way cuts through it.
  // The newest go first, so that the search closes in on one spot and doesn't line the whole wall.
  off_axis = container.from_axis(box, grain.center)
  var walls = plates(box) + [Blocker { direction: box.direction_to(:outer, grain.center) }]
  newest = walls.size
  loop {
    way = way_out(copy walls, blockers) else return true
    tangent = tangent_after(off_axis, way, play)
    if not tangent.blocks(way) { return false }
    walls.insert(newest, tangent)
  }
}

// A center at `off_axis` can't go further from the axis, so it keeps inside a circle. This returns
// the flat wall that touches that circle nearest to where a move of this length would end.
fn tangent_after(off_axis: Point, way: Point, length: F64) -> Blocker {
  (radius, out) = (off_axis.length(), off_axis.normalize_or_zero())
  direction = (off_axis + vec3(way.x, way.y, 0.0).scale(length)).normalize() else out
  Blocker { direction, leeway: radius * (direction - out).length_squared() / 2.0 / length }
}

// Disks move as balls would between two plates.
fn plates(box: Container) -> List<Blocker> {
  if box.z is not none { return [] }
  [Blocker { direction: vec3(0.0, 0.0, 1.0) }, Blocker { direction: vec3(0.0, 0.0, -1.0) }]
}

// Returns a direction that nothing in either list blocks. A large grain can have thousands of
// contacts, so this finds a way past a few, adds the one that's most in that way, and tries again.
fn way_out(take few: List<Blocker>, rest: [Blocker]) -> Point? {
  loop {
    way = try way_past(few)
    blocker = rest.max_by(blocker => blocker.press(way)) else return way
    if not blocker.blocks(way) { return way }
    few.push(blocker)
  }
}

// Returns a direction that none of these blocks. If there's any, then there's one that slides along
// two of them, or else every way along the first is free. For that, the first can have no leeway.
fn way_past(blockers: [Blocker]) -> Point? {
  require (blockers.first()?.leeway else 0.0) == 0.0

  first = blockers.first() else return vec3(1.0, 0.0, 0.0)
  for at, one in blockers {
    for other in blockers[..at] {
      if way_along(one, other, blockers) is some(way) { return way }
    }
  }

  way_along(first, Blocker { direction: vec3(1.0, 0.0, 0.0) }, blockers)
    else way_along(first, Blocker { direction: vec3(0.0, 1.0, 0.0) }, blockers)
}

// Returns a direction that uses just the leeway of these two, and that nothing blocks.
fn way_along(one: Blocker, other: Blocker, blockers: [Blocker]) -> Point? {
  cross = one.direction.cross(other.direction)
  if cross.length() < parallel_sine { return none }

  // The lean is the shortest step that uses both leeways. The rest of the move is square to both.
  lean = (other.direction.scale(one.leeway) - one.direction.scale(other.leeway)).cross(cross)
    .scale(1.0 / cross.length_squared())
  if lean.length_squared() > 1.0 { return none }
  slide = cross.scale((1.0 - lean.length_squared()).sqrt() / cross.length())
  for way in [lean + slide, lean - slide] {
    if not blockers.any(blocker => blocker.blocks(way)) { return way }
  }

  none
}

fn Blocker.press(self, way: Point) -> F64 { @direction.dot(way) - @leeway }
fn Blocker.blocks(self, way: Point) -> Bool { @press(way) > sliding_slope }
