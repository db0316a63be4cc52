// Finds the grains that are free to rattle.
//
// A grain is held if every way that it could move presses into a contact, even one with a loose
// grain. Taking loose grains away and looking again isn't safe: a jam has no contacts to spare, so
// one faint contact that's just too wide to be listed can unravel all of it.
//
// Each contact is first taken to be flat. A grain or a core curves away from that, but the outer
// wall closes in, so a grain that's on it gets a second look.

import vectors { vec3 }
import ../geometry/container { Container, Point }
import ../geometry/pairs { Sphere }
import ./contacts { Contact, WallContact }

// A move that presses into a contact by no more than this share of its length just slides along it.
const sliding_slope = 1e-6

// Directions whose cross product is shorter than this lie along one line.
const parallel_sine = 1e-9

// A grain on the outer wall is held if it can't get this share of its radius away. That's far more
// than the play that a jam leaves.
const least_play = 0.01

// A wall that's near all the way round leaves only the moves that this square tube does.
const tube = [
  Blocker { direction: vec3(1.0, 0.0, 0.0) },
  Blocker { direction: vec3(-1.0, 0.0, 0.0) },
  Blocker { direction: vec3(0.0, 1.0, 0.0) },
  Blocker { direction: vec3(0.0, -1.0, 0.0) },
]

// Disks move as balls would between these two plates.
const plates = [
  Blocker { direction: vec3(0.0, 0.0, 1.0) },
  Blocker { direction: vec3(0.0, 0.0, -1.0) },
]

// A near contact as one grain sees it. It blocks each move of the least play that goes further in
// its direction than the leeway, as a share of the move's length. A flat wall that the grain
// touches has no leeway.
type Blocker { direction: Point, leeway: F64 = 0.0 }

// All of one grain's near contacts. It's on the curve if it's near the outer wall, but not all the
// way round.
type Cage { blockers: List<Blocker> = [], is_on_curve: Bool = false }

// Returns the positions of the loose grains, in order.
pub fn find(
  box: Container,
  grains: [Sphere],
  contacts: [Contact],
  wall_contacts: [WallContact],
) -> List<Int> {
  var loose = List<Int>()
  for at, cage in gather_cages(box, grains, contacts, wall_contacts) {
    is_held = is_hemmed_in(box, cage.blockers)
      or (cage.is_on_curve and is_held_by_curve(box, grains[at], cage.blockers))
    if not is_held { loose.push(at) }
  }

  loose
}

// Returns each grain's cage.
fn gather_cages(
  box: Container,
  grains: [Sphere],
  contacts: [Contact],
  wall_contacts: [WallContact],
) -> List<Cage> {
  var cages = List.filled(grains.size, Cage {})
  for Contact { first, second, direction, gap } in contacts {
    // A grain's own image moves with it, and so can't hold it.
    if first == second { continue }
    distance = grains[first].radius + grains[second].radius + gap
    cages[first].blockers.push(ball_beside(grains[first], direction, distance))
    cages[second].blockers.push(ball_beside(grains[second], direction.scale(-1.0), distance))
  }

  for WallContact { grain, wall, direction, is_all_round, .. } in wall_contacts {
    edit cage = cages[grain]
    if is_all_round {
      cage.blockers.extend(tube)
    } else if wall is :core {
      // It's taken for a ball, which can't hold a grain that the rod doesn't.
      distance = container.from_axis(box, grains[grain].center).length()
      cage.blockers.push(ball_beside(grains[grain], direction, distance))
    } else {
      cage.blockers.push(Blocker { direction })
      if wall is :outer { cage.is_on_curve = true }
    }
  }

  cages
}

// Returns the blocker for a ball whose center is this far from the grain's.
//
// Say the grain moves by its play, and a share s of that is toward the ball. The square of their
// distance changes by play² - 2 s play distance, so they get nearer just when s is over
// play / (2 distance).
fn ball_beside(grain: Sphere, direction: Point, distance: F64) -> Blocker {
  curvature = 1.0 / distance
  Blocker { direction, leeway: curvature * play_of(grain) / 2.0 }
}

fn play_of(grain: Sphere) -> F64 { least_play * grain.radius }

// Says whether the contacts block every move, however short. A ball's leeway shrinks with the move,
// so here each is taken to be flat.
fn is_hemmed_in(box: Container, blockers: [Blocker]) -> Bool {
  if blockers.is_empty() { return false }
  flattened = blockers.map(blocker => Blocker { ..blocker, leeway: 0.0 })
  way_out(plates_in(box), flattened) is none
}

// Says whether every place that's the least play away would press a grain into the outer wall or
// another contact. Then no path can take it that far.
fn is_held_by_curve(box: Container, grain: Sphere, blockers: [Blocker]) -> Bool {
  // Flat walls that touch the curve stand in for it, with one more wherever a way cuts through it.
  // The newest go first, so that the search closes in on one spot and doesn't line the whole wall.
  off_axis = container.from_axis(box, grain.center)
  var walls = plates_in(box) + [Blocker { direction: box.direction_to(:outer, grain.center) }]
  newest = walls.size
  loop {
    way = way_out(copy walls, blockers) else return true
    tangent = tangent_after(off_axis, way, play_of(grain))
    if not tangent.blocks(way) { return false }
    walls.insert(newest, tangent)
  }
}

// A center at `off_axis` can't go further from the axis, so it keeps inside a circle. This returns
// the flat wall that touches that circle nearest to where a move of this length would end.
//
// The center's gap to that wall is radius (1 - cos a), where a is the angle round the axis between
// the two, and the leeway is that gap over the length. 1 - cos a would lose a small angle's digits,
// so it's worked out as half the square of the chord between their directions.
fn tangent_after(off_axis: Point, way: Point, length: F64) -> Blocker {
  (radius, out) = (off_axis.length(), off_axis.normalize_or_zero())
  direction = (off_axis + vec3(way.x, way.y, 0.0).scale(length)).normalize() else out
  Blocker { direction, leeway: radius * (direction - out).length_squared() / 2.0 / length }
}

fn plates_in(box: Container) -> List<Blocker> {
  if box.z is none { copy plates[..] } else { [] }
}

// Returns a direction that nothing in either list blocks. A large grain can have thousands of
// contacts, so this finds a way past a few, adds the one that's most in that way, and tries again.
fn way_out(take few: List<Blocker>, rest: [Blocker]) -> Point? {
  // Either way, `way_past` gets the blocker with no leeway that it needs.
  require few.any(blocker => blocker.has_no_leeway())
    or (few.is_empty() and rest.all(blocker => blocker.has_no_leeway()))

  loop {
    way = try way_past(few)
    blocker = rest.max_by(blocker => blocker.press(way)) else return way
    if not blocker.blocks(way) { return way }
    few.push(blocker)
  }
}

// Returns a direction that none of these blocks. Each blocks a cap of the sphere of directions. If
// any direction is free, then so is one where two caps' rims cross, or else the whole rim of the
// widest cap. That rim is only sure to be found if it's a great circle, so some blocker has to have
// no leeway.
fn way_past(blockers: [Blocker]) -> Point? {
  if blockers.is_empty() { return vec3(1.0, 0.0, 0.0) }
  widest =
    blockers.first_where(blocker => blocker.has_no_leeway()) else panic("every blocker has leeway")
  for at, one in blockers {
    for other in blockers[..at] {
      if way_along(one, other, blockers) is some(way) { return way }
    }
  }

  way_along(widest, Blocker { direction: vec3(1.0, 0.0, 0.0) }, blockers)
    else way_along(widest, Blocker { direction: vec3(0.0, 1.0, 0.0) }, blockers)
}

// Returns a direction that uses just the leeway of these two, and that nothing blocks.
fn way_along(one: Blocker, other: Blocker, blockers: [Blocker]) -> Point? {
  cross = one.direction.cross(other.direction)
  if cross.length() < parallel_sine { return none }

  // The lean is the shortest step that uses both leeways. The rest of the move is square to both.
  lean = (other.direction.scale(one.leeway) - one.direction.scale(other.leeway)).cross(cross)
    .scale(1.0 / cross.length_squared())
  if lean.length_squared() > 1.0 { return none }
  slide = cross.scale((1.0 - lean.length_squared()).sqrt() / cross.length())
  for way in [lean + slide, lean - slide] {
    if not blockers.any(blocker => blocker.blocks(way)) { return way }
  }

  none
}

fn Blocker.has_no_leeway(self) -> Bool { @leeway == 0.0 }
fn Blocker.press(self, way: Point) -> F64 { @direction.dot(way) - @leeway }
fn Blocker.blocks(self, way: Point) -> Bool { @press(way) > sliding_slope }
