import math { pi, tau }
import random
import ../geometry/container { Wall }
import ../geometry/samples { Nook }

const flat = Container.rectangle(1.0, 1.0, :solid)
const deep = Container.cuboid(1.0, 1.0, 1.0, :solid)

fn at_angle(angle: F64) -> Point { vec3(angle.cos(), angle.sin(), 0.0) }

fn at_degrees(angles: [F64]) -> List<Point> { angles.map(angle => at_angle(angle.to_radians())) }

fn is_held_by(box: Container, directions: [Point]) -> Bool {
  is_hemmed_in(box, directions.map(direction => Blocker { direction }))
}

test "a disk needs contacts on every side, and not just three" {
  expect is_held_by(flat, at_degrees([0.0, 120.0, 240.0]))
  expect is_held_by(flat, at_degrees([0.0, 90.0, 180.0, 270.0]))
  expect not is_held_by(flat, at_degrees([0.0, 60.0, 120.0, 170.0]))
  expect not is_held_by(flat, at_degrees([0.0, 90.0, 180.0]))
  expect not is_held_by(flat, at_degrees([30.0, 210.0]))
  expect not is_held_by(flat, [])
}

test "a ball in a ring needs a lid and a floor" {
  ring = at_degrees([0.0, 120.0, 240.0])
  (up, down) = (vec3(0.0, 0.0, 1.0), vec3(0.0, 0.0, -1.0))
  expect not is_held_by(deep, ring) and not is_held_by(deep, ring + [up])
  expect not is_held_by(deep, at_degrees([0.0, 180.0]))
  expect is_held_by(deep, ring + [up, down])
}

test "a pinch that's straight but for rounding lets a disk slide out, and a bent one doesn't" {
  (bend, is_held) = each((1e-10, false), (1e-5, true))
  turn = each(0.0, 1.0, 2.0)
  angles = [turn - bend, turn + pi / 2.0, turn + pi + bend]
  expect is_held_by(flat, angles.map(at_angle)) == is_held
}

// Two of the contacts are nearly opposite, so the ways out are all very close to one plane.
test "a ball can slide along a narrow wedge" {
  (one, other) = (vec3(1.0, 1e-5, 0.0), vec3(-1.0, 1e-5, 0.0))
  lid = vec3(0.0, -1.0, 0.01)
  tilted = [one, other, lid].map(
    p => vec3(p.x, 0.6 * p.y + 0.8 * p.z, 0.6 * p.z - 0.8 * p.y).normalize_or_zero()
  )
  expect not is_held_by(deep, tilted)
}

// Two specks that are side by side on a large ball touch it in nearly the same direction.
test "a ball can slide out from between a wall and two specks" {
  turn = each(0.5, 1.0, 2.0)
  (y, z) = (1e-5 * turn.cos(), 1e-5 * turn.sin())
  specks = [vec3(1.0, y, z), vec3(1.0, -y, -z)].map(p => p.normalize_or_zero())
  expect not is_held_by(deep, specks + [vec3(-1.0, 0.0, 0.0)])
}

// The ball's cap lies within the wall's, so no two rims cross, and the ball's own rim is blocked.
test "a way past a wall and a ball is found, whichever comes first" {
  wall = Blocker { direction: vec3(0.0, 0.0, 1.0) }
  ball = Blocker { ..wall, leeway: 0.5 }
  way = way_past(each([wall, ball], [ball, wall])) else panic("no way was found")
  expect way.z == 0.0 and way.length() == 1.0
}

test "a disk is held unless half its rim is bare" (seed: u32) {
  var rng = random.new(seed)
  count = 1 + rng.below(8)
  angles = List.filled_by(count, _ => tau * rng.float())
  around = angles.sorted() + [(angles.min() else 0.0) + tau]
  is_half_bare = List.filled_by(count, at => around[at + 1] - around[at]).any(arc => arc >= pi)

  // A disk that escapes by pressing under a millionth of its move may be called either.
  if not is_half_bare and samples.grip(flat, angles.map(at_angle)) <= 1e-6 { return }
  expect is_held_by(flat, angles.map(at_angle)) == not is_half_bare
}

// Four directions surround the center if their weights in the sum that cancels share a sign.
fn surround(a: Point, b: Point, c: Point, d: Point) -> Bool {
  weights = [b.cross(c).dot(d), -a.cross(c).dot(d), a.cross(b).dot(d), -a.cross(b).dot(c)]
  weights.all(weight => weight > 0.0) or weights.all(weight => weight < 0.0)
}

test "a ball is held if four of its contacts surround its center" (seed: u32) {
  var rng = random.new(seed)
  count = rng.below(10)
  all = List.filled_by(
    count,
    _ => vec3(rng.normal(), rng.normal(), rng.normal()).normalize_or_zero(),
  )
  var is_surrounded = false
  for a in 0..count {
    for b in 0..a {
      for c in 0..b {
        if all[..c].any(last => surround(all[a], all[b], all[c], last)) { is_surrounded = true }
      }
    }
  }

  // A ball that escapes by pressing under a millionth of its move may be called either.
  if is_surrounded and samples.grip(deep, all) <= 1e-6 { return }
  expect is_held_by(deep, all) == is_surrounded
}

// Returns grains for the tests that make up their own contacts. Each is on a unit dish's wall.
fn specks(count: Size) -> List<Sphere> {
  List.filled(count, Sphere { center: vec3(0.5, 0.5, 0.0) + at_angle(1.0).scale(0.4), radius: 0.1 })
}

fn touching(grain: Int, wall: Wall) -> WallContact {
  WallContact { grain, wall, direction: flat.direction_to(wall, Point.zero()), gap: 0.0 }
}

test "the last disk in an open channel is loose, and still holds the others in" {
  // Three disks lie in a row, in a channel that's closed at its low end.
  row = List.filled_by(2, at => Contact {
    first: at,
    second: at + 1,
    direction: at_angle(0.0),
    gap: 0.0,
  })

  var walls: List<WallContact> = [touching(0, :flat(0, :low))]
  for grain in 0..3 {
    for end in container.End.all { walls.push(touching(grain, :flat(1, end))) }
  }

  expect find(flat, specks(3), row, walls) == [2]

  walls.push(touching(2, :flat(0, :high)))
  expect find(flat, specks(3), row, walls) == []
  expect find(flat, specks(4), row, walls) == [3]
}

test "a wall that's near all the way round leaves a grain only the axis to move along" {
  sleeve = WallContact {
    grain: 0,
    wall: :outer,
    direction: at_angle(1.0),
    gap: 0.0,
    is_all_round: true,
  }

  dish = Container.dish(1.0)
  expect find(dish, specks(1), [], [sleeve]) == []
  expect find(dish, specks(1), [], [WallContact { ..sleeve, is_all_round: false }]) == [0]

  // Another ball is above this one, and well off to one side.
  pipe = Container.cylinder(1.0, 9.0, :solid)
  lid = Contact { first: 0, second: 1, direction: vec3(0.8, 0.0, 0.6), gap: 0.0 }
  floor = touching(0, :flat(2, :low))
  expect find(pipe, specks(2), [lid], [sleeve, floor]) == [1]
  expect find(pipe, specks(2), [lid], [sleeve]) == [0, 1]
  expect find(pipe, specks(2), [], [sleeve, floor]) == [0, 1]
}

// The small disk can slide along the wall to its mirror image in the line through the large one.
test "a disk that's pinched against the outer wall is held if its play is under a hundredth" {
  (play, is_held) = each((0.0, true), (0.0099, true), (0.0101, false), (0.02, false))
  (dish, middle, turn) = (Container.dish(10.0), vec3(5.0, 5.0, 0.0), each(0.0, 1.0, 4.0))
  small = Sphere { center: middle + at_angle(turn).scale(3.0), radius: 2.0 }
  center = middle - at_angle(turn + each(1.0, -1.0) * (play * small.radius / 6.0).asin()).scale(2.0)
  disks = [small, Sphere { center, radius: (center - small.center).length() - small.radius }]
  near = contacts.between_grains(dish, disks, 1e-4)
  expect find(dish, disks, near, contacts.with_walls(dish, disks, 1e-4)).has(0) != is_held
}

// Returns a place for a grain of radius 1 on the outer wall, with contacts that are all nearly
// square to one move along that wall. Only the curves then decide whether it's held.
fn random_pinch(box: Container, move_angle: F64, edit rng: random.Rng) -> Nook {
  off_axis = at_angle(tau * rng.float()).scale(container.outer_radius(box) - 1.0)
  bare = Nook { off_axis, others: [], ends: [], has_core: box.core() is not none }
  way = bare.along_wall(move_angle, 1e-9).normalize_or_zero()
  out = off_axis.normalize_or_zero()
  skew = [0.0, 0.001, 0.01, 0.1][rng.below(4)]
  others = List.filled_by(1 + rng.below(5), _ => {
    around = if box.z is none { pi * F64(rng.below(2)) } else { tau * rng.float() }
    direction = out.scale(around.cos()) + out.cross(way).scale(around.sin())
    (direction + way.scale(skew * rng.normal())).normalize_or_zero()
      .scale(1.0 + (2.0 * rng.normal()).exp2())
  })

  Nook { ..bare, others }
}

fn is_loose_in(box: Container, nook: Nook) -> Bool {
  middle = vec3(container.outer_radius(box), container.outer_radius(box), 0.0)
  grain = Sphere { center: middle + nook.off_axis, radius: 1.0 }
  others =
    nook.others.map(apart => Sphere { center: grain.center + apart, radius: apart.length() - 1.0 })
  near = List.filled_by(others.size, at => Contact {
    first: 0,
    second: at + 1,
    direction: nook.others[at].normalize_or_zero(),
    gap: 0.0,
  })

  grains: List<Sphere> = [grain]
  find(box, grains + others, near, contacts.with_walls(box, grains, 1e-9)).has(0)
}

// Returns a container for a grain of radius 1, and the angle of a move along its wall. The grain
// may nearly fill it, or span a ring.
fn random_wall(edit rng: random.Rng) -> (Container, F64) {
  diameter = 2.0 + (12.0 * rng.float() - 7.0).exp2()
  core: F64? = if diameter > 4.0 and rng.chance(0.3) { diameter - 4.0 } else { none }
  if rng.chance(0.3) {
    return (Container.dish(diameter, core), pi * F64(rng.below(2)))
  }

  (Container.cylinder(diameter, 9.0, :wraparound, core), tau * rng.float())
}

test "a grain that can slide along the outer wall is never held, however tightly it's lined" (
  seed: u32,
) {
  var rng = random.new(seed)
  for _ in 0..20 {
    (box, angle) = random_wall(edit rng)
    if box.x.length < 2.02 { continue }  // There would be no room to slide a fiftieth.
    var nook = random_pinch(box, angle, edit rng)
    path = List.filled_by(8, at => nook.along_wall(angle, 0.02 * 0.5.powi(at)))
    nook.others = nook.others.filter(other => {
      path.all(move => (other - move).length() >= other.length())
        and other.dot(nook.along_wall(angle, 1e-9)) <= 0.0
    })

    expect is_loose_in(box, nook)
  }
}

test "a pinched grain is held if the outer wall's curve leaves it no way out" (seed: u32) {
  var rng = random.new(seed)
  for _ in 0..20 {
    (box, angle) = random_wall(edit rng)
    nook = random_pinch(box, angle, edit rng)
    if is_loose_in(box, nook) { expect nook.has_way_out(box, 0.01, 1e-5) }
  }
}
