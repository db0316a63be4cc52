// Random containers and sizes for the tests, and plain geometry that shares nothing with the
// package's.

import math { tau }
import random { Rng }
import vectors { vec3 }
import ./container { Container, Point, Side }

pub type Kind = box | round

pub fn random_container(kind: Kind, edit rng: Rng) -> Container {
  box = random_box(edit rng)
  if kind is :box { return box }

  // Half have a core, which may be a wire or leave only a thin ring.
  diameter = box.x.length
  core_share = [1e-6, 0.1 + 0.7 * rng.float(), 0.95][rng.below(3)]
  core: F64? = if rng.chance(0.5) { core_share * diameter } else { none }
  Container { ..Container.dish(diameter, core), z: box.z }
}

// Returns a place that's open to grains.
pub fn random_place(box: Container, edit rng: Rng) -> Point {
  loop {
    place = container.point_by(box, axis => rng.float() * box.side(axis).length)
    :round(core) = box.shape else return place
    if (core else 0.0) < 2.0 * off_axis(box, place).length() < box.x.length { return place }
  }
}

pub fn off_axis(box: Container, place: Point) -> Point {
  vec3(place.x - box.x.length / 2.0, place.y - box.y.length / 2.0, 0.0)
}

// Returns a box of either dimension, with any mix of walls. It may be 16 times as long as it's
// wide.
pub fn random_box(edit rng: Rng) -> Container {
  x = random_side(edit rng)
  y = random_side(edit rng)
  Container { x, y, z: if rng.chance(0.5) { random_side(edit rng) } else { none } }
}

fn random_side(edit rng: Rng) -> Side {
  length = (4.0 * rng.float()).exp2()
  Side { length, walls: if rng.chance(0.5) { :solid } else { :wraparound } }
}

// Returns sizes that are all equal, or differ by up to 2, 8 or 256 times.
pub fn random_sizes(edit rng: Rng, count: Size) -> List<F64> {
  octaves = [0.0, 1.0, 3.0, 8.0][rng.below(4)]
  List.filled_by(count, _ => (octaves * rng.float()).exp2())
}

// Returns the offset to each copy of the container that's at most `furthest` containers away along
// each axis.
pub fn offsets(box: Container, furthest: Size) -> List<Point> {
  var all = List<Point>()
  for x in offsets_along(box.x, furthest) {
    for y in offsets_along(box.y, furthest) {
      for z in offsets_along(box.z, furthest) { all.push(vec3(x, y, z)) }
    }
  }

  all
}

fn offsets_along(side: Side?, furthest: Size) -> List<F64> {
  some(Side { length, walls: :wraparound }) = side else return [0.0]
  List.filled_by(2 * furthest + 1, at => F64(at - furthest) * length)
}

// Returns how hard the easiest move presses into contacts in these directions, as a share of its
// length. That's above 0 only if they hold the grain. The easiest move is straight at a face of the
// directions' convex hull, so this tries every face that they could have.
pub fn grip(box: Container, directions: [Point]) -> F64 {
  var normals = List<Point>()
  for i, a in directions {
    for j, b in directions[..i] {
      if box.z is none {
        normals.push(vec3(a.y - b.y, b.x - a.x, 0.0))
      } else {
        for c in directions[..j] { normals.push((b - a).cross(c - a)) }
      }
    }
  }

  grips = normals.filter_map(normal => normal.normalize()).map(way => {
    presses = directions.map(direction => direction.dot(way))
    min(presses.max() else 0.0, -(presses.min() else 0.0))
  })

  grips.min() else 0.0
}

// A grain that's against the outer wall. `others` has the step from its center to that of each
// grain that it touches, and `ends` has the direction of each flat wall that it touches.
pub data Nook { off_axis: Point, others: List<Point>, ends: List<Point>, has_core: Bool }

// Says whether the grain could be this far away, and press into no contact by more than `slope`
// times that. If so, it can get there in a straight line that's square to two, or along the wall.
pub fn Nook.has_way_out(self, box: Container, distance: F64, slope: F64) -> Bool {
  axes = [vec3(1.0, 0.0, 0.0), vec3(0.0, 1.0, 0.0), vec3(0.0, 0.0, 1.0)]
  sides = @others + @ends + [@off_axis] + axes
  var moves = sides
    .flat_map(one => sides.filter_map(other => one.cross(other).normalize()))
    .map(way => way.scale(distance))

  // The moves along the wall that could be free are those that just graze another contact.
  steps = 720
  for step in 0..steps {
    (from, to) = (tau * F64(step) / F64(steps), tau * F64(step + 1) / F64(steps))
    moves.push(@along_wall(from, distance))
    for other in @others {
      is_pressed_at_first = press(other, @along_wall(from, distance)) > 0.0
      if is_pressed_at_first == (press(other, @along_wall(to, distance)) > 0.0) { continue }
      var low = from, high = to
      for _ in 0..40 {
        middle = (low + high) / 2.0
        is_pressed = press(other, @along_wall(middle, distance)) > 0.0
        if is_pressed == is_pressed_at_first { low = middle } else { high = middle }
      }

      moves.push(@along_wall(low, distance))
    }
  }

  moves.any(move => {
    (box.z is not none or move.z.abs() <= 1e-9 * distance)
      and move.length() >= (1.0 - 1e-9) * distance
      and @greatest_press(move) <= slope * distance
  })
}

// Returns a move that keeps its distance from the axis, and heads up the wall at this angle. It
// falls short if the container is too narrow for it.
pub fn Nook.along_wall(self, angle: F64, distance: F64) -> Point {
  radius = @off_axis.length()
  chord = (distance * angle.cos()).clamp(-2.0 * radius, 2.0 * radius)
  sag = chord * chord / (2.0 * radius)
  sideways = chord * max(1.0 - sag / (2.0 * radius), 0.0).sqrt()
  out = @off_axis.scale(1.0 / radius)
  vec3(-out.y, out.x, 0.0).scale(sideways) - out.scale(sag) + vec3(0.0, 0.0, distance * angle.sin())
}

// Returns the most that a move brings the grain nearer to any of its contacts.
fn Nook.greatest_press(self, move: Point) -> F64 {
  to_axis = press(@off_axis.scale(-1.0), vec3(move.x, move.y, 0.0))
  var greatest = if @has_core { to_axis.abs() } else { -to_axis }
  for other in @others { greatest = max(greatest, press(other, move)) }
  for end in @ends { greatest = max(greatest, end.dot(move)) }
  greatest
}

// Returns how much nearer a move brings the origin to a place, without subtracting two lengths.
fn press(place: Point, move: Point) -> F64 {
  (2.0 * place.dot(move) - move.length_squared()) / (place.length() + (place - move).length())
}
