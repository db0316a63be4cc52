// What holds the grains: a box with one corner at the origin, or a round shape that just fits in
// such a box.
//
// A variable that's named `box` can hold either, as `pack`'s parameter does.

import math { pi }
import vectors { Axis, Vec3, vec3 }

// Grains may overlap by this share of the container's longest side, which is the room that rounding
// needs.
pub const relative_tolerance = 1e-12

// A place or a direction. For disks, z is 0.
pub type Point = Vec3<F64>

// A grain that leaves through a wraparound wall comes back through the opposite one.
pub type Walls = solid | wraparound

// How far the container reaches along one axis, and the two walls that end it there.
pub data Side { length: F64, walls: Walls }

// A round container has its diameter as its x and y sides, which are solid. Its axis runs along z,
// and its case holds the diameter of any core.
pub type Shape = box | round(F64?)

// A container with no z side holds disks, and one with a z side holds balls.
pub data Container { x: Side, y: Side, z: Side? = none, shape: Shape = :box }

// A box for disks.
pub fn Container.rectangle(width: F64, height: F64, walls: Walls) -> Container {
  Container { x: Side { length: width, walls }, y: Side { length: height, walls } }
}

// A box for balls.
pub fn Container.cuboid(width: F64, height: F64, depth: F64, walls: Walls) -> Container {
  Container { ..Container.rectangle(width, height, walls), z: Side { length: depth, walls } }
}

// A round container for disks. `core` is the diameter of a solid rod in its middle.
pub fn Container.dish(diameter: F64, core: F64? = none) -> Container {
  Container { ..Container.rectangle(diameter, diameter, :solid), shape: :round(core) }
}

// A round container for balls. `core` is the diameter of a solid rod from end to end.
pub fn Container.cylinder(diameter: F64, height: F64, ends: Walls, core: F64? = none) -> Container {
  Container { ..Container.dish(diameter, core), z: Side { length: height, walls: ends } }
}

// Returns the core's diameter, if there's a core.
pub fn Container.core(self) -> F64? {
  if @shape is :round(core) { core } else { none }
}

pub fn Container.dimensions(self) -> Int {
  claim 2 <= result <= 3

  if @z is none { 2 } else { 3 }
}

// Returns the side along x, y or z, which are axes 0, 1 and 2.
pub fn Container.side(self, axis: Axis) -> Side {
  match axis {
    0 => @x
    1 => @y
    else => @z else panic("a box for disks has no z side")
  }
}

// Returns the length along each axis, with 0 for the depth of a container for disks.
pub fn Container.lengths(self) -> Point { vec3(@x.length, @y.length, @z?.length else 0.0) }

// Returns the volume that's open to the grains, or the area if they're disks.
pub fn Container.volume(self) -> F64 {
  @x.length * @y.length * (@z?.length else 1.0) * open_share(self)
}

// Returns the share of the space between the sides that's open to the grains.
pub fn open_share(box: Container) -> F64 {
  :round(core) = box.shape else return 1.0
  (outer, inner) = (box.x.length, core else 0.0)

  // A difference of squares would lose a thin ring's digits.
  pi / 4.0 * ((outer - inner) / outer) * ((outer + inner) / outer)
}

// Returns the shortest side, or the width of the ring around a core if that's less.
pub fn narrowest_width(box: Container) -> F64 {
  width = if box.core() is some(core) {
    (box.x.length - core) / 2.0
  } else {
    min(box.x.length, box.y.length)
  }

  min(width, box.z?.length else F64.infinity())
}

pub fn longest_side(box: Container) -> F64 {
  max(max(box.x.length, box.y.length), box.z?.length else 0.0)
}

// Returns the volume of a ball, or the area of a disk, whichever the container holds.
pub fn grain_volume(box: Container, radius: F64) -> F64 {
  if box.z is none { pi * radius * radius } else { 4.0 / 3.0 * pi * radius * radius * radius }
}

// Returns the edge of a cube with this volume, or of a square with this area.
pub fn edge_of(box: Container, volume: F64) -> F64 {
  if box.z is none { volume.sqrt() } else { volume.cbrt() }
}

// Builds a point from a value for each of the container's axes.
pub fn point_by(box: Container, value: fn(Axis) -> F64) -> Point {
  vec3(value(0), value(1), if box.z is none { 0.0 } else { value(2) })
}

// Brings a point that has left through a wraparound wall back into the container.
pub fn wrapped(box: Container, point: Point) -> Point {
  point_by(box, axis => {
    side = box.side(axis)
    match side.walls {
      :solid => point.component(axis)
      :wraparound => point.component(axis).floor_mod(side.length)
    }
  })
}

// The low wall of an axis is at 0, and the high one is at the side's length.
pub type End = low | high

// A flat wall is at one end of an axis, so a cylinder's ends are those of axis 2.
pub type Wall = flat(Axis, End) | outer | core

pub fn Container.solid_walls(self) -> List<Wall> {
  var walls = List<Wall>()
  if @shape is :round(_) { walls.push(:outer) }
  if @core() is not none { walls.push(:core) }
  for axis in 0..3 {
    if @has_flat_walls(axis) {
      walls.extend([Wall.flat(axis, :low), Wall.flat(axis, :high)])
    }
  }

  walls
}

// Says whether solid flat walls end the container along an axis.
pub fn Container.has_flat_walls(self, axis: Axis) -> Bool {
  axis < @dimensions() and @side(axis).walls is :solid and (@shape is :box or axis == 2)
}

// Returns the unit vector that points from a place in the container straight at a wall.
pub inline fn Container.direction_to(self, wall: Wall, point: Point) -> Point {
  match wall {
    :flat(axis, end) => toward_end(axis, end)
    :outer => outward(self, point)
    :core => outward(self, point).scale(-1.0)
  }
}

fn toward_end(axis: Axis, end: End) -> Point {
  sign = if end is :low { -1.0 } else { 1.0 }
  match axis {
    0 => vec3(sign, 0.0, 0.0)
    1 => vec3(0.0, sign, 0.0)
    else => vec3(0.0, 0.0, sign)
  }
}

// From the axis itself, any way that's square to it leads straight out.
fn outward(box: Container, point: Point) -> Point {
  from_axis(box, point).normalize() else vec3(1.0, 0.0, 0.0)
}

// Returns how far a point is from a wall, which is negative if it's outside.
pub inline fn Container.distance_to(self, wall: Wall, point: Point) -> F64 {
  match wall {
    :flat(axis, :low) => point.component(axis)
    :flat(axis, :high) => @side(axis).length - point.component(axis)
    :outer => outer_radius(self) - from_axis(self, point).length()
    :core => from_axis(self, point).length() - core_radius(self)
  }
}

// Returns the shortest step from a round container's axis to a point.
pub fn from_axis(box: Container, point: Point) -> Point {
  vec3(point.x - outer_radius(box), point.y - outer_radius(box), 0.0)
}

pub fn outer_radius(box: Container) -> F64 { box.x.length / 2.0 }

// This is 0 if there's no core.
pub fn core_radius(box: Container) -> F64 { (box.core() else 0.0) / 2.0 }
