// The box that holds the grains. It has one corner at the origin.

import math { pi }
import vectors { Axis, Vec3, vec3 }

// A place or a direction. For disks, z is 0.
pub type Point = Vec3<F64>

// A grain that leaves through a wraparound wall comes back through the opposite one.
pub type Walls = solid | wraparound

// How far the box reaches along one axis, and the two walls that end it there.
pub data Side { length: F64, walls: Walls }

// A box with no z side holds disks, and one with a z side holds balls.
pub data Container { x: Side, y: Side, z: Side? = none }

// A box for disks.
pub fn Container.rectangle(width: F64, height: F64, walls: Walls) -> Container {
  Container { x: Side { length: width, walls }, y: Side { length: height, walls } }
}

// A box for balls.
pub fn Container.cuboid(width: F64, height: F64, depth: F64, walls: Walls) -> Container {
  Container { ..Container.rectangle(width, height, walls), z: Side { length: depth, walls } }
}

pub fn Container.dimensions(self) -> Int {
  claim 2 <= result <= 3

  if @z is none { 2 } else { 3 }
}

// Returns the side along x, y or z, which are axes 0, 1 and 2.
pub fn Container.side(self, axis: Axis) -> Side {
  match axis {
    0 => @x
    1 => @y
    else => @z else panic("a box for disks has no z side")
  }
}

// Returns the length along each axis, with 0 for the depth of a box for disks.
pub fn Container.lengths(self) -> Point { vec3(@x.length, @y.length, @z?.length else 0.0) }

// Returns the box's volume, or its area if it holds disks.
pub fn Container.volume(self) -> F64 { @x.length * @y.length * (@z?.length else 1.0) }

pub fn shortest_side(box: Container) -> F64 {
  min(min(box.x.length, box.y.length), box.z?.length else F64.infinity())
}

pub fn longest_side(box: Container) -> F64 {
  max(max(box.x.length, box.y.length), box.z?.length else 0.0)
}

// Returns the volume of a ball, or the area of a disk, whichever the box holds.
pub fn grain_volume(box: Container, radius: F64) -> F64 {
  if box.z is none { pi * radius * radius } else { 4.0 / 3.0 * pi * radius * radius * radius }
}

// Returns the edge of a cube with this volume, or of a square with this area.
pub fn edge_of(box: Container, volume: F64) -> F64 {
  if box.z is none { volume.sqrt() } else { volume.cbrt() }
}

// Builds a point from a value for each of the box's axes.
pub fn point_by(box: Container, value: fn(Axis) -> F64) -> Point {
  vec3(value(0), value(1), if box.z is none { 0.0 } else { value(2) })
}

// Brings a point that has left through a wraparound wall back into the box.
pub fn wrapped(box: Container, point: Point) -> Point {
  point_by(box, axis => {
    side = box.side(axis)
    match side.walls {
      :solid => point.component(axis)
      :wraparound => point.component(axis).floor_mod(side.length)
    }
  })
}

// The low wall of an axis is at 0, and the high one is at the side's length.
pub type End = low | high

pub data Wall { axis: Axis, end: End }

pub fn Container.solid_walls(self) -> List<Wall> {
  var walls = List<Wall>()
  for axis in 0..@dimensions() {
    if @side(axis).walls is :solid {
      walls.extend([Wall { axis, end: :low }, Wall { axis, end: :high }])
    }
  }

  walls
}

// Returns the unit vector that points from inside the box straight at this wall.
pub fn Wall.direction(self) -> Point {
  sign = if @end is :low { -1.0 } else { 1.0 }
  match @axis {
    0 => vec3(sign, 0.0, 0.0)
    1 => vec3(0.0, sign, 0.0)
    else => vec3(0.0, 0.0, sign)
  }
}

// Returns how far a point is from a wall, which is negative if it's outside.
pub fn Container.distance_to(self, wall: Wall, point: Point) -> F64 {
  position = point.component(wall.axis)
  if wall.end is :low { position } else { @side(wall.axis).length - position }
}
