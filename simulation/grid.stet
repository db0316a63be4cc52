// Moves grains to a grid, whose points are whole multiples of a step from the origin, and finds how
// large they can be there.

import ../geometry/container { Container, Point, Side }
import ../geometry/pairs { Pair, Sphere }
import ./round { Body }

// A multiple that should equal a side can miss it by rounding, as 3 times 0.3 misses 0.9, but by
// less than this share of the side.
const rounding_in_sides = 1e-15

// Grain i fits where it is with the radius `bodies[i].size * scale`.
pub data Snapped { bodies: List<Body>, scale: F64 }

pub spec fn is_on_grid(box: Container, center: Point, step: F64) -> Bool {
  is_grid_line(box.x, center.x, step)
    and is_grid_line(box.y, center.y, step)
    and if box.z is some(side) { is_grid_line(side, center.z, step) } else { center.z == 0.0 }
}

// It's a whole number of steps, as floats multiply that out, and hasn't reached a wraparound wall.
spec fn is_grid_line(side: Side, position: F64, step: F64) -> Bool {
  (position == 0.0 or any count: F64 { identical(position, count.round() * step) })
    and if side.walls is :wraparound and side.length > 0.0 { not (position >= side.length) }
}

// Moves each center to the nearest grid point, and lowers the scale if the grains need it to fit.
pub fn snap(box: Container, bodies: [Body], scale: F64, step: F64) -> Snapped {
  claim result.bodies.size == bodies.size
  claim every body in result.bodies { is_on_grid(box, body.center, step) }

  moved = bodies.map(body => Body {
    ..body,
    center: container.point_by(
      box,
      axis => nearest_multiple(box.side(axis), body.center.component(axis), step),
    ),
  })

  Snapped { scale: fitting_scale(box, moved, scale), bodies: moved }
}

// Returns how much of their scale grains could lose to the grid. A center moves by at most half of
// a cell's diagonal, and that costs the smallest grain the most.
pub fn greatest_loss(box: Container, sizes: [F64], step: F64) -> F64 {
  smallest = sizes.min() else return 0.0
  step * F64(box.dimensions()).sqrt() / 2.0 / smallest
}

// A wraparound wall is the grid line at 0. A multiple gives way to it if it's at that wall or
// beyond it, or if the wall is nearer.
fn nearest_multiple(side: Side, position: F64, step: F64) -> F64 {
  claim is_grid_line(side, result, step)

  multiple = (position / step).round() * step
  is_at_end = multiple >= side.length or side.length - multiple < rounding_in_sides * side.length
  is_wall_nearer = side.length - position < position - multiple
  if side.walls is :wraparound and (is_at_end or is_wall_nearer) { 0.0 } else { multiple }
}

// Returns the greatest scale, up to the given one, at which the grains fit. They may use half of
// the tolerance, so that an overlap that's only rounding doesn't cost them a target.
fn fitting_scale(box: Container, bodies: [Body], scale: F64) -> F64 {
  slack = container.tolerance_in_boxes * container.longest_side(box) / 2.0
  spheres = bodies.map(body => Sphere { center: body.center, radius: body.size * scale })
  var fitting = scale
  for Pair { first, second, image } in pairs.overlapping(box, spheres) {
    (one, other) = (bodies[first], bodies[second])
    distance = (other.center + image.offset(box.lengths()) - one.center).length()
    fitting = min(fitting, (distance + slack) / (one.size + other.size))
  }

  for wall in box.solid_walls() {
    for body in bodies {
      fitting = min(fitting, (box.distance_to(wall, body.center) + slack) / body.size)
    }
  }

  fitting
}
