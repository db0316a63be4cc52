// Brings a run's grains onto the caller's grid, whose points are whole multiples of a step from the
// origin. They've swollen just as they would with no step. `make_room` then swells them on if they
// need it, and `move_grains` puts them on the grid.

import ../geometry/container { Container, Point, Side }
import ../geometry/pairs { Pair, Sphere }
import ./stretch { Body }
import ./swelling { Run }

// If a grid needs no more than this share of the scale as room, as any fine one does, the grains
// make that room without settling. Hurrying through more could wedge them, and lose the target.
const slight_room = 2e-4

// A multiple that should equal a side can miss it by rounding, as 3 times 0.3 misses 0.9, but by
// less than this share of the side.
const rounding_in_sides = 1e-15

// Grain i fits where it is with the radius `bodies[i].share * scale`.
type Snapped { bodies: List<Body>, scale: F64 }

pub spec fn is_on_grid(box: Container, center: Point, step: F64) -> Bool {
  is_grid_line(box.x, center.x, step)
    and is_grid_line(box.y, center.y, step)
    and if box.z is some(side) { is_grid_line(side, center.z, step) } else { center.z == 0.0 }
}

// It's a whole number of steps, as floats multiply that out, and hasn't reached a wraparound wall.
spec fn is_grid_line(side: Side, position: F64, step: F64) -> Bool {
  (position == 0.0 or any count: F64 { identical(position, count.round() * step) })
    and if side.walls is :wraparound and side.length > 0.0 { not (position >= side.length) }
}

// Swells the grains on until they would fit the grid at the size that they have now, and returns
// them to that size, with the room to spare. A run that has halted, or halts meanwhile, gets no
// more.
pub fn make_room(box: Container, shares: [F64], step: F64, edit run: Run) {
  require 0 <= run.collisions <= run.gauge.options.collision_budget

  spec options = old run.gauge.options

  claim run.bodies.size == old run.bodies.size and identical(run.scale, old run.scale)
  claim 0 <= run.collisions <= options.collision_budget

  // The run goes on by the same options.
  claim before Run.advance(going, _) { identical(going.gauge.options, options) }

  (scale, room) = (run.scale, greatest_loss(box, shares, step))
  run.extend(box, room, is_hurried: room <= slight_room * scale)
  while not (run.has_ended() or snap(box, run.bodies, scale, step).scale >= scale) {
    run.advance(box)
  }

  run.scale = scale
}

// Puts the grains on the grid, and shrinks them just enough to fit there.
pub fn move_grains(box: Container, step: F64, edit run: Run) {
  claim run.bodies.size == old run.bodies.size
  claim every body in run.bodies { is_on_grid(box, body.center, step) }

  Snapped { bodies, scale } = snap(box, run.bodies, run.scale, step)
  (run.bodies, run.scale) = (bodies, scale)
}

// Moves each center to the nearest grid point, and lowers the scale if the grains need it to fit.
fn snap(box: Container, bodies: [Body], scale: F64, step: F64) -> Snapped {
  claim result.bodies.size == bodies.size
  claim every body in result.bodies { is_on_grid(box, body.center, step) }

  moved = bodies.map(body => Body {
    ..body,
    center: container.point_by(
      box,
      axis => nearest_multiple(box.side(axis), body.center.component(axis), step),
    ),
  })

  Snapped { scale: fitting_scale(box, moved, scale), bodies: moved }
}

// Returns how much of their scale grains could lose to the grid. A center moves by at most half of
// a cell's diagonal, and that costs the smallest grain the most.
fn greatest_loss(box: Container, shares: [F64], step: F64) -> F64 {
  smallest = shares.min() else return 0.0
  step * F64(box.dimensions()).sqrt() / 2.0 / smallest
}

// A wraparound wall is the grid line at 0. A multiple gives way to it if it's at that wall or
// beyond it, or if the wall is nearer.
fn nearest_multiple(side: Side, position: F64, step: F64) -> F64 {
  claim is_grid_line(side, result, step)

  multiple = (position / step).round() * step
  is_at_end = multiple >= side.length or side.length - multiple < rounding_in_sides * side.length
  is_wall_nearer = side.length - position < position - multiple
  if side.walls is :wraparound and (is_at_end or is_wall_nearer) { 0.0 } else { multiple }
}

// Returns the greatest scale, up to the given one, at which the grains fit. They may use half of
// the tolerance, so that an overlap that's only rounding doesn't cost them a target.
fn fitting_scale(box: Container, bodies: [Body], scale: F64) -> F64 {
  allowed_overlap = container.relative_tolerance * container.longest_side(box) / 2.0
  spheres = bodies.map(body => Sphere { center: body.center, radius: body.share * scale })
  var fitting = scale
  for Pair { first, second, image } in pairs.overlapping(box, spheres) {
    (one, other) = (bodies[first], bodies[second])
    distance = (other.center + image.offset(box.lengths()) - one.center).length()
    fitting = min(fitting, (distance + allowed_overlap) / (one.share + other.share))
  }

  for wall in box.solid_walls() {
    for body in bodies {
      fitting = min(fitting, (box.distance_to(wall, body.center) + allowed_overlap) / body.share)
    }
  }

  fitting
}
