// When swelling grains collide, and how they bounce. All grains have the same mass, so that small
// ones don't race.

import ../geometry/container { Point }

// Surfaces part at no less than this share of the speed that growth brings them together. Rounding
// could otherwise leave a grazing pair to collide over and over at the same instant.
const least_rebound = 1e-6

// How one grain sees another. They touch when their centers are `reach` apart, and that distance
// increases at the speed `growth`.
pub data Approach { separation: Point, velocity: Point, reach: F64, growth: F64 }

// Returns how long it takes the two to touch, or infinity if they never will. A pair that rounding
// has left overlapping counts as just touching.
pub inline fn Approach.time_to_touch(self) -> F64 {
  // They touch when a t² + 2 b t + c is 0. A receding pair can still touch, if growth catches up.
  a = @velocity.length_squared() - @growth * @growth
  b = @separation.dot(@velocity) - @reach * @growth
  excess = @separation.length_squared() - @reach * @reach
  c = if excess > 0.0 { excess } else { 0.0 }

  // This is NaN if they pass each other by.
  divisor = (b * b - a * c).sqrt() - b
  if divisor > 0.0 { c / divisor } else { F64.infinity() }
}

// Returns the velocity that the other grain gains in a collision, and that this one loses. Their
// surfaces then part as fast as they met.
pub fn Approach.impulse(self) -> Point {
  normal = @separation.scale(1.0 / @separation.length())
  closing_speed = @growth - @velocity.dot(normal)
  normal.scale(max(closing_speed, least_rebound * @growth))
}

// Returns the speed at which a grain's surface leaves a curved wall. One that only grazed the outer
// wall would meet it again at once, so it leaves at some small angle at least.
pub fn rebound_from_curve(closing_speed: F64, speed: F64, growth: F64) -> F64 {
  max(closing_speed, least_rebound * (speed + growth))
}

// Returns how long a surface takes to cross the gap to a flat wall, or infinity if it never will.
pub inline fn time_to_wall(gap: F64, closing_speed: F64) -> F64 {
  if closing_speed <= 0.0 { F64.infinity() } else if gap > 0.0 { gap / closing_speed } else { 0.0 }
}

// Returns how long a center takes to get `limit` away from a place that it's now `displacement`
// from.
pub fn time_to_stray(displacement: Point, velocity: Point, limit: F64) -> F64 {
  a = velocity.length_squared()
  b = displacement.dot(velocity)
  room = max(limit * limit - displacement.length_squared(), 0.0)
  if a > 0.0 { ((b * b + a * room).sqrt() - b) / a } else { F64.infinity() }
}

// Returns how long a center takes to meet a circle that's closing in on it. The center is at
// `offset` from the circle's, and the circle's radius is `room`, which shrinks at the speed
// `growth`. A center that rounding has left outside counts as just touching.
pub fn time_to_outer_wall(offset: Point, velocity: Point, room: F64, growth: F64) -> F64 {
  radius = max(room, offset.length())
  if radius == 0.0 { return 0.0 }

  // Magnified so that the circle keeps its size, the center still flies straight, by a clock that
  // runs faster. The plain quadratic would lose half its digits as the circle closes to a point.
  shrinkage = growth / radius
  magnified_time = time_to_stray(offset, velocity + offset.scale(shrinkage), radius)
  1.0 / (1.0 / magnified_time + shrinkage)
}
