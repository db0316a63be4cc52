// Starts the grains as points, at random places and with random velocities.

import math { tau }
import random { Rng }
import vectors { vec3 }
import ../geometry/container { Container, Point }
import ./stretch { Body }

// A grain starts at least this share of the diameter from a curved wall, so that rounding can't put
// it on the wall.
const starting_gap = 1e-14

pub fn points(box: Container, shares: [F64], edit rng: Rng) -> List<Body> {
  shares.map(share => Body {
    center: random_place(box, edit rng),
    velocity: container.point_by(box, _ => rng.normal()),
    share,
  })
}

// Every place that's open to the grains is as likely as any other.
fn random_place(box: Container, edit rng: Rng) -> Point {
  if box.shape is :box {
    return container.point_by(box, axis => float_above_zero(edit rng) * box.side(axis).length)
  }

  (middle, gap) = (container.outer_radius(box), starting_gap * box.x.length)
  (inner, outer) = (container.core_radius(box) + gap, middle - gap)
  off_axis = (inner * inner + rng.float() * (outer - inner) * (outer + inner)).sqrt()
  angle = tau * rng.float()
  z = if box.z is some(side) { float_above_zero(edit rng) * side.length } else { 0.0 }
  vec3(middle + off_axis * angle.cos(), middle + off_axis * angle.sin(), z)
}

// A grain that started on a wall could hit it at once, before it had any size.
fn float_above_zero(edit rng: Rng) -> F64 {
  claim result > 0.0

  loop {
    drawn = rng.float()
    if drawn > 0.0 { return drawn }
  }
}
