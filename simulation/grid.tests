import random
import vectors { vec3 }
import ../geometry/samples

fn disk(x: F64, y: F64, share: F64 = 1.0) -> Body {
  Body { center: vec3(x, y, 0.0), velocity: vec3(0.0, 0.0, 0.0), share }
}

test "a center goes to the nearest grid point, and a grain with room keeps its size" {
  box = each(Container.rectangle(9.9, 9.9, :solid), Container.dish(9.9))
  snapped = snap(box, [disk(3.1, 4.9), disk(6.6, 5.3)], 1.0, 0.25)
  expect snapped.bodies == [disk(3.0, 5.0), disk(6.5, 5.25)] and snapped.scale == 1.0
}

test "a coordinate stays short of a wraparound side" {
  (length, step, position, expected) = each(
    (1.0, 0.25, 0.9, 0.0),
    (1.0, 0.25, 1.0, 0.0),
    (1.0, 0.25, 0.8, 0.75),
    (1.2, 0.25, 1.15, 0.0),
    (1.1, 0.25, 1.04, 1.0),
    (0.9, 0.3, 0.85, 0.0),
    (1e50, 1e-50, 1e50, 0.0),
  )

  expect nearest_multiple(Side { length, walls: :wraparound }, position, step) == expected
}

// The grid is only a few steps across, so that many centers are in the last cell by a wall.
test "no grid point is nearer than the one that a center goes to, even across a wall" (seed: u32) {
  var rng = random.new(seed)
  box = samples.random_container(each(samples.Kind.all), edit rng)
  step = container.longest_side(box) / (1.0 + 4.0 * rng.float())
  from = samples.random_place(box, edit rng)
  to = snap(box, [Body { ..disk(0.0, 0.0), center: from }], 0.0, step).bodies[0].center
  for axis in 0..box.dimensions() {
    (side, position) = (box.side(axis), from.component(axis))
    moved = distance_along(side, position, to.component(axis))
    for count in 0..=5 {
      line = F64(count) * step
      if line < side.length { expect moved <= distance_along(side, position, line) + 1e-12 }
    }
  }
}

fn distance_along(side: Side, from: F64, to: F64) -> F64 {
  apart = (to - from).abs()
  if side.walls is :solid { apart } else { min(apart, side.length - apart) }
}

test "grains shrink just enough to clear each other, even across a wrapped edge" {
  box = Container.rectangle(10.0, 10.0, :wraparound)
  (one, other) = each((3.6, 5.4), (9.6, 1.4))
  snapped = snap(box, [disk(one, 5.0), disk(other, 5.0, share: 0.25)], 1.4, 1.0)
  expect snapped.scale.is_near(0.8, 1e-11)
}

test "grains shrink just enough to clear each kind of wall" {
  ring = Container.dish(20.0, core: 4.0)
  (box, x) = each(
    (Container.rectangle(20.0, 20.0, :solid), 2.4),
    (Container.rectangle(20.0, 20.0, :solid), 17.6),
    (ring, 2.4),
    (ring, 5.6),
  )

  expect snap(box, [disk(x, 10.0, share: 0.5)], 4.6, 1.0).scale.is_near(4.0, 1e-10)
}

test "an overlap that's only rounding shrinks nothing" {
  box = Container.rectangle(1.0, 1.0, :solid)
  scale = 0.25 + 1e-14
  expect snap(box, [disk(0.25, 0.5), disk(0.75, 0.5)], scale, 0.25).scale == scale
}

// Each center is just short of a cell's middle, and moves straight toward the other.
test "the greatest loss is what the worst two grains lose" {
  box = each(Container.rectangle(99.0, 99.0, :solid), Container.cuboid(99.0, 99.0, 99.0, :solid))
  bodies = [40.500_001, 60.499_999].map(place => Body {
    ..disk(0.0, 0.0, share: 0.5),
    center: container.point_by(box, _ => place),
  })

  scale = (bodies[1].center - bodies[0].center).length()
  loss = scale - snap(box, bodies, scale, 1.0).scale
  expect loss.is_near(greatest_loss(box, [1.0, 0.5, 0.5], 1.0), 1e-5)
}
