import random
import ./samples

test "the check catches an overlap with a grain, across an edge or with a wall" {
  square = Container.rectangle(1.0, 1.0, :solid)
  looped = Container.rectangle(1.0, 1.0, :wraparound)
  left = Sphere { center: vec3(0.1, 0.5, 0.0), radius: 0.1 }
  right = Sphere { center: vec3(0.9, 0.5, 0.0), radius: 0.1 }
  expect fits(looped, [left, right], 1e-12) and fits(square, [left, right], 1e-12)

  swollen = Sphere { ..right, radius: 0.1 + 2e-12 }
  expect not fits(looped, [left, swollen], 1e-12) and not fits(square, [swollen], 1e-12)
  expect not fits(square, [left, left], 1e-12)
  expect not fits(looped, [Sphere { ..left, radius: 0.51 }], 1e-12)
}

test "the check refuses a center that's outside the box, or isn't a number" {
  center =
    each(vec3(-0.1, 0.5, 0.0), vec3(0.5, 1.1, 0.0), vec3(0.5, 0.5, 0.1), vec3(F64.nan(), 0.5, 0.0))
  box = Container.rectangle(1.0, 1.0, each(:solid, :wraparound))
  expect not fits(box, [Sphere { center, radius: 0.01 }], 1e-12)
}

test "the check catches a grain that pokes through the outer wall, or into the core" {
  box = each(Container.dish(10.0, core: 2.0), Container.cylinder(10.0, 8.0, :solid, core: 2.0))
  z = if box.z is none { 0.0 } else { 4.0 }
  (x, y) = each((7.4, 8.2), (3.8, 6.6))
  touching = Sphere { center: vec3(x, y, z), radius: 1.0 }
  expect fits(box, [touching], 1e-12)
  expect not fits(box, [Sphere { ..touching, radius: 1.0 + 2e-12 }], 1e-12)

  // These are wholly in the core, and wholly in a corner beyond the outer wall.
  for place in [5.0, 0.5] {
    expect not fits(box, [Sphere { center: vec3(place, place, z), radius: 0.1 }], 1e-12)
  }
}

// Returns the most that the radii could be multiplied by, by trying every pair and wall.
fn room_to_grow(box: Container, spheres: [Sphere]) -> F64 {
  var room = F64.infinity()
  offsets = samples.offsets(box, 1)
  for i, one in spheres {
    for wall in box.solid_walls() {
      room = min(room, box.distance_to(wall, one.center) / one.radius)
    }

    for j, other in spheres[..i + 1] {
      for offset in offsets {
        if i == j and offset.length() == 0.0 { continue }
        room =
          min(room, (other.center + offset - one.center).length() / (one.radius + other.radius))
      }
    }
  }

  room
}

test "spheres fit until the first two touch, and no further" (seed: u32) {
  var rng = random.new(seed)
  box = samples.random_container(each(samples.Kind.all), edit rng)
  count = 1 + rng.below(4 * small_group)
  spheres = samples.random_sizes(edit rng, count)
    .map(radius => Sphere { center: samples.random_place(box, edit rng), radius })

  room = room_to_grow(box, spheres)
  for (factor, does_fit) in [(room, true), (room * 1.001, false)] {
    grown = spheres.map(sphere => Sphere { ..sphere, radius: sphere.radius * factor })
    expect fits(box, grown, 1e-13) == does_fit
  }
}

test "a group is cut across its length, even beside a giant" {
  giant = Sphere { center: vec3(1e6, 0.0, 0.0), radius: 1e6 }
  row = List.filled_by(100, at => Sphere { center: vec3(-1.0, F64(at), 0.0), radius: 0.5 })
  expect best_cut((row + [giant]).map(sphere => Ranked { sphere, rank: 0 }))?.axis == 1
}
