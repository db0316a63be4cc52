import random
import ./samples

// Lists each overlap from both of its ends, by trying every pair in every image.
fn plain_overlaps(box: Container, spheres: [Sphere]) -> List<(Int, Int, F64, F64, F64)> {
  var found = List<(Int, Int, F64, F64, F64)>()
  for offset in samples.offsets(box, 2) {
    for i, a in spheres {
      for j, b in spheres {
        if i == j and offset.length() == 0.0 { continue }
        if (b.center + offset - a.center).length() <= a.radius + b.radius {
          found.push((i, j, offset.x, offset.y, offset.z))
        }
      }
    }
  }

  found
}

// Lists what the search finds, in the same form.
fn searched_overlaps(box: Container, spheres: [Sphere]) -> List<(Int, Int, F64, F64, F64)> {
  var found = List<(Int, Int, F64, F64, F64)>()
  for pair in overlapping(box, spheres) {
    there = pair.image.offset(box.lengths())
    back = pair.image.opposite().offset(box.lengths())
    found.push((pair.first, pair.second, there.x, there.y, there.z))
    found.push((pair.second, pair.first, back.x, back.y, back.z))
  }

  found
}

test "the search finds the same pairs as trying them all" (seed: u32) {
  var rng = random.new(seed)
  box = samples.random_container(each(samples.Kind.all), edit rng)
  count = rng.below(40)
  sizes = samples.random_sizes(edit rng, count)
  scale = rng.float() * container.narrowest_width(box) / (sizes.max() else 1.0)
  spheres =
    sizes.map(size => Sphere { center: samples.random_place(box, edit rng), radius: size * scale })

  expect searched_overlaps(box, spheres).sorted() == plain_overlaps(box, spheres).sorted()
}

// Each sphere has several neighbors, so a slip that needs many cells loses some pair.
test "a search of many cells finds the same pairs as trying them all" {
  var rng = random.new(1)
  floor = each(Container.rectangle(9.0, 4.0, :solid), Container.dish(20.0, core: 19.0))
  box = Container { ..floor, z: each(none, container.Side { length: 2.0, walls: :wraparound }) }

  widest = if box.z is none { 0.3 } else { 0.6 }
  spheres = List.filled_by(1_500, _ => Sphere {
    center: samples.random_place(box, edit rng),
    radius: widest * rng.float(),
  })

  expect searched_overlaps(box, spheres).sorted() == plain_overlaps(box, spheres).sorted()
}

test "spheres in opposite corners meet only across wraparound walls" {
  spheres = [
    Sphere { center: vec3(0.0, 0.0, 0.0), radius: 0.2 },
    Sphere { center: vec3(3.9, 3.9, 0.0), radius: 0.1 },
  ]

  expect overlapping(Container.rectangle(4.0, 4.0, :solid), spheres).is_empty()
  expect overlapping(Container.rectangle(4.0, 4.0, :wraparound), spheres)
    == [Pair { first: 0, second: 1, image: Image { x: -1, y: -1 } }]
}

test "a thin box has no more cells than spheres" {
  rulers = rulers_for(Container.cuboid(1e6, 1.0, 1e3, :solid), 4_000)
  expect rulers[1].cells == 1
  expect 1_000 <= rulers[0].cells * rulers[2].cells <= 4_000
}

test "a thin ring has no more cells than spheres, and no cell is crowded" {
  ring = Container.dish(2.0, core: each(1.9, 1.999, 1.999999))
  spheres = List.filled_by(4_000, at => {
    angle = F64(at)
    Sphere { center: vec3(1.0 + angle.cos(), 1.0 + angle.sin(), 0.0), radius: 0.0 }
  })

  starts = CellList(ring, spheres).starts
  expect 1_000 <= starts.size <= 4_001
  for cell in 1..starts.size { expect starts[cell] - starts[cell - 1] <= 20 }
}
