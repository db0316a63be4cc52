// Lists what each grain could hit while it stays inside a given sphere.

import ../geometry/container { Container }
import ../geometry/pairs { Image, Pair, Sphere }

pub data Neighbor { grain: u32, image: Image }

// Grain g's neighbors are the entries from starts[g] up to starts[g + 1].
pub type Neighbors { starts: List<Int>, entries: List<Neighbor>, is_near_wall: List<Bool> }

pub fn Neighbors.new(box: Container, bounds: [Sphere]) -> Neighbors {
  // A grain moves with its own images, so it can't bounce off them.
  var close = pairs.overlapping(box, bounds)
  close.retain(pair => pair.first != pair.second)

  // Each start begins at the end of its grain's entries, and moves down as they're filled in.
  var starts = List.filled(bounds.size + 1, 0)
  for pair in close {
    starts[pair.first] += 1
    starts[pair.second] += 1
  }

  for grain in 1..starts.size { starts[grain] += starts[grain - 1] }

  var entries = List.filled(2 * close.size, Neighbor { grain: 0, image: Image {} })
  for Pair { first, second, image } in close {
    starts[first] -= 1
    entries[starts[first]] = Neighbor { grain: second, image }
    starts[second] -= 1
    entries[starts[second]] = Neighbor { grain: first, image: image.opposite() }
  }

  walls = box.solid_walls()
  is_near_wall =
    bounds.map(bound => walls.any(wall => box.distance_to(wall, bound.center) <= bound.radius))
  Neighbors { starts, entries, is_near_wall }
}

pub fn Neighbors.of(self, grain: Int) -> [Neighbor] { @entries[@starts[grain]..@starts[grain + 1]] }

pub fn Neighbors.include_a_wall(self, grain: Int) -> Bool { @is_near_wall[grain] }
