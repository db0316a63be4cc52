// Finds the near contacts in a finished packing: those that would touch if every radius were larger
// by the share `contact_gap`.

import ../geometry/container { Container, Point, Wall }
import ../geometry/pairs { Sphere }

// Two grains that nearly touch. In a small wraparound container, the same two can meet on several
// sides, and a grain as wide as the container meets itself.
pub data Contact {
  // These are positions in the list of grains, and `first` is never the greater.
  first: Int,
  second: Int,
  // The unit vector from the first grain's center toward the contact, even across a wrapped edge.
  direction: Point,
  // The distance between the two surfaces.
  gap: F64,
}

// A grain that nearly touches a solid wall.
pub data WallContact {
  grain: Int,
  wall: Wall,
  // The unit vector from the grain's center toward the wall.
  direction: Point,
  gap: F64,
  // The grain is near the outer wall all the way round. The direction and the gap are then those of
  // the nearest spot.
  is_all_round: Bool = false,
}

// Returns the contacts between grains, in order of `first` and then `second`.
pub fn between_grains(box: Container, grains: [Sphere], contact_gap: F64) -> List<Contact> {
  halos = grains.map(grain => Sphere { ..grain, radius: grain.radius * (1.0 + contact_gap) })
  var contacts = pairs.overlapping(box, halos).map(pair => {
    (first, second) = (min(pair.first, pair.second), max(pair.first, pair.second))
    image = if first == pair.first { pair.image } else { pair.image.opposite() }
    separation = grains[second].center + image.offset(box.lengths()) - grains[first].center
    distance = separation.length()
    gap = distance - grains[first].radius - grains[second].radius
    Contact { first, second, direction: separation.scale(1.0 / distance), gap }
  })

  contacts.sort_by(contact => (contact.first, contact.second))
  contacts
}

// Returns the contacts with solid walls, in order of their grains.
pub fn with_walls(box: Container, grains: [Sphere], contact_gap: F64) -> List<WallContact> {
  walls = box.solid_walls()
  var contacts = List<WallContact>()
  for grain, Sphere { center, radius } in grains {
    for wall in walls {
      gap = box.distance_to(wall, center) - radius
      if gap <= radius * contact_gap {
        direction = box.direction_to(wall, center)
        is_all_round = wall is :outer and widest_gap(box, center, radius) <= radius * contact_gap
        contacts.push(WallContact { grain, wall, direction, gap, is_all_round })
      }
    }
  }

  contacts
}

// Returns the gap between a grain and the far side of the outer wall.
fn widest_gap(box: Container, center: Point, radius: F64) -> F64 {
  container.outer_radius(box) + container.from_axis(box, center).length() - radius
}
