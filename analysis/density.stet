// Measures how much of the box a finished packing fills.

import math { pi }
import ../geometry/container { Container }
import ../geometry/pairs { Sphere }

// Returns the fraction of the box that the grains fill. It measures them by the largest one's
// radius, since a tiny grain's own volume can be too small for a float.
pub fn of_grains(box: Container, grains: [Sphere]) -> F64 {
  claim if grains.is_empty() { result == 0.0 }

  // It's the disks' area over the box's area, or the balls' volume over the box's volume.
  claim if grains.map(grain => grain.radius).max() is some(unit) {
    radii = grains.map(grain => grain.radius / unit)
    (x, y) = (unit / box.x.length, unit / box.y.length)
    if box.z is some(side) {
      volume = math.exact_sum(radii.map(r => 4.0 / 3.0 * pi * r * r * r))
      identical(result, volume * x * y * (unit / side.length))
    } else {
      identical(result, math.exact_sum(radii.map(r => pi * r * r)) * x * y)
    }
  }

  largest = grains.map(grain => grain.radius).max() else return 0.0
  var filled =
    math.exact_sum(grains.map(grain => container.grain_volume(box, grain.radius / largest)))
  for axis in 0..box.dimensions() { filled *= largest / box.side(axis).length }
  filled
}
