// Measures how much of the open space a finished packing fills.

import math { pi }
import ../geometry/container { Container }
import ../geometry/pairs { Sphere }

// Returns the fraction of the open space that the grains fill. It measures them by the largest
// one's radius, since a tiny grain's own volume can be too small for a float.
pub fn of_grains(box: Container, grains: [Sphere]) -> F64 {
  claim if grains.is_empty() { result == 0.0 }

  // It's the disks' area over the open area, or the balls' volume over the open volume.
  claim if grains.map(grain => grain.radius).max() is some(unit) {
    radii = grains.map(grain => grain.radius / unit)
    (x, y) = (unit / box.x.length, unit / box.y.length)
    open = if box.shape is :round(core) { ring_in_square(box.x.length, core else 0.0) } else { 1.0 }
    if box.z is some(side) {
      volume = math.exact_sum(radii.map(r => 4.0 / 3.0 * pi * r * r * r))
      identical(result, volume / open * x * y * (unit / side.length))
    } else {
      identical(result, math.exact_sum(radii.map(r => pi * r * r)) / open * x * y)
    }
  }

  largest = grains.map(grain => grain.radius).max() else return 0.0
  var filled =
    math.exact_sum(grains.map(grain => container.grain_volume(box, grain.radius / largest)))
  filled /= container.open_share(box)
  for axis in 0..box.dimensions() { filled *= largest / box.side(axis).length }
  filled
}

// A ring with these diameters has the area π/4 (outer² - inner²), and its square has outer².
spec fn ring_in_square(outer: F64, inner: F64) -> F64 {
  pi / 4.0 * ((outer - inner) / outer) * ((outer + inner) / outer)
}
