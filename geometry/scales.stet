// How large grains could become in a container. A grain's "share" is its size over the largest
// size, and the "scale" is the largest grain's radius, so each radius is a share times the scale.

import math
import ./container { Container }

// Returns the scale at which the largest grain spans the container, and so can grow no more.
pub fn spanning(box: Container) -> F64 { container.narrowest_width(box) / 2.0 }

// Returns the scale at which the grains' total volume would equal the open volume.
pub fn filling(box: Container, shares: [F64]) -> F64 {
  volume = math.exact_sum(shares.map(share => container.grain_volume(box, share)))
  container.edge_of(box, box.volume() / volume)
}

// Returns the scale that a run gives if neither a jam nor its budget stops it sooner.
pub fn greatest(box: Container, filling_scale: F64, target_density: F64?) -> F64 {
  // This aims a hair beyond the target, so that rounding can't leave the density below it.
  target_scale = filling_scale * container.edge_of(box, target_density else 1.0) * (1.0 + 1e-14)
  min(target_scale, spanning(box))
}
