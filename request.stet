// What a caller can ask for, and what's refused.

import ./geometry/container { Container }
import ./geometry/scales

// Lengths and speeds are multiplied together four at a time, and the products have to fit a float.
const least_measure = 1e-50
const greatest_measure = 1e50

// A grain has to be able to grow to this share of the longest side. That's much wider than the
// tolerance, which would otherwise promise nothing.
const finest_grain = 1_000.0 * container.relative_tolerance

// The smallest grain has to be this many grid steps wide. Fitting the grid can then cost about a
// tenth of the density, and a much coarser one could put two centers on the same point.
const fewest_steps_across = 50.0

pub data Options {
  // How fast a grain of average volume widens, as a share of the speed at which grains move. Slower
  // growth takes longer and packs denser, and lets equal grains crystallize.
  growth_speed: F64 = 0.01,
  // Growth slows to this speed when the grains are nearly jammed, so that they settle into firm
  // contact. Most of a run to a jam is spent here. A higher one is quicker, and leaves more loose.
  // It can also stop a run short of a jam. That's common in a long, narrow container, where even
  // the default can be too high. A lower speed helps there, and a finer jam_gap doesn't.
  settling_speed: F64 = 0.001,
  // Growth stops when the grains fill this fraction of the open space. With none, it goes on until
  // they jam.
  target_density: F64? = none,
  // The most collisions to work out, counting those with walls.
  collision_budget: Int = Int.max_value(),
  // The grains have jammed once they move less than this share of a diameter between collisions.
  jam_gap: F64 = 1e-8,
  // A near contact is one that would touch if every radius were larger by this share. Keep it well
  // above jam_gap, or it will miss contacts that hold grains in place.
  contact_gap: F64 = 1e-4,
  // Each coordinate of each center is a whole multiple of this length. It can be up to a fiftieth
  // of the diameter that the smallest grain gets with none.
  grid_step: F64? = none,
}

pub type Problem =
  // These two hold the position of the size in the list.
  | bad_size(Int)
  | grain_too_fine(Int)
  | bad_side
  | bad_shape
  | bad_core
  | bad_growth_speed
  | bad_settling_speed
  | bad_target_density
  | bad_collision_budget
  | bad_jam_gap
  | bad_contact_gap
  | bad_grid_step
  | grid_step_too_coarse(StepLimit)

// The coarsest grid step that the smallest grain's diameter allows, and what set that diameter.
pub data StepLimit { coarsest: F64, set_by: LimitCause }

pub type LimitCause =
  // There was no run. This is the largest that the grains could become, and they may end smaller.
  | greatest_size
  // The grains stopped gaining, or the budget ended the run. The same request and seed, with the
  // coarsest step, is accepted.
  | stopped_gaining
  | out_of_budget

Problem is Shown {
  fn text(self) -> Text {
    match self {
      :bad_size(at) => "sizes[{at}] has to be finite and above 0"
      :grain_too_fine(at) => "sizes[{at}] would be under a billionth of the box's longest side"
      :bad_side => "each side of the box has to be from 1e-50 to 1e50"
      :bad_shape => "a round container's x and y sides have to be equal and solid"
      :bad_core => "the core has to be from 1e-50 to 1e50, and narrower than its container"
      :bad_growth_speed => "growth_speed has to be from 1e-50 to 1e50"
      :bad_settling_speed => "settling_speed has to be from 1e-50 to 1e50"
      :bad_target_density => "target_density has to be above 0 and at most 1"
      :bad_collision_budget => "collision_budget can't be negative"
      :bad_jam_gap => "jam_gap has to be above 0 and below 1"
      :bad_contact_gap => "contact_gap has to be from 0 to 1"
      :bad_grid_step => "grid_step has to be from 1e-50 to 1e50"
      :grid_step_too_coarse(StepLimit { coarsest, set_by }) => {
        // Every digit is printed, since a limit that was rounded up would be refused too.
        when = match set_by {
          :greatest_size => "at the largest that it could become"
          :stopped_gaining => "when the grains stopped gaining"
          :out_of_budget => "when the collision budget ended the run"
        }

        "grid_step can't be over {coarsest}, a fiftieth of the smallest grain's diameter {when}"
      }
    }
  }
}

// The ranges that a Problem's message gives.
pub spec fn is_in_range(box: Container, options: Options) -> Bool {
  1e-50 <= box.x.length <= 1e50
    and 1e-50 <= box.y.length <= 1e50
    and 1e-50 <= (box.z?.length else 1.0) <= 1e50
    and (box.shape is :box or (box.x == box.y and box.x.walls is :solid))
    and (if box.shape is :round(some(core)) { 1e-50 <= core < box.x.length })
    and 1e-50 <= options.growth_speed <= 1e50
    and 1e-50 <= options.settling_speed <= 1e50
    and 0.0 < (options.target_density else 1.0) <= 1.0
    and options.collision_budget >= 0
    and 0.0 < options.jam_gap < 1.0
    and 0.0 <= options.contact_gap <= 1.0
    and 1e-50 <= (options.grid_step else 1.0) <= 1e50
}

pub fn check(box: Container, options: Options) fails Problem {
  claim succeeds == is_in_range(box, options)

  for axis in 0..box.dimensions() {
    if not is_measure(box.side(axis).length) { fail :bad_side }
  }

  if box.shape is :round(_) and not (box.x == box.y and box.x.walls is :solid) { fail :bad_shape }
  if box.core() is some(core) and not (is_measure(core) and core < box.x.length) { fail :bad_core }
  if not is_measure(options.growth_speed) { fail :bad_growth_speed }
  if not is_measure(options.settling_speed) { fail :bad_settling_speed }
  if options.target_density is some(target) and not (0.0 < target <= 1.0) {
    fail :bad_target_density
  }

  if options.collision_budget < 0 { fail :bad_collision_budget }
  if not (0.0 < options.jam_gap < 1.0) { fail :bad_jam_gap }
  if not (0.0 <= options.contact_gap <= 1.0) { fail :bad_contact_gap }
  if options.grid_step is some(step) and not is_measure(step) { fail :bad_grid_step }
}

fn is_measure(value: F64) -> Bool { least_measure <= value <= greatest_measure }

// Returns each size as a share of the largest, so that the caller's unit doesn't matter.
pub fn shares_of_largest(sizes: [F64], box: Container) -> List<F64> fails Problem {
  if sizes.find_where(size => not (size.is_finite() and size > 0.0)) is some(at) {
    fail :bad_size(at)
  }

  largest = sizes.max() else return []
  shares = sizes.map(size => size / largest)
  widest = 2.0 * min(scales.spanning(box), scales.filling(box, shares))
  finest = finest_grain * container.longest_side(box)
  if shares.find_where(share => share * widest < finest) is some(at) { fail :grain_too_fine(at) }
  shares
}

// Refuses a grid step that's too coarse for grains with the radii `shares[i] * scale`.
pub fn check_step(step: F64, shares: [F64], scale: F64, set_by: LimitCause) fails Problem {
  smallest = shares.min() else return
  coarsest = 2.0 * smallest * scale / fewest_steps_across
  if step > coarsest { fail :grid_step_too_coarse(StepLimit { coarsest, set_by }) }
}
