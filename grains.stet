// Packs disks or balls of given relative sizes, by letting them bounce while they grow.
//
//     var rng = random.new(1)
//     box = grains.Container.rectangle(4.0, 3.0, :solid)
//     packing = grains.pack([3.0, 2.0, 2.0, 1.0], box, edit rng)

pub module

import random { Rng }
import ./analysis/contacts
import ./analysis/density
import ./analysis/rattlers
import ./geometry/clearance
import ./geometry/container
import ./geometry/pairs { Sphere }
import ./geometry/scales
import ./request
import ./simulation/grid
import ./simulation/swelling { Run }

pub type Container = container.Container
pub type Shape = container.Shape
pub type Side = container.Side
pub type Walls = container.Walls
pub type Wall = container.Wall
pub type End = container.End
pub type Contact = contacts.Contact
pub type WallContact = contacts.WallContact
pub type Options = request.Options
pub type Problem = request.Problem
pub type StepLimit = request.StepLimit
pub type LimitCause = request.LimitCause

// A grain's center and radius. A disk's center has a z of 0.
pub type Grain = Sphere

pub type Outcome =
  | reached_target
  // The grains jammed, the largest spanned the container, or growth was too slow to register.
  | stopped_gaining
  | out_of_budget

pub data Packing {
  // One for each size, in the same order. Each center is in the container, but a grain may reach
  // through a wraparound wall.
  grains: List<Grain>,
  // The radius of the grain with the largest size, or 0 if there are none.
  largest_radius: F64,
  // The fraction of the open space that the grains fill. That leaves out a core.
  density: F64,
  outcome: Outcome,
  collisions: Int,
  // No grain overlaps another, or a solid wall, by more than this length.
  tolerance: F64,
  // The near contacts, in order of their grains.
  contacts: List<Contact>,
  wall_contacts: List<WallContact>,
  // The positions in `grains` of those that their near contacts don't hold in place, in order.
  // Until a packing jams, that's usually all of them.
  rattlers: List<Int>,
}

// Packs one grain for each size. Only the sizes' ratios matter, so they can be radii or diameters,
// in any unit. The same arguments, with `rng` in the same state, give the same packing.
pub fn pack(sizes: [F64], box: Container, edit rng: Rng, options: Options = Options {}) -> Packing
    fails Problem uses nothing {
  // A request is refused if a number is out of range, and otherwise only for a grain that's too
  // fine, or a grid step that's too coarse.
  claim if request.is_in_range(box, options)
      and sizes.all(size => size.is_finite() and size > 0.0) {
    succeeds
      or fails :grain_too_fine(_)
      or (options.grid_step is not none and fails :grid_step_too_coarse(_))
  } else {
    fails
  }

  // Each size gets one grain, in order, and one factor turns every size into its radius.
  claim if succeeds { result.grains.size == sizes.size }
  claim if succeeds and sizes.max() is some(largest) {
    every at, grain in result.grains {
      identical(grain.radius, sizes[at] / largest * result.largest_radius)
    }
  }

  // No grain is a mere point.
  claim if succeeds {
    every grain in result.grains { grain.radius > 0.0 }
  }

  // No grain overlaps another, a solid wall or a core by more than a trillionth of the longest
  // side.
  claim if succeeds {
    identical(
      result.tolerance,
      1e-12 * max(max(box.x.length, box.y.length), box.z?.length else 0.0),
    )
  }

  claim if succeeds { clearance.none_overlap(box, result.grains, result.tolerance) }
  claim if succeeds {
    every grain in result.grains { clearance.is_inside(box, grain, result.tolerance) }
  }

  // With a grid step, every center is on the grid, whatever the outcome.
  claim if succeeds and options.grid_step is some(step) {
    every grain in result.grains { grid.is_on_grid(box, grain.center, step) }
  }

  // The density is that of the returned grains.
  claim if succeeds {
    identical(result.density, density.of_grains(box, result.grains))
  }

  // The outcome is true, and the budget is kept whatever the outcome.
  claim if succeeds {
    (result.outcome is :reached_target)
      == (options.target_density is some(target) and result.density >= target)
  }

  // A run that's short of its target is out of budget just when it used all of it, and its grains
  // could have grown.
  claim if succeeds and result.outcome is not :reached_target {
    width = if box.shape is :round(some(core)) {
      (box.x.length - core) / 2.0
    } else {
      min(box.x.length, box.y.length)
    }

    narrowest = min(width, box.z?.length else F64.infinity())
    could_grow = not (sizes.is_empty() or result.largest_radius >= narrowest / 2.0)
    (result.outcome is :out_of_budget)
      == (result.collisions == options.collision_budget and could_grow)
  }

  claim if succeeds { 0 <= result.collisions <= options.collision_budget }

  // The contacts are those of the returned grains, and the rattlers follow from those contacts.
  claim if succeeds {
    identical(result.contacts, contacts.between_grains(box, result.grains, options.contact_gap))
      and identical(
        result.wall_contacts,
        contacts.with_walls(box, result.grains, options.contact_gap),
      )
      and result.rattlers
        == rattlers.find(box, result.grains, result.contacts, result.wall_contacts)
  }

  // The simulation runs once, by the caller's own options.
  claim if succeeds { swelling.swell.calls.size == 1 }
  claim before swelling.swell(_, _, given, _) { identical(given, options) }
  claim before grid.make_room(_, _, step, run) {
    identical(some(step), options.grid_step)
      and last swelling.swell returned swollen
      and identical(run, swollen)
  }

  request.check(box, options)
  shares = request.shares_of_largest(sizes, box)

  // A step that would be too coarse however large the grains grew is refused without a run.
  if options.grid_step is some(step) {
    greatest = scales.greatest(box, scales.filling(box, shares), options.target_density)
    request.check_step(step, shares, greatest, :greatest_size)
  }

  var run = swelling.swell(box, shares, options, edit rng)
  if options.grid_step is some(step) {
    // Grains that grew as large as they could have passed already, so this refuses an early end.
    cause: LimitCause = if is_out_of_budget(box, run, options) {
      :out_of_budget
    } else {
      :stopped_gaining
    }

    request.check_step(step, shares, run.scale, cause)
    grid.make_room(box, shares, step, edit run)
    grid.move_grains(box, step, edit run)
  }

  grains = List.filled_by(shares.size, at => Grain {
    center: run.bodies[at].center,
    radius: shares[at] * run.scale,
  })

  if not grains.all(grain => grain.radius > 0.0) {
    panic("the simulation left a grain with no size")
  }

  tolerance = container.relative_tolerance * container.longest_side(box)
  if not clearance.fits(box, grains, tolerance) { panic("the simulation left grains overlapping") }

  filled = density.of_grains(box, grains)
  outcome = outcome_of(box, run, filled, options)
  grain_contacts = contacts.between_grains(box, grains, options.contact_gap)
  wall_contacts = contacts.with_walls(box, grains, options.contact_gap)
  Packing {
    grains,
    largest_radius: run.scale,
    density: filled,
    outcome,
    collisions: run.collisions,
    tolerance,
    contacts: grain_contacts,
    wall_contacts,
    rattlers: rattlers.find(box, grains, grain_contacts, wall_contacts),
  }
}

// Judges the grains as they're returned, which is after any move to a grid.
fn outcome_of(box: Container, run: Run, filled: F64, options: Options) -> Outcome {
  if options.target_density is some(target) and filled >= target { return :reached_target }
  if is_out_of_budget(box, run, options) { :out_of_budget } else { :stopped_gaining }
}

// A run that has spent its budget says so, unless there was no growing left to do.
fn is_out_of_budget(box: Container, run: Run, options: Options) -> Bool {
  could_grow = not (run.bodies.is_empty() or run.scale >= scales.spanning(box))
  run.collisions == options.collision_budget and could_grow
}
